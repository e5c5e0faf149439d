// Random inputs. They use few names and scans, so that replacements and repeats are common.
import random { Rng }
import ./limits { Page }
import ./outside { Delivery }

pub const registers: List<(Text, Int)> = [("bay", 1), ("ash", 3), ("Yew", 2)]

pub fn declared() -> Map<Text, Page> { Map.of(registers, ((name, pages)) => (name, Page(pages))) }

pub fn pick<T: Copy>(edit rng: Rng, choices: [T]) -> T { choices[rng.below(choices.size)] }

pub fn scan(edit rng: Rng) -> Text { "s{rng.below(20)}" }

// Most of its deliveries are for a page that exists.
pub fn batch(edit rng: Rng) -> List<Delivery> {
  List.filled_by(rng.below(9), _ => {
    (name, pages) = pick(edit rng, registers)
    page = if rng.below(10) == 0 { rng.below(5) } else { 1 + rng.below(pages) }
    Delivery { name: if rng.below(20) == 0 { "zed" } else { name }, page, scan: scan(edit rng) }
  })
}

// Recounts of up to two registers, which are nearly always among those above.
pub fn recounts(edit rng: Rng) -> Map<Text, Page> {
  Map.of_pairs(List.filled_by(rng.below(3), _ => {
    (name, _) = pick(edit rng, registers)
    (if rng.below(20) == 0 { "zed" } else { name }, Page(1 + rng.below(4)))
  }))
}

// A batch with every page, in which page P of ash is the scan ashP.
pub fn whole_batch() -> List<Delivery> {
  registers.flat_map(((name, pages)) => {
    List.filled_by(pages, i => Delivery { name, page: i + 1, scan: "{name}{i + 1}" })
  })
}

// A scenario with no stop. `story` decides what each call answers, and `timing` how long it takes,
// which is at most `max_ms`.
pub fn scenario_text(story: u64, timing: u64, max_ms: Int) -> Text {
  var rng = random.new(story), clock = random.new(timing), text = ""
  for (name, pages) in registers { text.add("register {name} {pages}\n") }

  for _ in 0..1 + rng.below(5) {
    deliveries = if rng.below(2) == 0 { whole_batch() } else { batch(edit rng) }
    listed = deliveries.map(it => " {it.name}:{it.page}:{it.scan}").join("")
    end = if rng.below(5) == 0 { pick<Str>(edit rng, ["fail", "silence"]) } else { "ok{listed}" }
    text.add("batch {delay(edit clock, max_ms)} {end}\n")
  }

  usual = whole_batch()
  for _ in 0..rng.below(12) {
    at = rng.below(usual.size - 1)
    call = pick<Text>(edit rng, [
      "look {scan(edit rng)}",
      "look {usual[at].scan}",
      "join {usual[at].scan} {usual[at + 1].scan}",
    ])
    end = pick<Str>(edit rng, ["pass", "pass", "pass", "reject", "fail", "silence"])
    text.add("{call} {delay(edit clock, max_ms)} {end}\n")
  }

  for _ in 0..rng.below(9) {
    (name, _) = pick(edit rng, registers)
    end = pick<Str>(edit rng, ["ok", "fail", "fail", "silence"])
    text.add("publish {name} {delay(edit clock, max_ms)} {end}\n")
  }

  text
}

// Leans toward the extremes and toward ties.
fn delay(edit rng: Rng, max_ms: Int) -> Int {
  any_delay = rng.below(max_ms + 1)
  pick(edit rng, [0, max_ms / 2, max_ms, any_delay])
}
