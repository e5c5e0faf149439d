// Random inputs. They use few names and scans, so that replacements and repeats are common.
import random { Rng }
import ./limits { Page }
import ./outside { Delivery }

pub const registers: List<(Text, Int)> = [("bay", 1), ("ash", 3), ("Yew", 2)]

pub fn declared() -> Map<Text, Page> { Map.of(registers, ((name, pages)) => (name, Page(pages))) }

pub fn pick<T: Copy>(edit rng: Rng, choices: [T]) -> T { choices[rng.below(choices.size)] }

pub fn scan(edit rng: Rng) -> Text { "s{rng.below(20)}" }

// Most of its deliveries are for a page that exists.
pub fn batch(edit rng: Rng) -> List<Delivery> {
  List.filled_by(rng.below(9), _ => {
    (name, pages) = pick(edit rng, registers)
    page = if rng.below(10) == 0 { rng.below(5) } else { 1 + rng.below(pages) }
    Delivery { name: if rng.below(20) == 0 { "zed" } else { name }, page, scan: scan(edit rng) }
  })
}

// A batch with every page, in which page P of ash is the scan ashP.
pub fn whole_batch() -> List<Delivery> {
  registers.flat_map(((name, pages)) => {
    List.filled_by(pages, i => Delivery { name, page: i + 1, scan: "{name}{i + 1}" })
  })
}
