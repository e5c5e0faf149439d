// Reads a scenario file.
import ./limits { Page, parse_number }
import ./outside { CheckAnswer, Delivery, FeedAnswer, PublishAnswer }

const max_delay_ms = 3_600_000
const max_delivered_page = 999_999
const max_name_size = 32

// How one call goes.
pub type Reply<T> = after(delay: Duration, answer: T) | silence

// What the outside will do. Each operation's replies are in file order.
pub data Script {
  batches: Deque<Reply<FeedAnswer>> = Deque(),
  looks: Map<Text, Deque<Reply<CheckAnswer>>> = Map(),
  joins: Map<(Text, Text), Deque<Reply<CheckAnswer>>> = Map(),
  publishes: Map<Text, Deque<Reply<PublishAnswer>>> = Map(),
  stop: Duration? = none,
}

// Each of these consumes the next line for its call, or gives the default once there's none left.
pub fn Script.next_batch(edit self) -> Reply<FeedAnswer> {
  @batches.pop_front() else :after(0s, :end)
}

pub fn Script.next_look(edit self, scan: Str) -> Reply<CheckAnswer> {
  @looks.get(scan)?.pop_front() else :after(0s, :pass)
}

pub fn Script.next_join(edit self, first: Str, second: Str) -> Reply<CheckAnswer> {
  @joins.get((first, second))?.pop_front() else :after(0s, :pass)
}

pub fn Script.next_publish(edit self, name: Str) -> Reply<PublishAnswer> {
  @publishes.get(name)?.pop_front() else :after(0s, :published)
}

pub fn Script.stop_delay(self) -> Duration { @stop else forever }

pub data Scenario {
  registers: Map<Text, Page> = Map(),
  recounts: Map<Text, Page> = Map(),
  script: Script = Script {},
}

pub data Malformed { line_number: Int }

type BadLine {}

pub fn parse(file: [u8]) -> Scenario {
  var scenario = Scenario {}, line_number = 0
  for line in file.split('\n') {
    line_number += 1
    if line.is_empty() or line.starts_with("#") { continue }
    scenario.add_line(split_fields(line)) catch _ { fail Malformed { line_number } }
  }

  scenario
}

// Only spaces separate fields. Any other stray byte stays in a field, which is then refused.
fn split_fields(line: [u8]) -> List<Str> {
  text = line.utf8() else fail BadLine {}
  if text.starts_with(" ") or text.ends_with(" ") { fail BadLine {} }
  text.split(' ').filter(field => not field.is_empty())
}

fn Scenario.add_line(edit self, fields: [Str]) {
  edit script = @script
  match fields {
    ["register", name, pages] => {
      if @registers.has(name) or @recounts.has(name) { fail BadLine {} }
      @registers[parse_name(name)] = parse_pages(pages)
    }
    ["recount", name, pages] => {
      if @registers.has(name) or @recounts.has(name) { fail BadLine {} }
      @recounts[parse_name(name)] = parse_pages(pages)
    }
    ["batch", ms, end, ..] => script.batches.push_back(batch_reply(ms, end, fields[3..]))
    ["look", scan, ms, end] =>
      script.looks.get_or_insert(parse_name(scan), Deque()).push_back(check_reply(ms, end))
    ["join", first, second, ms, end] => {
      scans = (parse_name(first), parse_name(second))
      script.joins.get_or_insert(scans, Deque()).push_back(check_reply(ms, end))
    }
    ["publish", name, ms, end] =>
      script.publishes.get_or_insert(parse_name(name), Deque()).push_back(publish_reply(ms, end))
    ["stop", ms] if script.stop is none => script.stop = parse_delay(ms)
    else => fail BadLine {}
  }
}

fn batch_reply(ms: Str, end: Str, deliveries: [Str]) -> Reply<FeedAnswer> {
  delay = parse_delay(ms)
  match end {
    "ok" => :after(delay, :batch(deliveries.map(parse_delivery)))
    "fail" if deliveries.is_empty() => :after(delay, :failed)
    "silence" if deliveries.is_empty() => :silence
    else => fail BadLine {}
  }
}

fn check_reply(ms: Str, end: Str) -> Reply<CheckAnswer> {
  delay = parse_delay(ms)
  match end {
    "pass" => :after(delay, :pass)
    "reject" => :after(delay, :reject)
    "fail" => :after(delay, :failed)
    "silence" => :silence
    else => fail BadLine {}
  }
}

fn publish_reply(ms: Str, end: Str) -> Reply<PublishAnswer> {
  delay = parse_delay(ms)
  match end {
    "ok" => :after(delay, :published)
    "fail" => :after(delay, :failed)
    "silence" => :silence
    else => fail BadLine {}
  }
}

fn parse_delivery(field: Str) -> Delivery {
  [name, page, scan] = field.split(':').list() else fail BadLine {}
  Delivery {
    name: parse_name(name),
    page: parse_up_to(page, max_delivered_page),
    scan: parse_name(scan),
  }
}

// Reads a NAME or a SCAN.
fn parse_name(field: Str) -> Text {
  is_valid = 1 <= field.size <= max_name_size
    and field.bytes.all(byte => byte is 'a'..='z' | 'A'..='Z' | '0'..='9' | '_' | '-')
  if not is_valid { fail BadLine {} }
  field
}

fn parse_pages(field: Str) -> Page {
  number = parse_number(field) else fail BadLine {}
  Page.of(number) else fail BadLine {}
}

fn parse_delay(field: Str) -> Duration { Duration.from_ms(parse_up_to(field, max_delay_ms)) }

fn parse_up_to(field: Str, limit: Int) -> Int {
  number = parse_number(field) else fail BadLine {}
  if number > limit { fail BadLine {} }
  number
}
