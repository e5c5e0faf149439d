// A slow, plain model of R2 to R15, R18 and R19, written from SPEC.md. It shares only the input
// types with the program, and works out everything by scanning its lists.
import ./outside { CheckAnswer, Delivery, FeedAnswer, PublishAnswer }

// A look has `first == last`.
data Check { name: Text, first: Int, last: Int, state: Text = "waiting", calls: Int = 0 }
data Book { name: Text, pages: Int, status: Text = "", publishes: Int = 0 }
type Work = idle | check(index: Int) | publish(index: Int)

pub type Model {
  tries: Int,
  books: List<Book>,
  checks: List<Check>,  // in R6's order
  slots: List<Work>,
  accepted: List<Delivery> = [],
  accepted_earlier: Int = 0,
  repeated: Int = 0,
  refused: Int = 0,
  feed: Text = "open",
  failures: Int = 0,
  is_stopped: Bool = false,
}

pub fn Model.new(registers: [(Text, Int)], workers: Int, tries: Int) -> Model {
  var books = List<Book>(), checks = List<Check>()
  for (name, pages) in registers.sorted() {
    books.push(Book { name, pages })
    for page in 1..=pages { checks.push(Check { name, first: page, last: page }) }
    for page in 1..pages { checks.push(Check { name, first: page, last: page + 1 }) }
  }

  Model { tries, books, checks, slots: List.filled(workers, Work.idle) }
}

fn Book.is_closed(self) -> Bool { @status == "published" or @status == "unknown" }

// The next run on this one's ledger. If this one isn't done, it was killed with nothing lost.
pub fn Model.next_run(self, workers: Int, tries: Int) -> Model {
  books = @books.map(book => {
    if book.is_closed() { return book }
    if book.status == "" and book.publishes > 0 { return Book { ..book, status: "unknown" } }
    Book { name: book.name, pages: book.pages }
  })

  checks = @checks.map(check => {
    is_kept = check.state == "pass" or check.state == "reject"
    if is_kept { check } else { Check { ..check, state: "waiting", calls: 0 } }
  })

  slots = List.filled(workers, Work.idle)
  Model { tries, books, checks, slots, accepted: @accepted, accepted_earlier: @accepted.size }
}

// Makes the recounts before a run begins, or else returns the least name that's a conflict.
pub fn Model.recount(edit self, recounts: [(Text, Int)]) -> Text? {
  for (name, pages) in recounts.sorted() {
    book = @books.first_where(book => book.name == name) else return name
    if @accepted.any(delivery => delivery.name == name and delivery.page > pages) { return name }
    if book.is_closed() and book.pages != pages { return name }
  }

  for (name, pages) in recounts {
    edit book = @books.first_where(book => book.name == name) else panic("it was found above")
    for page in book.pages + 1..=pages {
      @checks.push(Check { name, first: page, last: page })
      @checks.push(Check { name, first: page - 1, last: page })
    }

    @checks.retain(check => check.name != name or check.last <= pages)
    book.pages = pages
  }

  @checks.sort_by(check => (check.name[..], check.last - check.first, check.first))
  none
}

pub fn Model.is_done(self) -> Bool { @feed != "open" and @books.all(book => book.status != "") }

fn Model.scan(self, name: Str, page: Int) -> Text? {
  @accepted.last_where(delivery => delivery.name == name and delivery.page == page)?.scan
}

fn Model.look(self, name: Str, page: Int) -> Check {
  @checks.first_where(check => check.name == name and check.first == page and check.last == page)
    else panic("every page has a look")
}

fn Model.is_ready(self, check: Check) -> Bool {
  if check.state != "waiting" { return false }
  if check.first == check.last { return @scan(check.name, check.first) is not none }
  [check.first, check.last].all(page => @look(check.name, page).state == "pass")
}

pub fn Model.feed_answers(edit self, answer: FeedAnswer) {
  if @feed != "open" { return }
  @failures = if answer is :failed { @failures + 1 } else { 0 }
  if @failures == @tries { @feed = "lost" }
  if answer is :end { @feed = "ended" }
  if answer is :batch(deliveries) {
    for delivery in deliveries { @deliver(delivery) }
  }

  @judge()
}

fn Model.deliver(edit self, delivery: Delivery) {
  open = @books.filter(book => not book.is_closed())
  fits = open.any(book => book.name == delivery.name and 1 <= delivery.page <= book.pages)
  if @accepted.has(delivery) {
    @repeated += 1
  } else if not fits or @accepted.any(earlier => earlier.scan == delivery.scan) {
    @refused += 1
  } else {
    @accepted.push(delivery)
    for index, check in copy @checks {
      if check.name == delivery.name and check.first <= delivery.page <= check.last {
        @checks[index] = Check { ..check, state: "waiting", calls: 0 }
        if @slots.find(:check(index)) is some(slot) { @slots[slot] = :idle }
      }
    }
  }
}

// The status that R9 gives, "ready" for one to publish, or "" if it's too early.
fn Model.judgement(self, book: Book) -> Text {
  own = @checks.filter(check => check.name == book.name)
  if @feed == "open" or own.any(check => check.state == "running" or @is_ready(check)) { return "" }
  missing = own.filter(check => check.first == check.last and @scan(book.name, check.first) is none)
  if @feed == "lost" { return "held feed-lost" }
  if missing.size > 0 {
    return "held missing " + missing.map(look => "{look.first}").join(",")
  }

  if own.any(check => check.state == "reject") { return "held rejected" }
  if own.any(check => check.state == "error") { return "held error" }
  "ready"
}

fn Model.judge(edit self) {
  for index, book in copy @books {
    judgement = @judgement(book)
    if book.status == "" and judgement != "ready" { @books[index].status = judgement }
  }
}

// Fills the slot if it's free, and returns the call that's under way in it, such as "join a b".
pub fn Model.fill(edit self, slot: Int) -> Text? {
  if @slots[slot] is :idle and not @is_stopped {
    if @checks.find_where(check => @is_ready(check)) is some(index) {
      @checks[index].state = "running"
      @checks[index].calls = 1
      @slots[slot] = :check(index)
    } else if @books.find_where(book => book.publishes == 0 and @judgement(book) == "ready")
        is some(index) {
      @books[index].publishes = 1
      @slots[slot] = :publish(index)
    }
  }

  match @slots[slot] {
    :idle => none
    :publish(index) => "publish {@books[index].name}"
    :check(index) => {
      check = @checks[index]
      first = try @scan(check.name, check.first)
      last = try @scan(check.name, check.last)
      if check.first == check.last { "look {first}" } else { "join {first} {last}" }
    }
  }
}

pub fn Model.check_answers(edit self, slot: Int, answer: CheckAnswer) {
  :check(index) = copy @slots[slot] else panic("no check is under way there")
  if answer is :failed and @checks[index].calls < @tries {
    @checks[index].calls += 1
    return
  }

  @checks[index].state = if answer is :failed { "error" } else { answer.name }
  @slots[slot] = :idle
  @judge()
}

pub fn Model.publish_answers(edit self, slot: Int, answer: PublishAnswer?) {
  :publish(index) = copy @slots[slot] else panic("no publish is under way there")
  if answer == :failed and @books[index].publishes < @tries and not @is_stopped {
    @books[index].publishes += 1
    return
  }

  @books[index].status = answer?.name else "unknown"
  @slots[slot] = :idle
}

pub fn Model.stop(edit self) {
  if @is_done() { return }
  @is_stopped = true
  @feed = "cancelled"
  for edit check in @checks {
    if check.state == "running" { check.state = "cancelled" }
  }

  for edit work in @slots {
    if work is :check(_) { work = :idle }
  }

  for edit book in @books {
    if book.publishes == 0 { book.status = "held stopped" }
  }
}

pub fn Model.report(self) -> Text {
  var text = ""
  for book in @books {
    text.add("{book.name}: {book.status}\n")
    for check in @checks.filter(check => check.name == book.name) {
      text.add(
        if check.first != check.last {
          "  join {check.first}-{check.last} {check.state} {check.calls}\n"
        } else if @scan(book.name, check.first) is some(scan) {
          "  page {check.first} {scan} {check.state} {check.calls}\n"
        } else {
          "  page {check.first} missing\n"
        }
      )
    }
  }

  accepted = @accepted.size - @accepted_earlier
  text + "deliveries: accepted {accepted}, repeated {@repeated}, refused {@refused}\n"
}

pub fn Model.exit_code(self) -> u8 {
  if @is_stopped { 4 } else if @books.all(book => book.status == "published") { 0 } else { 1 }
}
