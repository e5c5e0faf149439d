// All that the program knows of the outside: one blocking call for each operation. A call may never
// answer, so its caller sets the deadline, and a deadline or a cancel frees it at once.

pub data Delivery { name: Text, page: Int, scan: Text }

pub type FeedAnswer = batch(List<Delivery>) | end | failed
pub type CheckAnswer = pass | reject | failed
pub type PublishAnswer = published | failed

pub port Outside {
  read_feed() within forever -> FeedAnswer
  look(scan: Str) within forever -> CheckAnswer
  join(first: Str, second: Str) within forever -> CheckAnswer
  publish(name: Str) within forever -> PublishAnswer
  wait_for_operator() within forever -> stop
}
