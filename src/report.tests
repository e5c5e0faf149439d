import ./exit_codes
import ./limits { Limits, Page }
import ./outside { Delivery }

pub fn text_of(intake: Intake) -> Text {
  var output = List<u8>()
  write(intake, piece => output.extend(piece))
  output.utf8_lossy()
}

test "registers are listed in byte order, with all their pages and joins" {
  var intake = Intake.new(Map<Text, Page>.of_pairs([("ash", 3), ("Yew", 1)]), Limits {})
  intake.finish_feed_call(:batch([Delivery { name: "ash", page: 2, scan: "a2" }]))
  _ = intake.start_call(0)
  _ = intake.finish_check(0, :reject)
  intake.finish_feed_call(:end)

  expect exit_codes.of_run(intake) == 1
  expect text_of(intake) == """
    Yew: held missing 1
      page 1 missing
    ash: held missing 1,3
      page 1 missing
      page 2 a2 reject 1
      page 3 missing
      join 1-2 waiting 0
      join 2-3 waiting 0
    deliveries: accepted 1, repeated 0, refused 0

    """
}

test "with no registers, the report has only its last line" {
  var intake = Intake.new(Map(), Limits {})
  intake.finish_feed_call(:end)
  expect exit_codes.of_run(intake) == 0
  expect text_of(intake) == "deliveries: accepted 0, repeated 0, refused 0\n"
}
