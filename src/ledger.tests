import codec
import system { FakeDisk }
import ./recorder { Recorder }

with Fs, Disk, FileInfo, FileControl = FakeDisk.new()

// One run on the ledger "my.ledger", which records each group of entries in turn.
fn run_recording(groups: [List<Entry>]) {
  var ledger = open("my.ledger").0, recorder = Recorder.new()
  for entries in groups {
    recorder.record(edit ledger, entries) catch problem {
      ledger.close()
      fail problem
    }
  }

  ledger.close()
}

pub fn history_in_ledger() -> History {
  (ledger, history) = open("my.ledger")
  ledger.close()
  history
}

fn scans_in_ledger() -> List<Text> { history_in_ledger().places.keys() }

test "a ledger is created empty, and gives back what each run recorded" {
  expect scans_in_ledger().is_empty()
  run_recording([history.sample(), [:publishing("bay")]])
  run_recording([[:accepted("ash", 2, "b")]])
  expect scans_in_ledger() == ["old", "a", "z", "b"]
  expect history_in_ledger().closed.get("bay") == :unknown
  expect Fs.files.keys() == ["my.ledger"]
}

test "asking whether a ledger would be created leaves no file" {
  expect would_create("my.ledger") and Fs.files.is_empty()
  expect would_create("no/my.ledger") fails Problem {
    reason: :disk(io.Error { reason: :missing, .. }),
    ..,
  }

  run_recording([])
  expect not would_create("my.ledger")
}

test "a ledger from before there were recounts opens, and takes one" {
  // That program wrote this, with every kind of entry that it had.
  hex = [
    "696e74616b65206c656467657220310a00000000000000a440292e5fc2bd324361736803c2bd3243",
    "62617901c2bd3243636f6201c3802a43617368014161c3802a43626179014162c3802a43636f6201",
    "4163c4d76f4362617982503b2b7bc079b0010101c1604243626179c4d76f43636f6282503b2b7bc0",
    "79b0010101c1604243636f62c4d76f4361736882503b2b7bc079b0010002c1c13b43626179c14341",
    "43636f62",
  ]
  io.save("my.ledger", codec.from_hex(hex.join("")) else panic("it's hex"))
  run_recording([[:recounted("ash", 1)]])
  earlier = history_in_ledger()
  expect earlier.registers.map((name, register) => (name, register.pages))
    == [("ash", 1), ("bay", 1), ("cob", 1)]
  expect earlier.places.keys() == ["a", "b", "c"]
  expect earlier.closed.map((name, status) => (name, status)) == [("bay", :published)]
}

test "only one run has a ledger at a time" {
  (first, _) = open("my.ledger")
  expect history_in_ledger() fails Problem { reason: :in_use, .. }
  first.close()
  _ = history_in_ledger()
}

test "a file that isn't a ledger is refused, and left as it was" {
  text = each("", "intake", "register ash 1\nbatch 0 ok ash:1:a1\n")
  io.save("my.ledger", text)
  expect history_in_ledger() fails Problem { reason: :not_a_ledger, .. }
  expect io.read_text("my.ledger") == text
}

test "every changed byte and every cut of a ledger is noticed" {
  run_recording([history.sample(), [:publishing("bay")], [:published("bay")]])
  whole = io.read("my.ledger")
  for at in 0..whole.size {
    for mask in [u8(0x01), 0x80, 0xff] {
      var changed = copy whole
      changed[at] ^= mask
      io.save("my.ledger", changed)
      if at < magic.size {
        expect history_in_ledger() fails Problem { reason: :not_a_ledger, .. }
      } else {
        expect history_in_ledger() fails Problem { reason: :damaged, .. }
      }
    }

    io.save("my.ledger", whole[..at])
    if at < header_size {
      expect history_in_ledger() fails Problem { reason: :not_a_ledger, .. }
    } else {
      expect history_in_ledger() fails Problem { reason: :damaged, .. }
    }
  }
}

test "entries that make no sense are damage, even with the right checksum" {
  run_recording([[:accepted("ash", 1, "a")]])
  expect history_in_ledger() fails Problem { reason: :damaged, .. }
}

test "what's past a ledger's end is ignored, and then removed by the next record" {
  run_recording([history.sample()])
  torn = concat([io.read("my.ledger"), "torn".repeat(100)])
  io.save("my.ledger", torn)
  expect scans_in_ledger() == ["old", "a", "z"] and io.read("my.ledger") == torn
  run_recording([[:accepted("ash", 2, "b")]])
  expect scans_in_ledger() == ["old", "a", "z", "b"] and not io.read("my.ledger").contains("torn")
}

test "a run whose publishes all fail leaves no trace, but one that's under way does" {
  cob: List<Entry> = [
    :declared("cob", 1),
    :accepted("cob", 1, "c"),
    history.passed("cob", :look, 1),
  ]
  run_recording([history.sample(), cob])
  before = io.read("my.ledger")
  both: List<Entry> = [:publishing("bay"), :publishing("cob")]
  run_recording([both, [:unpublished("bay")], [:unpublished("cob")]])
  expect io.read("my.ledger") == before

  run_recording([both, [:unpublished("bay")]])
  expect history_in_ledger().closed.keys() == ["cob"]
}

test "a loss of power keeps all of a record or none, and all if it had returned" {
  run_recording([history.sample()])
  batch = List.filled_by(100, i => Entry.accepted("ash", 2, "scan{i}"))
  Disk.power_loss_after = each(0..10)
  var has_returned = true
  run_recording([batch]) catch _ { has_returned = false }
  Disk.restart(each(0..10))
  count = scans_in_ledger().size
  expect count == 103 or (count == 3 and not has_returned)
}

test "a second try records how a publish ended, even with no room for the other work" {
  run_recording([history.sample()])
  outcome: Entry = each(:published("bay"), :unpublished("bay"))
  batch = List.filled_by(100, i => Entry.accepted("ash", 2, "scan{i}"))
  Fs.max_file_size = io.read("my.ledger").size + 100
  var (ledger, _) = open("my.ledger")
  var recorder = Recorder.new(), failures = 0
  for entries in [List<Entry>.filled(1, :publishing("bay")), batch] {
    recorder.record(edit ledger, entries) catch _ { failures += 1 }
  }

  recorder.record_again(edit ledger, batch + [outcome]) catch _ { failures += 1 }
  ledger.close()
  expect failures == 2 and scans_in_ledger().size == 3
  expect history_in_ledger().closed.get("bay")
    == if outcome is :published(_) { some(:published) } else { none }
}
