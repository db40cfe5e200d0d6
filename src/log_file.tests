import system { FakeDisk }
import ./test_helpers/operator { Action }

with Fs, Disk, FileInfo, FileControl = FakeDisk.new()

fn one_line(bytes: Size) -> Appended { Appended { lines: 1, bytes, failure: none } }

test "a short write keeps its whole lines and no more, wherever it stops" {
  var log = LogFile.new("log")
  room = each(0..8)
  Fs.free_bytes = room
  kept = if room < 4 { "" } else { "one\n" }
  expect log.append("one\ntwo\n")
    == Appended { lines: kept.count("\n"), bytes: kept.size, failure: :full }
  expect io.read_text("log") == kept

  Fs.free_bytes = 100
  expect log.append("three\n") == one_line(6)
  expect io.read_text("log") == "{kept}three\n"
}

test "half a line from an earlier run is trimmed, however long it is" {
  whole = each("", "old\n")
  Fs.files["log"] = concat([whole, "x".repeat(each(1, 4095, 4096, 4097, 10_000))])
  var log = LogFile.new("log")
  expect log.append("new\n") == one_line(4)
  expect io.read_text("log") == "{whole}new\n"
}

test "lines whose sync failed are taken back, and can be written again" {
  var log = LogFile.new("log")
  expect log.append("one\n") == one_line(4)
  Fs.failing_syncs = each(1, 2)
  expect log.append("two\n") == Appended { lines: 0, bytes: 0, failure: :other }
  expect log.append("two\n") == one_line(4)
  Disk.restart(each(0..4))
  expect io.read_text("log") == "one\ntwo\n"
}

test "whichever two calls fail, the log has just the lines that were counted" {
  var log = LogFile.new("log"), expected = ""
  Fs.failing_calls = [each(0..24), each(0..8)]
  for lines in ["a\nbb\nccc\n", "dddd\ne\n", "f\n"] {
    expected.add(lines[..log.append(lines).bytes])
  }

  Fs.failing_calls = []
  expect log.append("end\n") == one_line(4)
  expect io.read_text("log") == "{expected}end\n"
}

test "lines that didn't count are taken back from a log that has since been moved" {
  var log = LogFile.new("log")
  expect log.append("one\n") == one_line(4)

  // The write works, but its sync fails, and so does the first try at taking it back.
  Fs.failing_changes = [1, 0]
  expect log.append("two\n").bytes == 0 and io.read_text("log") == "one\ntwo\n"
  io.rename("log", "log.1", durable: false)

  // If the next try fails as well, the new log isn't held up.
  if each(false, true) { Fs.failing_changes = [0] }
  expect log.append("two\n") == one_line(4)
  log.roll_back()
  expect io.read_text("log.1") == "one\n" and io.read_text("log") == "two\n"
}

test "after an operator makes room, lines go to the start of the log" {
  var log = LogFile.new("log")
  expect log.append("one\n") == one_line(4)
  each(Action.all).apply("log")
  expect log.append("two\n") == one_line(4)
  expect io.read_text("log") == "two\n"
}
