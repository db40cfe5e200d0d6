import ./intake { Intake }
import ./losses { Losses }
import ./messages { Message, Tags }

fn scan_of(file: [u8], chunk_size: Int = 4096, protected: List<Text> = []) -> Scan {
  var scan = Scan.new()
  for chunk in file.chunks(chunk_size) {
    scan.add(chunk, Set.of(protected))
    expect scan.unfinished.size < 5000
  }

  scan
}

fn at(seconds: u8) -> Moment { Moment.from_seconds(seconds) }

fn message(service: Str, severity: Severity, seconds: u8) -> Message {
  Message.new(7, Tags { service, severity }, at(seconds), "an error in the text ".repeat(400))
}

test "each kind of line that the writer makes is read back, wherever the chunks end" {
  long_name = "€".repeat(3000)
  var owed = Losses.new()
  for name in ["a", "a", "others", long_name[..]] { owed.add(message(name, :error, 1)) }
  totals = Counts { messages: 40, errors: 30, lost: 20, gaps: 10 }
  held = Extent { messages: 6, errors: 5, times: (at(0), at(9)) }
  newest = Expired { number: 2, held, totals }
  file = concat([
    records.gap(at(5)),
    records.start(at(3)),
    records.expired(at(5), Expired { number: 9, held: Extent {}, totals: Counts {} }),
    message("error", :debug, 4).line,
    message(long_name, :error, 4).line,
    records.summaries(at(8), owed).join(""),
    records.expired(at(6), newest),
  ])

  scan = scan_of(file, each(1, 2, 7, 300, 4096, 100_000))
  expect scan.last_line == :expiry(newest)
  expect scan.contents == Contents {
    counts: Counts { messages: 2, errors: 1, lost: 4, gaps: 1 },
    times: (at(3), at(8)),
    newest_expired: newest,
    highest_expired: 9,
  }
}

const stamp = "1970-01-01T00:00:01.000Z"

expect scan_of("{stamp} ! stop received=1 written=1 dropped=0\n").contents.times == (at(1), at(1))

test "lines that the writer couldn't have written count for nothing" {
  when = "first={stamp} last={stamp}"
  totals = "total_messages=1 total_errors=0 total_lost=0 total_gaps=0"
  line: Text = each(
    "\n",
    " 1 a error x\n",
    "1970-01-01T00:00:01Z 1 a error x\n",
    "1970-13-01T00:00:01.000Z 1 a error x\n",
    "{stamp} 1 a error no newline",
    "{stamp} 0 a error x\n",
    "{stamp} 01 a error x\n",
    "{stamp} +1 a error x\n",
    "{stamp} 1  error x\n",
    "{stamp} 1 a\tb error x\n",
    "{stamp} 1 a ERROR x\n",
    "{stamp} 1 a error\n",
    "{stamp} ! gap\n",
    "{stamp} ! start again\n",
    "{stamp} ! lost others severity=info messages=-1 bytes=1 {when}\n",
    "{stamp} ! lost others severity=info messages={Int.max_value()} bytes=1 {when}\n",
    "{stamp} ! lost others severity=info messages=1\n",
    "{stamp} ! expired file=notes.txt messages=1 errors=0 {when} {totals}\n",
  )

  scan = scan_of(line)
  expect scan.contents == Contents {} and scan.last_line is :nothing
}

test "whatever is sent, it reads back as just its messages" (parts: List<(List<u8>, u8)>) {
  tokens = [" error ", "\n", "\r", " ", "!", "a", records.gap(at(2))]
  input = parts.map(((bytes, pick)) => concat([bytes, tokens[pick % 7]])).join("")
  var lines = Intake.new(100)
  sent = lines.add(input, at(1))
  errors = sent.count(one => one.tags.severity is :error)
  expect scan_of(sent.flat_map(one => copy one.line), 50).contents.counts
    == Counts { messages: sent.size, errors }
}

test "only a message with just a protected name counts as protected, however long that is" {
  name = each("a", "-", "n".repeat(256), "€".repeat(200))
  var owed = Losses.new()
  owed.add(message(name, :info, 1))
  others = concat([
    records.summaries(at(2), owed).join(""),
    message("{name}n", :info, 1).line,
    message("b{name}", :info, 1).line,
  ])

  chunk_size = each(1, 7, 300, 100_000)
  expect not scan_of(others, chunk_size, [name]).contents.has_protected
  expect scan_of(others + message(name, :debug, 1).line, chunk_size, [name]).contents.has_protected
}
