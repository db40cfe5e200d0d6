// Checks a run's log from the outside, knowing only what was sent and when. It shares no code with
// the writer.
import time

pub type Name = api | db | cron
pub type Level = debug | info | warn | error

// `number` counts from 1 in each run, and `at` is when the message was put in the pipe. That's
// none in a simulation, where a fault can hold up a read or move the clock.
pub data Sent { number: Int, name: Name, level: Level, text: Text, at: Moment? }

pub fn add_burst(
  edit sent: List<Sent>,
  name: Name,
  level: Level,
  count: Int,
  text: Str,
  at: Moment? = none,
) {
  for _ in 0..count {
    sent.push(Sent { number: sent.size + 1, name, level, text, at })
  }
}

pub fn input_of(sent: [Sent]) -> Text {
  sent.map(message => "{message.name.name} {message.level.name} {message.text}\n").join("")
}

pub fn Sent.logged(self) -> Text { "{@number} {@name.name} {@level.name} {@text}" }
pub fn Sent.logged_size(self) -> Int { "2027-03-01T09:00:00.000Z {@logged()}\n".size }

pub data Line { at: Moment, text: Text }

// Fails the test if any line is torn or joined to another.
pub fn whole_lines(log: Str) -> List<Line> {
  expect log.is_empty() or log.ends_with("\n")
  log.lines().map(line => {
    (stamp, some(text)) = line.cut(' ') else panic("a line has only one word: {line}")
    has_period = text.starts_with("! lost") or text.starts_with("! expired")
    expect text.count("2027-") == if has_period and not text.contains("=none ") { 2 } else { 0 }
    Line { at: moment(stamp), text }
  })
}

fn moment(stamp: Str) -> Moment { time.parse(stamp) else panic("{stamp} isn't a time") }

pub fn Line.field(self, name: Str) -> Str {
  value = @text.cut_text(" {name}=").1 else panic("{@text} has no {name}")
  value.cut(' ').0
}

pub fn Line.count(self, name: Str) -> Int {
  @field(name).to_int() else panic("{name} isn't a number")
}

// Returns none for one of the writer's own records.
pub fn Line.number(self) -> Int? {
  if @text.starts_with("! ") { return none }
  @text.cut(' ').0.to_int() else panic("{@text} has no number")
}

// A message is read at once, unless the writer is busy with the disk.
const max_read_delay = 45ms

fn check_arrival(message: Sent, stamp: Moment) {
  sent_at = message.at else return
  expect sent_at.ms() <= stamp.ms() and stamp <= sent_at + max_read_delay
}

// Returns the messages in these lines, in the log's order. Each has to be there once, as it was
// sent.
pub fn written_in(lines: [Line], sent: [Sent]) -> List<Sent> {
  var written = List<Sent>(), seen = Set<Int>()
  for line in lines {
    number = line.number() else continue
    message = sent[number - 1]
    expect line.text == message.logged() and seen.add(number)
    check_arrival(message, line.at)
    written.push(message)
  }

  written
}

// While a run goes on, only an error gets ahead of an older message, and not of an older error from
// its own service. When it may pass another's is checked in spending.tests.
pub fn check_order(written: [Sent]) {
  var newest = 0, newest_errors = [0; 3]
  for message in written {
    if message.level is :error {
      edit newest_error = newest_errors[Int(message.name)]
      expect message.number > max(newest, newest_error)
      newest_error = message.number
    } else {
      expect message.number > newest
      newest = message.number
    }
  }
}

// Returns the messages that are neither in these lines nor in their summaries. Each summary has to
// describe the next of the missing messages that have its tags.
pub fn unaccounted(lines: [Line], sent: [Sent]) -> List<Sent> {
  written = Set.of(written_in(lines, sent).map(message => message.number))
  var missing = sent.filter(message => not written.has(message.number))
  for line in lines {
    if not line.text.starts_with("! lost ") { continue }
    same_tags = missing.filter(message => {
      message.name.name == line.field("service") and message.level.name == line.field("severity")
    })

    count = line.count("messages")
    expect 1 <= count <= same_tags.size
    covered = same_tags[..count]
    expect line.count("bytes") == covered.sum(message => message.logged_size())
    check_arrival(covered[0], moment(line.field("first")))
    check_arrival(covered[count - 1], moment(line.field("last")))
    missing.retain(message => not covered.has(message))
  }

  missing
}

// Each message of a run that has stopped is in its lines once, or else in a summary for its tags.
pub fn audit(lines: [Line], sent: [Sent]) {
  expect unaccounted(lines, sent).is_empty()
  written = written_in(lines, sent)
  expect lines.last()?.text
    == "! stop received={sent.size} written={written.size} dropped={sent.size - written.size}"

  // Even at the end, messages with the same tags stay in order.
  for name in Name.all {
    for level in Level.all {
      same_tags = written.filter(message => message.name == name and message.level == level)
      expect same_tags.map(message => message.number).is_sorted()
    }
  }
}
