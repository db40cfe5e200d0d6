// What a message is, how an input line's tags are read, and how a message looks in the log.
import time

// From the least important to the most.
pub type Severity = debug | info | warn | error

pub data Tags { service: Text, severity: Severity }

// `number` counts from 1 in each run. `line` is what goes in the log, with its newline.
pub data Message { number: Int, tags: Tags, received: Moment, line: List<u8> }

// A message's severity and its number, which tell it from every other of its run.
pub type Key = (Int, Int)

pub fn Message.key(self) -> Key { (Int(@tags.severity), @number) }

// Other loggers' names are accepted, so that a fatal message isn't shed as an untagged one.
table severity_named(name: Str) -> Severity? {
  "debug" or "trace"                         => :debug
  "info" or "notice"                         => :info
  "warn" or "warning"                        => :warn
  "error" or "err" or "fatal" or "panic"     => :error
  "crit" or "critical" or "alert" or "emerg" => :error
  else                                       => none
}

const blank = ascii_set(" \t")

fn cut_word(text: [u8]) -> ([u8], [u8]) {
  start = text.skip(0, blank)
  rest = text[start..]
  end = rest.find_in(blank) else return (rest, [])
  (rest[..end], rest[end + 1..])
}

fn parse_tagged(line: [u8]) -> (Tags, [u8])? {
  (first_word, after_service) = cut_word(line)
  (second_word, text) = cut_word(after_service)
  service = try first_word.utf8()
  severity = try severity_named((try second_word.utf8()).lower_ascii())
  (Tags { service, severity }, text)
}

// Splits `SERVICE SEVERITY TEXT` into its tags and its text. Any other line is kept whole, as an
// info message from the service "-".
pub fn parse(line: [u8]) -> (Tags, [u8]) {
  parse_tagged(line) else (Tags { service: "-", severity: :info }, line)
}

// `text` has no newline in it.
pub fn Message.new(number: Int, take tags: Tags, received: Moment, text: [u8]) -> Message {
  head = "{time.format_ms(received)} {number} {tags.service} {tags.severity.name} "
  Message { number, tags, received, line: concat([head, text, "\n"]) }
}

// About how much memory the buffer spends on a message, besides its line and its service's name.
const overhead_bytes = 128

// How much of the buffer this message takes up.
pub fn Message.cost(self) -> Int { @line.size + @tags.service.size + overhead_bytes }
