// Reads back what a file of the log holds. It uses no ports.
import time
import ./messages { Severity }
import ./records
import ./retention { sealed_number }

// `lost` is the messages that loss summaries reported. These are wide since they add up numbers
// that are read from files.
pub data Counts { messages: i128 = 0, errors: i128 = 0, lost: i128 = 0, gaps: i128 = 0 }

pub fn Counts.plus(self, other: Counts) -> Counts {
  Counts {
    messages: @messages + other.messages,
    errors: @errors + other.errors,
    lost: @lost + other.lost,
    gaps: @gaps + other.gaps,
  }
}

// What an expiry record says of its own file.
pub data Extent { messages: i128 = 0, errors: i128 = 0, times: (Moment, Moment)? = none }

// An expiry record.
pub data Expired { number: Int, held: Extent, totals: Counts }

// What a whole file holds.
pub data Contents {
  counts: Counts = Counts {},
  times: (Moment, Moment)? = none,  // the earliest and the latest
  has_protected: Bool = false,      // it has a message from a service that this run protects
  newest_expired: Expired? = none,
  highest_expired: Int = 0,
}

pub fn Contents.extent(self) -> Extent {
  Extent { messages: @counts.messages, errors: @counts.errors, times: @times }
}

// What a line shows of how far its run got.
pub type LastLine =
  | nothing  // There's no line that the writer could have written.
  | stop
  | expiry(Expired)
  | other  // It's a message, or any other record.

// Takes a file in chunks of any size.
pub type Scan {
  pub readonly contents: Contents = Contents {},
  pub readonly last_line: LastLine = :nothing,
  pub readonly bytes: Size = 0,
  unfinished: List<u8> = [],
  last_stamp: List<u8> = [],  // Lines come in runs with the same time, which is read just once.
}

pub fn Scan.new() -> Scan { Scan {} }

pub fn Scan.add(edit self, chunk: [u8], protected: Set<Text> = Set()) {
  @bytes += chunk.size
  var rest = chunk
  while rest.cut('\n') is (part, some(after_newline)) {
    if @unfinished.is_empty() {
      @add_line(part, protected)
    } else {
      @add_line(concat([@unfinished, part]), protected)
      @unfinished.clear()
    }

    rest = after_newline
  }

  // A name that's cut short mustn't be a protected one, or pass for one.
  longest = protected.map(name => name.size).max() else 0
  @unfinished = abridged(concat([@unfinished, rest]), max(max_word_bytes, longest + 1))
}

// No record has this many words, and only a service's name can be this long.
const max_words = 16
const max_word_bytes = 256

// Keeps enough of a line to tell what it is, so that one with no end can't use up the memory.
fn abridged(line: [u8], word_bytes: Size) -> List<u8> {
  words = line.split(' ').list()
  words.first_items(max_words).map(word => copy word.first_items(word_bytes)).join(" ")
}

fn Scan.add_line(edit self, line: [u8], protected: Set<Text>) {
  (stamp, some(text)) = line.cut(' ') else return
  kind = kind_of(text) else return
  if stamp.is_empty() or stamp != @last_stamp {
    at = read_time(stamp) else return
    (first, last) = @contents.times else (at, at)
    @contents.times = (min(first, at), max(last, at))
    @last_stamp = stamp
  }

  if not protected.is_empty() and kind is :message(service, _) {
    if service.utf8() is some(name) and protected.has(name) { @contents.has_protected = true }
  }

  @last_line = :other
  edit counts = @contents.counts
  match kind {
    :message(_, severity) => {
      counts.messages += 1
      if severity is :error { counts.errors += 1 }
    }
    :summary(lost) => counts.lost += lost
    :gap => counts.gaps += 1
    :expiry(expired) => {
      @contents.newest_expired = expired
      @contents.highest_expired = max(@contents.highest_expired, expired.number)
      @last_line = :expiry(expired)
    }
    :stop => @last_line = :stop
    :start => {}
  }
}

type Kind =
  | message(service: [u8], Severity)
  | summary(lost: Size)
  | gap
  | expiry(Expired)
  | start
  | stop

// `text` is what follows a line's time. Returns none if the writer couldn't have written it.
fn kind_of(text: [u8]) -> Kind? {
  (number, some(rest)) = text.cut(' ') else return none
  if number == "!" { return record_kind(rest) }

  (service, some(after_service)) = rest.cut(' ') else return none
  (severity, some(_)) = after_service.cut(' ') else return none
  if (try read_count(number)) == 0 or not is_service(service) { return none }
  :message(service, try read_severity(severity))
}

fn record_kind(text: [u8]) -> Kind? {
  if text == records.gap_text { return :gap }

  match text.split(' ').list() {
    ["start"] => :start
    ["stop", received, written, dropped] => {
      _ = try count_in(received, "received=")
      _ = try count_in(written, "written=")
      _ = try count_in(dropped, "dropped=")
      :stop
    }
    ["lost", whose, severity, lost, bytes, first, last] => {
      if whose != "others" and not is_service(try whose.strip_prefix("service=")) { return none }
      _ = try read_severity(try severity.strip_prefix("severity="))
      _ = try count_in(bytes, "bytes=")
      _ = try period_in(first, last)
      :summary(try Size.of(try count_in(lost, "messages=")))
    }
    ["expired", file, in_file, errors, first, last, all_messages, all_errors, lost, gaps] => {
      held = Extent {
        messages: try count_in(in_file, "messages="),
        errors: try count_in(errors, "errors="),
        times: period_in(first, last),
      }

      if held.times is none and (first != "first=none" or last != "last=none") { return none }

      totals = Counts {
        messages: try count_in(all_messages, "total_messages="),
        errors: try count_in(all_errors, "total_errors="),
        lost: try count_in(lost, "total_lost="),
        gaps: try count_in(gaps, "total_gaps="),
      }

      :expiry(Expired { number: try sealed_number(try file.strip_prefix("file=")), held, totals })
    }
    else => none
  }
}

// A long name may have been abridged.
fn is_service(name: [u8]) -> Bool {
  start = if name.size < max_word_bytes { name } else { name[..max_word_bytes].trim_partial_char() }
  not start.is_empty() and not start.has('\t') and start.utf8() is not none
}

fn read_severity(name: [u8]) -> Severity? { Severity.from_name(try name.utf8()) }

fn count_in(field: [u8], label: Str) -> Int? { read_count(try field.strip_prefix(label)) }

fn read_count(digits: [u8]) -> Int? {
  if digits == "0" or digits.first() is some('1'..='9') { digits.to_int() } else { none }
}

fn period_in(first: [u8], last: [u8]) -> (Moment, Moment)? {
  (try time_in(first, "first="), try time_in(last, "last="))
}

fn time_in(field: [u8], label: Str) -> Moment? { read_time(try field.strip_prefix(label)) }

fn read_time(stamp: [u8]) -> Moment? {
  at = try time.parse(stamp)
  if stamp == time.format_ms(at).bytes { at } else { none }
}
