// Turns the input, which arrives in chunks of any size, into numbered messages.
import ./messages { Message, Tags }

// A character of UTF-8 has to fit in a piece.
pub type PieceSize = Int where it >= 4

// A line that's longer than `max_piece` becomes several messages with the same tags, so that a line
// with no end can't use up the memory.
pub type Intake {
  max_piece: PieceSize,
  unfinished: List<u8> = [],
  continuing: Tags? = none,  // the tags of a line whose first pieces have been passed on
  count: Int = 0,
}

pub fn Intake.new(max_piece: PieceSize) -> Intake { Intake { max_piece } }

// Returns the messages that this chunk completes.
pub fn Intake.add(edit self, chunk: [u8], now: Moment) -> List<Message> {
  var completed = List<Message>(), rest = chunk
  while not rest.is_empty() {
    (part, after_newline) = rest.cut('\n')
    @unfinished.extend(part)
    while without_return(@unfinished).size > @max_piece { completed.push(@cut_piece(now)) }
    rest = after_newline else break
    completed.push(@end_line(now))
  }

  completed
}

// Returns the last line, if the input ended without a newline.
pub fn Intake.finish(edit self, now: Moment) -> Message? {
  if @unfinished.is_empty() { none } else { @end_line(now) }
}

fn without_return(line: [u8]) -> [u8] { line.strip_suffix("\r") else line }

fn Intake.cut_piece(edit self, now: Moment) -> Message {
  size = @unfinished[..@max_piece].trim_partial_char().size
  message = @next_message(size, now)
  @unfinished.remove_range(0, size)
  @continuing = message.tags
  message
}

fn Intake.end_line(edit self, now: Moment) -> Message {
  message = @next_message(without_return(@unfinished).size, now)
  @unfinished.clear()
  @continuing = none
  message
}

fn Intake.next_message(edit self, size: Int, now: Moment) -> Message {
  @count += 1
  piece = @unfinished[..size]
  if @continuing is some(line_tags) {
    return Message.new(@count, line_tags, now, concat(["(continued) ", piece]))
  }

  (tags, text) = messages.parse(piece)
  Message.new(@count, tags, now, text)
}
