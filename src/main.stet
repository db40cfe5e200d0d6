// Reads tagged messages from standard input, and prints them as log lines.
import io
import ./intake { Intake }

fn main() {
  var input = Intake.new(1 << 20)
  while io.read_stdin_chunk() is some(chunk) {
    for message in input.add(chunk, Clock.now()) { io.write_stdout(message.line) }
  }

  if input.finish(Clock.now()) is some(last) { io.write_stdout(last.line) }
}
