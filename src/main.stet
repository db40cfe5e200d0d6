// logkeep FOLDER [--buffer SIZE] [--reserve SIZE] [--linger DURATION]
//
// Reads tagged messages from standard input, and appends them to FOLDER/messages.log.
import cli
import io
import settings
import system { FsError }
import tasks
import ./intake { Intake }
import ./writer { Writer }

// Appends lines of "SERVICE SEVERITY TEXT" from standard input to FOLDER/messages.log, and keeps
// going when the disk is full.
data Options {
  folder: cli.File,
  buffer: ByteSize = ByteSize { bytes: 16 << 20 },  // memory for the messages that have to wait
  reserve: ByteSize = ByteSize { bytes: 4 << 20 },  // disk space to hold for an emergency
  linger: Linger = 5s,                              // how long to wait for space before exiting
} where buffer.bytes >= 1024, "--buffer has to be at least 1K"

Options is cli.Cli {
  folder as "FOLDER"
  buffer as "--buffer SIZE"
  reserve as "--reserve SIZE"
  linger as "--linger DURATION"
}

type Linger = Duration where it >= 0s
type ByteSize { bytes: Size }

ByteSize is Shown {
  fn text(self) -> Text { "{@bytes}" }
}

ByteSize is FromText {
  misfit = "must be a size, such as 4096, 64K or 16M"

  fn read(text: Str) -> ByteSize? {
    ByteSize { bytes: try Size.of(try settings.SizeBase.binary.parse_size(text)) }
  }
}

const chunk_bytes = 64 << 10

// Passes the input to the writer until it ends. Returns the reason if it couldn't be read.
fn read_input(edit input: Intake, edit output: Writer) -> FsError? {
  loop {
    output.work_if_due()
    patience = max(output.next_due() - Clock.monotonic(), 1ms)
    match tasks.limit_waits(patience, () => Stdin.read(chunk_bytes)) {
      :ok(chunk) => for message in take input.add(chunk, Clock.now()) { output.receive(message) }
      :timed_out | :canceled => {}
      :closed => return none
      :failed(reason) => return reason
      :malformed => return :other
    }
  }
}

fn wait_for_space(edit output: Writer, linger: Duration) {
  deadline = Clock.monotonic() + linger
  output.retry()
  while not output.is_caught_up() and Clock.monotonic() < deadline {
    _ = tasks.sleep(min(output.next_due(), deadline) - Clock.monotonic())
    output.work_if_due()
  }
}

fn main() -> u8 {
  options = cli.read<Options>("logkeep") catch e { return cli.report(e) }
  folder = options.folder.path()
  var output = Writer.open(folder, options.buffer.bytes, options.reserve.bytes) catch e {
    if e.reason is :busy {
      return io.report(2, "logkeep: another writer is using {options.folder}")
    }

    return io.report(2, "logkeep: {e}")
  }

  // With a quarter, a message always fits in the buffer, even with a name as long as its text.
  var input = Intake.new(options.buffer.bytes / 4)
  read_failure = read_input(edit input, edit output)
  if input.finish(Clock.now()) is some(last) { output.receive(last) }
  wait_for_space(edit output, options.linger)
  outcome = output.close()
  if read_failure is some(reason) {
    return io.report(max(2, outcome.exit_code), "logkeep: can't read the input: {reason}")
  }

  outcome.exit_code
}
