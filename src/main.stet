// logkeep FOLDER [--buffer SIZE] [--reserve SIZE] [--keep SIZE] [--linger DURATION]
//                [--protect SERVICE]...
//
// Reads tagged messages from standard input, and appends them to FOLDER/messages.log.
import cli
import io
import settings
import sockets
import system
import ./event_loop
import ./intake { Intake }
import ./log_store { InputIsLog }
import ./notices
import ./retention { Keep, min_keep_bytes }
import ./writer { Writer }

// Appends lines of "SERVICE SEVERITY TEXT" from standard input to FOLDER/messages.log, and keeps
// going when the disk is full.
data Options {
  folder: cli.File,
  buffer: ByteSize = ByteSize { bytes: 16 << 20 },  // memory for the messages that have to wait
  reserve: ByteSize = ByteSize { bytes: 4 << 20 },  // disk space to hold for an emergency
  keep: ByteSize?,  // the most that the log may take. Its old files are removed
  linger: Linger = 5s,  // how long to wait for space before exiting
  protect: List<ServiceName>,  // a service to shed last, with the errors, or - for untagged lines
}
  where buffer.bytes >= 1024, "--buffer has to be at least 1K",
    (keep?.bytes else min_keep_bytes) >= min_keep_bytes, "--keep has to be at least 64K"

Options is cli.Cli {
  folder as "FOLDER"
  buffer as "--buffer SIZE"
  reserve as "--reserve SIZE"
  keep as "--keep SIZE"
  linger as "--linger DURATION"
  protect as "--protect SERVICE"
}

type Linger = Duration where it >= 0s
type ServiceName = Text where not it.is_empty(), "needs a service's name"
type ByteSize { bytes: Size }

ByteSize is Shown {
  fn text(self) -> Text { "{@bytes}" }
}

ByteSize is FromText {
  misfit = "must be a size, such as 4096, 64K or 16M"

  fn read(text: Str) -> ByteSize? {
    ByteSize { bytes: try Size.of(try settings.SizeBase.binary.parse_size(text)) }
  }
}

fn main() -> u8 {
  // Nothing waits for a reader of standard error, except to say how the run ended. `io.lock` is
  // listed because it logs a long wait, which it's never given here.
  claim never uses Log except [cli.report, io.report, Writer.close, io.lock, notices.print_plainly]

  options = cli.read<Options>("logkeep") catch e { return cli.report(e) }
  folder = options.folder.path()
  keep: Keep? = options.keep?.bytes

  // Arguments come with some bytes escaped. A name that isn't UTF-8 is one that never sends.
  protected = Set.of(options.protect.filter_map(name => system.raw_name_bytes(name).into_text()))

  // With a quarter, a message always fits in the buffer, even with a name as long as its text.
  var max_piece = options.buffer.bytes / 4
  if keep is some(size) { max_piece = min(max_piece, retention.max_piece_bytes(size)) }

  // SIGHUP is caught only to be ignored. Log rotation sends it, and the log is always reopened.
  sockets.receive_signals([:term, :int, :hup], signals => {
    output = Writer.open(
      folder, options.buffer.bytes, options.reserve.bytes, keep, protected,
    ) catch e {
      reason: LogLine = match e {
        InputIsLog(_) => "the input is its own log"
        io.Error { reason: :busy, .. } => "another writer is using {options.folder}"
        io.Error(problem) => "{problem}"
      }

      return io.report(2, "logkeep: {reason}")
    }

    event_loop.run(Intake.new(max_piece), output, signals, options.linger)
  })
}
