// logkeep FOLDER
//
// Reads tagged messages from standard input, and appends them to FOLDER/messages.log.
import cli
import io
import ./intake { Intake }
import ./log_file { LogFile }
import ./messages { Message }

// Appends lines of "SERVICE SEVERITY TEXT" from standard input to FOLDER/messages.log.
data Options { folder: cli.File }

Options is cli.Cli { folder as "FOLDER" }

fn write(edit log: LogFile, batch: [Message]) {
  if log.append(batch.flat_map(message => message.line)).failure is some(reason) { fail reason }
}

fn main() -> u8 {
  options = cli.read<Options>("logkeep") catch e { return cli.report(e) }
  folder = options.folder.path()
  io.make_folders(folder)
  var input = Intake.new(1 << 20), log = LogFile.new("{folder}/messages.log")
  while io.read_stdin_chunk() is some(chunk) { write(edit log, input.add(chunk, Clock.now())) }
  if input.finish(Clock.now()) is some(last) { write(edit log, [last]) }
  0
}
