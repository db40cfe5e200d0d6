// Tells the operator what's happening, without waiting for standard error. Whatever collects that
// may be stuck on the same full disk.
import exec { Exec }
import io
import net { Net }

// Trouble that the writer works around, and may meet again at every retry.
pub table Warning | text: Str {
  short_reserve   | "going on without a whole reserve"
  over_keep       | "the log may grow past --keep"
}

pub type Notices { stream: net.ConnId?, warned: Set<Warning> = Set() }

pub fn Notices.open() -> Notices {
  Notices { stream: if Exec.standard_stream(:error) is :ok(stream) { stream } else { none } }
}

// Whatever the stream has no room for is left out.
pub fn Notices.post(self, text: Str) {
  line = "logkeep: {text}"
  stream = @stream else return print_plainly(line)
  _ = Net.write_some(stream, "{line}\n")
}

pub fn Notices.warn_once(edit self, warning: Warning, cause: io.Error) {
  if @warned.add(warning) { @post("{warning.text}: {cause}") }
}

// This can wait. It's for a machine that can't open standard error as a stream, such as a simulated
// one.
pub fn print_plainly(line: Str) { io.print_error(line) }
