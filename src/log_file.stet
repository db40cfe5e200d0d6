// Appends whole lines to the log, whatever the disk does with a write.
import io
import system { FsError, Stat }
import unix { FileControl }

// The file is opened afresh for each append. So when an operator moves, empties or removes it to
// make room, the space is freed at once, and the next lines go to whatever then has its name.
pub type LogFile { path: Path, rollback: Rollback? = none }

// An append that didn't count may have left bytes in this file, past the size that it had then.
type Rollback { file: Stat, size: Size }

// The first `bytes` are whole lines and are durable. `failure` says why the rest weren't written.
pub data Appended { bytes: Size, failure: FsError? }

const scan_bytes = 4096

pub fn LogFile.new(path: Path) -> LogFile { LogFile { path } }

pub fn LogFile.ends_mid_line(self) -> Bool {
  file = io.open_to_write(@path, durable: false)
  size = file.size()
  last_line_end(file, size) < size
}

// `lines` ends with a newline.
pub fn LogFile.append(edit self, lines: [u8]) -> Appended {
  @try_append(lines) catch e {
    // If this fails too, the next append does it before it adds anything.
    if @rollback is not none {
      _ = @open_trimmed() catch _ {}
    }

    Appended { bytes: 0, failure: e.reason }
  }
}

fn LogFile.try_append(edit self, lines: [u8]) -> Appended {
  file = @open_trimmed()
  start = file.size()
  if start == 0 { io.sync_parent(@path) }

  @rollback = Rollback { file: file.stat(), size: start }
  var appended = Appended { bytes: lines.size, failure: none }
  @write_at_end(file, lines) catch e {
    // A write can stop anywhere, and only the file's size says where.
    landed = lines.slice(0, file.size() - start) else fail file.error(:changed)
    appended = Appended { bytes: whole_lines_size(landed), failure: e.reason }
    if appended.bytes < landed.size { file.resize(start + appended.bytes) }
  }

  // Some disks only find out that they're full here.
  if appended.bytes > 0 { file.sync() }
  @rollback = none
  appended
}

// This uses O_APPEND. A write at an offset would leave a hole if the log were emptied just before.
fn LogFile.write_at_end(self, file: io.File, lines: [u8]) {
  appender = match FileControl.open_append(:path(@path), 0o666) {
    :ok(handle) => io.File.of(handle, file.name)
    :failed(reason) => fail file.error(reason)
  }

  if not appender.stat().is_same_file(file.stat()) { fail file.error(:changed) }
  if FileControl.append(appender.handle, lines) is :failed(reason) { fail file.error(reason) }
}

// Opens the log, which then ends with a whole line or is empty.
fn LogFile.open_trimmed(edit self) -> io.File {
  file = io.open_to_write(@path, durable: false)
  size = file.size()
  limit = if @rollback is some(undo) and undo.file.is_same_file(file.stat()) {
    min(undo.size, size)
  } else {
    size
  }

  end = last_line_end(file, limit)
  if end < size {
    file.resize(end)
    file.sync()
  }

  @rollback = none
  file
}

// Returns the offset just past the last newline before `limit`, or 0 if there's none.
fn last_line_end(file: io.File, limit: Size) -> Size {
  var end = limit
  while end > 0 {
    start = max(end - scan_bytes, 0)
    block = file.read_exact(start, end - start) else fail file.error(:changed)
    whole = whole_lines_size(block)
    if whole > 0 { return start + whole }
    end = start
  }

  0
}

fn whole_lines_size(bytes: [u8]) -> Size {
  // What's kept ends with a whole line, and what's cut has none.
  claim result <= bytes.size and (result == 0 or bytes[result - 1] == '\n')
  claim every at in result..bytes.size { bytes[at] != '\n' }

  if bytes.find_last('\n') is some(at) { at + 1 } else { 0 }
}
