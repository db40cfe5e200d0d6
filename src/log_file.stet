// Appends whole lines to the log, whatever the disk does with a write.
import file_details
import io
import system { FsError }
import unix { FileControl }
import ./contents { LastLine, Scan }

// The file is opened afresh for each append. So when an operator moves, empties or removes it to
// make room, the space is freed at once, and the next lines go to whatever then has its name.
pub type LogFile { path: Path, rollback: Rollback? = none }

// An append that didn't count may have left bytes in this file, past the size that it had then. The
// file is kept open until they're gone, since it may have been moved.
type Rollback { file: io.File, size: Size }

// How much of an append is durable, which is always whole lines from its start. `failure` says why
// the rest weren't written.
pub data Appended { lines: Size = 0, bytes: Size = 0, failure: FsError? = none }

fn Appended.of(written: [u8], failure: FsError?) -> Appended {
  Appended { lines: written.count(byte => byte == '\n'), bytes: written.size, failure }
}

// Adds an append that went on from where this one stopped.
pub fn Appended.add(edit self, next: Appended) {
  @lines += next.lines
  @bytes += next.bytes
  @failure = next.failure
}

const scan_bytes = 4096

pub fn LogFile.new(path: Path) -> LogFile { LogFile { path } }

pub fn LogFile.is_standard_input(self) -> Bool {
  Stdin.stat_file() is :ok(input) and io.stat(@path) is some(log) and log.is_same_file(input)
}

// What the log's last whole line is, and whether half a line follows it.
pub data Ending { last_line: LastLine, is_torn: Bool }

pub fn LogFile.ending(self) -> Ending {
  file = io.open_to_write(@path, durable: false)
  size = file.size()
  end = last_line_end(file, size)
  start = last_line_end(file, max(end - 1, 0))
  var scan = Scan.new()
  file.read_with(start, end - start, chunk => scan.add(chunk))
  Ending { last_line: scan.last_line, is_torn: end < size }
}

// Leaves the file with only whole lines that count, and returns its size.
pub fn LogFile.settle(edit self) -> Size {
  @roll_back()
  file = io.open_to_write(@path, durable: false)
  trim(file, file.size())
}

// `lines` ends with a newline.
pub fn LogFile.append(edit self, lines: [u8]) -> Appended {
  @try_append(lines) catch e { Appended { failure: e.reason } }
}

fn LogFile.try_append(edit self, lines: [u8]) -> Appended {
  @roll_back()
  file = io.open_to_write(@path, durable: false)
  start = trim(file, file.size())
  if start == 0 { io.sync_parent(@path) }

  @write_and_sync(file, start, lines) catch e {
    size = start_of(lines, file, start) catch _ { start }
    @rollback = Rollback { file, size }

    // If this fails too, the next append does it before it adds anything.
    @roll_back() catch _ {}
    fail e
  }
}

// Takes back what a failed append left. It only fails if that's still in the log.
pub fn LogFile.roll_back(edit self) {
  if @rollback is some(undo) {
    _ = trim(undo.file, undo.size) catch e {
      if io.stat(@path) is some(found) and found.is_same_file(undo.file.stat()) { fail e }

      // A moved file is tried again later. A removed one is let go, to free its space.
      if file_details.metadata_of(undo.file).links > 0 { return }
    }
  }

  @rollback = none
}

// A failed sync makes its handle useless, so this syncs through another, and `file` can roll back.
fn LogFile.write_and_sync(self, file: io.File, start: Size, lines: [u8]) -> Appended {
  appender = @open_appender(file)
  var kept = lines.size, failure: FsError? = none
  if FileControl.append(appender.handle, lines) is :failed(reason) {
    // A write can stop anywhere, and only the file's size says where.
    at = start_of(lines, file, start)
    landed = lines.slice(0, file.size() - at) else fail file.error(:changed)
    (kept, failure) = (whole_lines_size(landed), reason)
    if kept < landed.size { file.resize(at + kept) }
  }

  // Some disks only find out that they're full here.
  if kept > 0 { appender.sync() }
  Appended.of(lines[..kept], failure)
}

// Returns where a write of these lines began. That's `expected`, unless the log was emptied just
// before it, and so holds nothing else.
fn start_of(lines: [u8], file: io.File, expected: Size) -> Size {
  size = file.size()
  if size <= lines.size and file.read_exact(0, size) == lines[..size] { 0 } else { expected }
}

// This uses O_APPEND. A write at an offset would leave a hole if the log were emptied just before.
fn LogFile.open_appender(self, file: io.File) -> io.File {
  appender = match FileControl.open_append(:path(@path), 0o666) {
    :ok(handle) => io.File.of(handle, file.name)
    :failed(reason) => fail file.error(reason)
  }

  if not appender.stat().is_same_file(file.stat()) { fail file.error(:changed) }
  appender
}

// Cuts the file after its last whole line within `limit` bytes, and returns its new size.
fn trim(file: io.File, limit: Size) -> Size {
  size = file.size()
  end = last_line_end(file, min(limit, size))
  if end < size {
    file.resize(end)
    file.sync()
  }

  end
}

// Returns the offset just past the last newline before `limit`, or 0 if there's none.
fn last_line_end(file: io.File, limit: Size) -> Size {
  var end = limit
  while end > 0 {
    start = max(end - scan_bytes, 0)
    block = file.read_exact(start, end - start) else fail file.error(:changed)
    whole = whole_lines_size(block)
    if whole > 0 { return start + whole }
    end = start
  }

  0
}

// Returns as many of the first lines as fit in `room` bytes.
pub fn lines_within(lines: [u8], room: Size) -> [u8] {
  claim result.size <= min(room, lines.size) and result == lines[..result.size]
  claim result.is_empty() or result[result.size - 1] == '\n'
  claim every at in result.size..min(room, lines.size) { lines[at] != '\n' }

  lines[..whole_lines_size(lines.first_items(room))]
}

fn whole_lines_size(bytes: [u8]) -> Size {
  // What's kept ends with a whole line, and what's cut has none.
  claim result <= bytes.size and (result == 0 or bytes[result - 1] == '\n')
  claim every at in result..bytes.size { bytes[at] != '\n' }

  if bytes.find_last('\n') is some(at) { at + 1 } else { 0 }
}
