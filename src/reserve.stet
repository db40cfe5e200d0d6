// A file that holds disk space for an emergency.
import file_details
import io
import system
import ./shares { Purpose, Shares, block_bytes }

// The file's size is read afresh each time, and no handle is kept. So if an operator removes it,
// the space is really freed, and it's rebuilt like one that was given up.
pub type Reserve { path: Path, pub readonly shares: Shares }

const max_step_bytes = 1 << 20

pub fn Reserve.new(path: Path, full_size: Size) -> Reserve {
  Reserve { path, shares: Shares.new(full_size) }
}

// Takes back up to `at_most` bytes. If the disk has less than that, it keeps what it got and fails.
pub fn Reserve.rebuild(edit self, at_most: Size = system.no_limit) {
  full_size = @shares.full_size
  if io.stat(@path)?.size == full_size { return @shares.note_size(full_size) }

  file = io.open_to_write(@path, durable: false)
  var held = file.size(), step = block_bytes
  @shares.note_size(held)
  if held > full_size { file.resize(full_size) }
  goal = min(held + at_most, full_size)
  while held < goal {
    count = min(step, goal - held)
    allocate(file, held, count) catch e {
      // A failed call may have taken some space without the size showing it.
      file.resize(held)
      fail e
    }

    held += count
    @shares.note_size(held)
    step = min(step * 2, max_step_bytes)
  }
}

// Takes back what an expiry has used of the part that's held back, in this run or one that was
// killed.
pub fn Reserve.refill_held_back(edit self) {
  if @shares.held >= @shares.held_back() { return }
  @shares.note_size((io.stat(@path) else return).size)
  if @shares.held < @shares.held_back() { @rebuild(at_most: @shares.held_back() - @shares.held) }
}

fn allocate(file: io.File, at: Size, count: Int) {
  match Disk.reserve(file.handle, at, count) {
    :done => {}
    // The bytes are random so that a disk which compresses can't store them for nothing.
    :failed(:unsupported) => file.write_at(at, Random.bytes(count))
    :failed(reason) => fail file.error(reason)
  }
}

// A copy or a restored backup may have turned the file into a hole, which holds no space.
pub fn Reserve.discard_if_hollow(self) {
  found = file_details.metadata(@path, true) else return
  if found.blocks * 512 < found.size { io.open_to_write(@path, durable: false).resize(0) }
}

// Frees space for `wanted` bytes, or as much as this purpose may have. Returns false if that's
// none.
pub fn Reserve.give_up(edit self, wanted: Size, purpose: Purpose) -> Bool {
  @give_up_by((edit books) => books.give(wanted, purpose))
}

// Frees the space that `decide` gives up. Returns false if that's none.
pub fn Reserve.give_up_by(edit self, decide: fn(edit Shares)) -> Bool {
  // A reserve that can't be looked at has nothing to give.
  held = (io.stat(@path) catch _ { none })?.size else 0
  @shares.note_size(held)
  decide(edit @shares)
  if @shares.held == held { return false }

  file = io.open_to_write(@path, create: false)
  if file.size() > @shares.held { file.resize(@shares.held) }

  // A journaling file system may not reuse the blocks until the change is committed.
  file.sync()
  true
}

pub fn Reserve.forfeit_spare(edit self, service: Str) { @shares.forfeit_spare(service) }
