// The folder that a writer keeps to itself, and the empty files that it leaves there as markers:
// - `used` shows that a run has begun.
// - `stopped` is left by a clean stop, and removed by a start. It's that way round because a
//   removal works on a full disk, so even a run that never writes a byte is noticed.
// - `expiring` shows that the newest expiry record's file is still to be removed.
import io
import system { Stat }
import ./retention { sealed_name, sealed_number }

// What earlier runs had left in the folder, before this one changed anything.
pub data Traces {
  was_used: Bool,  // there's `used`, `stopped`, a file of the log or a reserve
  has_stopped: Bool,
  has_expiring: Bool,
}

pub type LogFolder {
  path: Path,
  lock: (io.Lock, Stat)? = none,
  is_synced: Bool = false,
  traces: Traces? = none,  // none until it has first been locked
}

pub fn LogFolder.new(path: Path) -> LogFolder { LogFolder { path } }

pub fn LogFolder.log_path(self) -> Path { "{@path}/messages.log" }
pub fn LogFolder.reserve_path(self) -> Path { "{@path}/reserve" }
fn LogFolder.stopped_path(self) -> Path { "{@path}/stopped" }
fn LogFolder.used_path(self) -> Path { "{@path}/used" }
fn LogFolder.expiring_path(self) -> Path { "{@path}/expiring" }
pub fn LogFolder.sealed_path(self, number: Int) -> Path { "{@path}/{sealed_name(number)}" }

// Returns the numbers whose names are taken, in order.
pub fn LogFolder.sealed_numbers(self) -> List<Int> {
  names = io.list_names(@path) catch io.Error { reason: :missing, .. } { return [] }
  names.filter_map(name => sealed_number(name)).sorted()
}

// Returns none if it's gone, or if something other than a file has its name.
pub fn LogFolder.stat_sealed(self, number: Int) -> Stat? {
  found = try io.stat_no_follow(@sealed_path(number))
  if found.kind is :file { found } else { none }
}

pub fn LogFolder.may_have_sealed(self, number: Int) -> Bool {
  (@stat_sealed(number) is not none) catch _ { true }
}

pub fn LogFolder.is_input_sealed(self) -> Bool {
  :ok(input) = Stdin.stat_file() else return false

  // A file that can't be looked at mustn't keep the writer from starting.
  numbers = @sealed_numbers() catch _ { return false }
  numbers.any(number => {
    (@stat_sealed(number) catch _ { none }) is some(found) and found.is_same_file(input)
  })
}

// Makes sure that the folder exists, is locked by this process and has no `stopped`, even if
// someone has replaced it since the last call. Fails with `busy` if another writer has it. Returns
// what the first call found, since it wipes some of that out.
pub fn LogFolder.hold(edit self) -> Traces {
  if @traces is some(traces) and @is_still_locked() {
    // A restored backup can bring it back. That's no reason to hold up the log.
    @remove_restored_stopped() catch _ {}
    return traces
  }

  (@lock, @is_synced) = (none, false)

  // If only its sync failed, `sync` makes up for that.
  io.make_folders(@path) catch _ { io.make_folders(@path, durable: false) }
  lock = io.lock("{@path}/", 0s)
  traces = @traces else @find_traces()
  @traces = traces

  io.remove(@stopped_path(), durable: false)
  @mark_used()
  @lock = (lock, io.stat(@path) else fail io.error(@path, :missing))
  traces
}

fn LogFolder.is_still_locked(self) -> Bool {
  @lock is some((_, locked)) and io.stat(@path) is some(found) and found.is_same_file(locked)
}

fn LogFolder.remove_restored_stopped(self) {
  if io.exists(@stopped_path()) { io.remove(@stopped_path()) }
}

// Makes what `hold` did durable. It's a step of its own so that a disk that's too full to sync
// doesn't keep the writer from starting.
pub fn LogFolder.sync(edit self) {
  if @is_synced { return }
  io.sync_parent(@path)
  io.sync_parent(@stopped_path())
  @is_synced = true
}

fn LogFolder.find_traces(self) -> Traces {
  has_expiring = io.exists(@expiring_path())
  has_stopped = io.exists(@stopped_path())
  was_used = has_stopped
    or io.exists(@used_path())
    or io.exists(@log_path())
    or io.exists(@reserve_path())
    or not @sealed_numbers().is_empty()
  Traces { was_used, has_stopped, has_expiring }
}

// Leaves a sign of this run that takes no space, so that it outlasts an operator who removes the
// log and the reserve to make room. If the disk refuses, those two are still a sign.
fn LogFolder.mark_used(self) {
  _ = io.open_to_write(@used_path(), durable: false) catch _ {}
}

pub fn LogFolder.mark_stopped(self) { _ = io.open_to_write(@stopped_path()) }
pub fn LogFolder.mark_expiring(self) { _ = io.open_to_write(@expiring_path()) }
pub fn LogFolder.clear_expiring(self) { io.remove(@expiring_path()) }
