// Gets lines into the log: after the run's opening records, within --keep, and on the reserve if
// the caller allows that. It knows nothing of messages, or of which should be written.
part log_store/expiring

import system { FsError }
import ./archive { Archive, Expiry, UnfinishedExpiry }
import ./log_file { Appended, LogFile, lines_within }
import ./log_folder { LogFolder }
import ./notices { Notices }
import ./opening { Opening }
import ./records
import ./reserve { Reserve }
import ./retention { Keep }
import ./shares { Purpose, block_bytes }

// How many times a write or a start begins again because the log was moved, emptied or removed.
// There's a limit since a name can stay missing, as when it's a link that leads nowhere.
const max_fresh_starts = 3

pub type LogStore {
  folder: LogFolder,
  log: LogFile,
  archive: Archive?,  // none if the log may grow without limit
  opening: Opening = :undecided,
  pub reserve: Reserve,
  pub readonly notices: Notices,
  pub readonly max_free: Int = system.no_limit,  // the most free space that there may be
}

// It would read back each line that it wrote, until the disk was full.
pub type InputIsLog {}

pub fn LogStore.open(
  path: Path,
  reserve_size: Size,
  keep: Keep?,
  protected: Set<Text>,
) -> LogStore {
  folder = LogFolder.new(path)
  var store = LogStore {
    log: LogFile.new(folder.log_path()),
    archive: keep.map(size => Archive.new(size, protected)),
    reserve: Reserve.new(folder.reserve_path(), reserve_size),
    folder,
    notices: Notices.open(),
  }

  if store.log.is_standard_input() or store.folder.is_input_sealed() { fail InputIsLog {} }
  var fresh_starts = 0
  loop {
    store.take_folder() catch e {
      // A lock is also busy if its folder is moved just then.
      fresh_starts += 1
      if e.reason is :changed | :missing | :busy and fresh_starts <= max_fresh_starts { continue }
      if e.reason is not :full { fail e }
    }

    return store
  }
}

// Locks the folder, and the first time works out what earlier runs left: an expiry to finish, or a
// gap to mark.
fn LogStore.take_folder(edit self) {
  traces = @folder.hold()
  if @opening is not :undecided { return }

  ending = @log.ending()
  unfinished = UnfinishedExpiry.at_start(@folder, traces, ending)
  if edit @archive is some(sealed) { sealed.take_over(unfinished) }
  @opening = Opening.new(Clock.now(), has_gap: opening.is_gap_due(traces, ending))
  @reserve.discard_if_hollow() catch e { @notices.warn_once(:short_reserve, e) }
}

// Does all that has to come before a message or a summary: it takes the folder, writes the opening
// records, and expires the files that are due.
pub fn LogStore.prepare(edit self, spending: Purpose? = none) {
  claim before Reserve.give_up(_, _, purpose) { spending == purpose or purpose is :expiry }

  @take_folder() catch e { fail e.reason }
  if @opening is not :written {
    // A file that an earlier run left behind may be what's filling the disk.
    @finish_earlier_expiry()
    @reserve.refill_held_back() catch _ {}
    @write_opening(spending) catch reason {
      // If the reserve has no more for them, they may still go along with an expiry's record.
      if reason is not :full or spending is none { fail reason }
    }
  }

  @expire()
  if @opening is not :written { fail FsError.full }
}

fn LogStore.write_opening(edit self, spending: Purpose?) {
  appended = @append(@opening.owed_text(), spending)
  @opening.mark_written(appended.lines)
  if appended.failure is some(reason) { fail reason }
}

// Writes a record behind any opening records that are still owed, so that no kill can spend the
// reserve on those alone. Returns whether all of it is in the log, and any failure.
fn LogStore.append_with_opening(edit self, record: Str, purpose: Purpose) -> (Bool, FsError?) {
  lines = concat([@opening.owed_text(), record])
  appended = @append_to_file(lines, purpose)
  @opening.mark_written(appended.lines)
  (appended.bytes == lines.size, appended.failure)
}

// Adds whole lines to the log, sealing and expiring files on the way. `spending` says how much of
// the reserve they may have, if any. `prepare` has to come first.
pub fn LogStore.append(edit self, lines: [u8], spending: Purpose?) -> Appended {
  claim before Reserve.give_up(_, _, purpose) { spending == purpose or purpose is :expiry }

  max_bytes = @archive.map(sealed => retention.max_file_bytes(sealed.keep)) else lines.size
  var done = Appended {}
  while done.bytes < lines.size and done.failure is none {
    @expire_between_lines(spending) catch reason { return Appended { ..done, failure: reason } }

    // With a file's worth at a time, a sealing that fails is soon tried again.
    part = lines_within(lines[done.bytes..], max_bytes)
    if part.is_empty() { panic("input is split so that every line fits in a file") }

    done.add(@append_to_file(part, spending))
  }

  done
}

// It stops early, with no failure, if it has filled messages.log or sealed it.
fn LogStore.append_to_file(edit self, lines: [u8], spending: Purpose?) -> Appended {
  claim before Reserve.give_up(_, _, purpose) { spending == purpose }

  var done = Appended {}, fresh_starts = 0
  loop {
    appended = {
      _ = @folder.hold()
      @folder.sync()
      @write_or_seal(lines[done.bytes..])
    } catch e {
      Appended { failure: e.reason }
    }

    done.add(appended)

    // This is an operator's doing and not the disk's, so it's no reason to hold messages back.
    if done.failure is some(:changed | :missing) and fresh_starts < max_fresh_starts {
      fresh_starts += 1
      continue
    }

    // Another program may take the space first, so this can go round several times.
    if done.failure == :full and @give_up(lines.size - done.bytes, spending) { continue }

    return done
  }
}

// Writes the lines that messages.log has room for, or seals it if that's none.
fn LogStore.write_or_seal(edit self, lines: [u8]) -> Appended {
  edit sealed = @archive else return @log.append(lines)
  room = max(retention.max_file_bytes(sealed.keep) - @log.settle(), 0)
  fitting = lines_within(lines, room)
  if not fitting.is_empty() { return @log.append(fitting) }

  sealed.seal(@folder) catch e {
    if e.reason is :full | :missing { fail e }
    @notices.warn_once(:over_keep, e)
    return @log.append(lines)
  }

  Appended {}
}

// Fails only for lack of space. Any other trouble with the reserve mustn't hold up the log.
pub fn LogStore.rebuild_reserve(edit self, at_most: Size = system.no_limit) {
  @reserve.rebuild(at_most) catch e {
    if e.reason is :full { fail e.reason }
    @notices.warn_once(:short_reserve, e)
  }
}

// Returns whether any of the reserve was freed.
fn LogStore.give_up(edit self, wanted: Size, spending: Purpose?) -> Bool {
  spending is some(purpose) and (@reserve.give_up(wanted, purpose) catch _ { false })
}

// Notes what has been learned of the disk, such as that a line didn't fit.
pub fn LogStore.limit_free_space(edit self, bytes: Int) { @max_free = min(@max_free, bytes) }

pub fn LogStore.forget_free_space(edit self) { @max_free = system.no_limit }

// Takes back any lines that didn't count, and lets expiries that were put off be tried again.
pub fn LogStore.try_again(edit self) {
  // An outage can go on for long without an append.
  @log.roll_back() catch _ {}
  if edit @archive is some(sealed) { sealed.try_again() }
}

pub fn LogStore.mark_stopped(self) { @folder.mark_stopped() }
