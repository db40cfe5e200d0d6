// Decides what to write and when, as the disk fails and recovers.
import io
import system { FsError }
import ./archive { Archive, Expiry }
import ./fairness { have_left, saved_fairly }
import ./ledger { Ledger }
import ./log_file { Appended, LogFile, lines_within }
import ./log_folder { LogFolder }
import ./messages { Key, Message, Severity }
import ./notices { Notices }
import ./opening { Opening }
import ./records
import ./reserve { Reserve }
import ./retention { Keep }
import ./shares { Purpose, block_bytes }

// Messages are gathered for this long, or up to this size, so that they share one sync.
const gather_time = 10ms
const batch_bytes = 1 << 20

// How often it looks for space during an outage.
pub const retry_interval = 250ms

// How many times a write or a start begins again because the log was moved, emptied or removed.
// There's a limit since a name can stay missing, as when it's a link that leads nowhere.
const max_fresh_starts = 3

type State =
  | flowing      // Everything is written, in order.
  | errors_only  // Writes have failed. Errors go ahead, and the rest wait for the next retry.
  | stuck        // Giving up space wouldn't help, or can't be done, so errors wait too.

// What has been learned from writing errors, since the outage began or the last retry.
type Round {
  seen: Int = 0,                    // the errors up to this number are written or refused
  max_free: Int = system.no_limit,  // the most free space that there may be, going by failed writes
  follows_fault: Bool = false,      // the last round was stuck
}

type Source = free_space | reserve

pub table Outcome | exit_code: u8 {
  complete        | 0
  dropped_some    | 1
  unrecorded      | 3  // The log doesn't have the whole account of the run.
}

pub type Writer {
  folder: LogFolder,
  log: LogFile,
  archive: Archive?,  // none if the log may grow without limit
  reserve: Reserve,
  ledger: Ledger,
  notices: Notices,
  opening: Opening = :undecided,
  state: State = :flowing,
  gathered: Int = 0,  // the cost of the messages that have come since the last flush
  round: Round = Round {},
  flush_at: MonotonicTime? = none,
  retry_at: MonotonicTime,
}
  claim every pub method {
    if (old self).has_no_backlog() { @has_no_backlog() }
  }

// Outside an outage, nothing waits but what has come since the last flush.
spec fn Writer.has_no_backlog(self) -> Bool {
  if @state is :flowing { @ledger.buffer.used() <= @gathered }
}

// It would read back each line that it wrote, until the disk was full.
pub type InputIsLog {}

// Fails if the folder can't be used. A full disk isn't a failure, even now.
pub fn Writer.open(
  path: Path,
  capacity: Size,
  reserve_size: Size,
  keep: Keep?,
  take protected: Set<Text>,
) -> Writer {
  claim if succeeds { result.has_no_backlog() }
  claim if succeeds { identical(result.ledger.buffer.protected(), old protected) }

  folder = LogFolder.new(path)
  var output = Writer {
    log: LogFile.new(folder.log_path()),
    archive: keep.map(size => Archive.new(size, protected)),
    reserve: Reserve.new(folder.reserve_path(), reserve_size),
    folder,
    ledger: Ledger.new(capacity, protected),
    notices: Notices.open(),
    retry_at: Clock.monotonic(),
  }

  if output.log.is_standard_input() or output.folder.is_input_sealed() { fail InputIsLog {} }
  var fresh_starts = 0
  loop {
    output.take_folder() catch e {
      // A lock is also busy if its folder is moved just then.
      fresh_starts += 1
      if e.reason is :changed | :missing | :busy and fresh_starts <= max_fresh_starts { continue }
      if e.reason is not :full { fail e }
    }

    return output
  }
}

// Locks the folder, and the first time works out which records the run begins with.
fn Writer.take_folder(edit self) {
  @folder.hold()
  if @opening is not :undecided { return }

  // Nothing is written between an expiry's record and the removal, so a kill there leaves it last.
  // That's noted even without --keep, since this run's lines will hide it.
  ending = @log.ending()
  if ending.last_line.newest_expired is some(file) and @folder.may_have_sealed(file.number) {
    @folder.mark_expiring()
  }

  // The marker of a clean stop may have come from a backup, so the log has a say too.
  has_gap = ending.is_torn or ending.last_line.ends_mid_run or @folder.last_run is :unfinished
  @opening = Opening.new(Clock.now(), has_gap)
  @reserve.discard_if_hollow() catch e { @notices.warn_once(:short_reserve, e) }
}

pub fn Writer.receive(edit self, take message: Message) {
  // Nothing is dropped while the buffer has room, or outside an outage.
  claim if (old @ledger).buffer.has_room_for(old message) { @ledger.dropped == old @ledger.dropped }
  claim if @state is :flowing
      and (old self).has_no_backlog()
      and (old message).cost() <= @ledger.buffer.capacity {
    @ledger.dropped == old @ledger.dropped
  }

  // This comes before the buffer can overflow, so a burst sheds nothing that the disk would take.
  if @gathered + message.cost() > min(@ledger.buffer.capacity, batch_bytes) { @flush() }

  @gathered += message.cost()
  if @flush_at is none { @flush_at = Clock.monotonic() + gather_time }

  // This saves the prover a long search.
  prove if @state is :flowing and (old self).has_no_backlog() {
    @ledger.buffer.used() + message.cost() <= @gathered
  }

  @ledger.receive(message)
}

// When to call `work_if_due` next.
pub fn Writer.next_due(self) -> MonotonicTime { min(@flush_at else @retry_at, @retry_at) }

pub fn Writer.work_if_due(edit self) {
  claim @ledger.dropped == old @ledger.dropped

  now = Clock.monotonic()
  if now >= @retry_at { @retry() } else if @flush_at is some(due) and now >= due { @flush() }
}

// Whether the last attempt left nothing to write.
pub fn Writer.is_caught_up(self) -> Bool { @state is :flowing and @gathered == 0 }

// Writes what was gathered, as far as the state allows.
fn Writer.flush(edit self) {
  // While a run goes on, only the writer's records get the reserve without a grant.
  claim before Reserve.give_up(_, _, purpose) { purpose is :records | :expiry }

  (@gathered, @flush_at) = (0, none)
  if @state is :flowing {
    @catch_up() catch reason {
      @notices.post("holding messages back: {reason}")
      (@state, @round) = (:errors_only, Round {})
    }
  }

  if @state is :errors_only {
    @write_urgent() catch _ { @state = :stuck }
  }
}

// Tries to write everything, whatever happened last time.
pub fn Writer.retry(edit self) {
  claim @ledger.dropped == old @ledger.dropped
  claim before Reserve.give_up(_, _, purpose) { purpose is :records | :expiry }

  // An outage can go on for long without an append.
  @log.roll_back() catch _ {}
  if edit @archive is some(sealed) { sealed.try_again() }
  @round = Round { follows_fault: @state is :stuck }
  if @state is :stuck { @state = :errors_only }
  was_in_outage = @state is :errors_only
  @flush()
  if was_in_outage and @state is :errors_only { @try_to_recover() }
  @retry_at = Clock.monotonic() + retry_interval
}

fn Writer.try_to_recover(edit self) {
  @catch_up() catch _ { return }
  @notices.post("caught up, with {@ledger.dropped} dropped so far")
  @state = :flowing
}

fn Writer.catch_up(edit self) {
  // No outage ends with a message still waiting or a loss not reported.
  claim if succeeds {
    @ledger.buffer.used() == 0 and @ledger.reported == @ledger.dropped
  }

  claim @ledger.buffer.used() <= (old @ledger).buffer.used()

  @prepare()
  if not @ledger.losses.counts.is_empty() {
    // An error leaves over less than a block of what it took from the reserve. So if a block can be
    // taken back, space has really returned, and the summaries aren't eating the reserve.
    @rebuild_reserve(at_most: block_bytes)
    @write_summaries()
  }

  // The reserve comes before the backlog, which could take all the space that has returned.
  @rebuild_reserve()
  @write_backlog()
}

// Fails only for lack of space. Any other trouble with the reserve mustn't hold up the log.
fn Writer.rebuild_reserve(edit self, at_most: Size = system.no_limit) {
  @reserve.rebuild(at_most) catch e {
    if e.reason is :full { fail e.reason }
    @notices.warn_once(:short_reserve, e)
  }
}

fn Writer.write_urgent(edit self) {
  @prepare(spending: :records)
  @write_errors()
}

// Writes each error that fits in the free space, or else in its service's share of the reserve.
fn Writer.write_errors(edit self) {
  claim @ledger.buffer.used() <= (old @ledger).buffer.used()

  if not @ledger.buffer.has_errors_to_pick(@round.seen) { return }

  // After a fault, a write is tried first. Each retry would otherwise count against the shares.
  if @round.max_free > 0 and not @round.follows_fault and not @may_have_free_space() {
    @round.max_free = 0
  }

  loop {
    next = @make_room_for_errors() catch e { fail e.reason }
    (batch, source) = next else return
    if source is :reserve { @round.max_free = 0 }

    var lines = List<u8>()
    for key in batch { lines.extend(@ledger.buffer.get(key).line) }
    appended = @write_batch(batch, lines, none)
    reason = appended.failure else continue
    if reason is not :full { fail reason }

    misfit = @ledger.buffer.get(batch.get(appended.lines) else continue)
    @round.seen = misfit.number - 1
    @round.max_free = min(@round.max_free, misfit.line.size - 1)
    if source is :reserve { @reserve.forfeit_spare(misfit.tags.service) }
  }
}

// Errors leave over less than a block of what they take from the reserve. That mustn't pass for
// free space, or a service that has had its share would live on what's given up for others.
fn Writer.may_have_free_space(edit self) -> Bool {
  if @reserve.shares.is_drawn_on() {
    @rebuild_reserve(at_most: block_bytes) catch _ { return false }
  }

  true
}

// Returns the next errors to write, and where their space comes from. The first decides that for
// all of them, so that none takes what was given up for another.
fn Writer.make_room_for_errors(edit self) -> (List<Key>, Source)? {
  var batch = List<Key>(), chosen: Source? = none
  _ = @reserve.give_up_by((edit books) => {
    batch = @ledger.buffer.pick_errors(edit @round.seen, batch_bytes, error => {
      size = error.line.size
      source: Source = chosen else (if size <= @round.max_free { :free_space } else { :reserve })
      if source is :reserve and not books.grant(error.tags.service, size) { return false }
      chosen = source
      true
    })
  })

  (batch, try chosen)
}

// Ends the run. What can't be written now, most important first, is counted as dropped. If
// input was lost, nobody knows how much, so the next run marks a gap.
pub fn Writer.close(edit self, has_lost_input: Bool) -> Outcome {
  // A run only counts as cleanly stopped once its closing records are in the log.
  claim before LogFolder.mark_stopped(_) { Writer.write_closing returned _ and not has_lost_input }

  // Nothing is given up before the last writes have been tried.
  claim before Ledger.drop_waiting(_) { Writer.write_leftovers called }

  // The exit code tells the truth.
  claim @ledger.buffer.size() == 0 and @ledger.received == old @ledger.received
  claim if result is :complete { @ledger.written == @ledger.received }
  claim if result is :dropped_some { 0 < @ledger.dropped and @ledger.reported == @ledger.dropped }

  @retry()
  @write_leftovers() catch _ {}
  @ledger.drop_waiting()
  @write_closing() catch reason {
    io.print_error("logkeep: the log couldn't take these records: {reason}")
    now = Clock.now()
    for line in records.summaries(now, @ledger.losses) { io.print_error(line.trim()) }
    io.print_error(records.stop(now, @ledger).trim())
    return :unrecorded
  }

  if not has_lost_input {
    @folder.mark_stopped() catch e { io.print_error("logkeep: the next run will mark a gap: {e}") }
  }

  if @ledger.dropped > 0 { :dropped_some } else { :complete }
}

// What this doesn't write is dropped, so it goes by importance and noise, and not by age.
fn Writer.write_leftovers(edit self) {
  claim saved_fairly(
    (old @ledger).buffer.messages(),
    @ledger.buffer.messages(),
    (old @ledger).buffer.protected(),
  )

  @prepare(spending: :records)
  order = @ledger.buffer.saving_order()
  spec held = @ledger.buffer.messages()
  var done = 0
  while done < order.size {
    // What has left the buffer is always the start of the order.
    invariant have_left(order[..done], held, @ledger.buffer.messages())

    // A batch has one severity, since errors may spend more of the reserve.
    severity = order[done].0
    var lines = List<u8>(), end = done
    while end < order.size and order[end].0 == severity and lines.size < batch_bytes {
      lines.extend(@ledger.buffer.get(order[end]).line)
      end += 1
    }

    purpose: Purpose = if severity == Int(Severity.error) { :errors } else { :leftovers }
    appended = @write_batch(order[done..end], lines, purpose)

    // What has been written is still the start of the order.
    prove order[..done + appended.lines] == order[..done] + order[done..end][..appended.lines]
    done += appended.lines
    prove have_left(order[..done], held, @ledger.buffer.messages())
    if appended.failure is not none { break }
  }

  proof fairness.any_start_is_fair(
    order,
    done,
    held,
    @ledger.buffer.messages(),
    (old @ledger).buffer.protected(),
  )
}

fn Writer.write_closing(edit self) {
  proved require @ledger.buffer.size() == 0
  claim if succeeds { Writer.write_stop returned _ }
  claim if succeeds { @ledger.reported == @ledger.dropped }

  @prepare(spending: :records)
  @write_summaries(spending: :records)
  @write_stop()
}

fn Writer.write_stop(edit self) {
  // In the log, the stop record comes after every message and every summary.
  proved require @ledger.buffer.size() == 0 and @ledger.reported == @ledger.dropped
  claim if succeeds {
    last Writer.append returned appended and appended.failure is none
  }

  if @append(records.stop(Clock.now(), @ledger), :records).failure is some(reason) { fail reason }
}

// Does all that has to come before a message or a summary: it takes the folder, writes the opening
// records, and expires the files that are due.
fn Writer.prepare(edit self, spending: Purpose? = none) {
  claim before Reserve.give_up(_, _, purpose) { spending == purpose or purpose is :expiry }

  @take_folder() catch e { fail e.reason }
  if @opening is not :written {
    // A file that an earlier run left behind may be what's filling the disk.
    @finish_earlier_expiry()
    @reserve.refill_held_back() catch _ {}
    @write_opening(spending) catch reason {
      // If the reserve has no more for them, they may still go along with an expiry's record.
      if reason is not :full or spending is none { fail reason }
    }
  }

  @expire()
  if @opening is not :written { fail FsError.full }
}

fn Writer.write_opening(edit self, spending: Purpose?) {
  appended = @append(@opening.owed_text(), spending)
  @opening.mark_written(appended.lines)
  if appended.failure is some(reason) { fail reason }
}

// Writes a record behind any opening records that are still owed, so that no kill can spend the
// reserve on those alone. Returns whether all of it is in the log, and any failure.
fn Writer.append_with_opening(edit self, record: Str, purpose: Purpose) -> (Bool, FsError?) {
  lines = concat([@opening.owed_text(), record])
  appended = @append_to_file(lines, purpose)
  @opening.mark_written(appended.lines)
  (appended.bytes == lines.size, appended.failure)
}

// If this fails, `expire` tries it again.
fn Writer.finish_earlier_expiry(edit self) {
  edit sealed = @archive else return
  sealed.resume(edit @folder) catch e {
    if e.reason is not :full { @notices.warn_once(:over_keep, e) }
  }
}

// Records and removes files until the sealed ones are within their limit.
fn Writer.expire(edit self) {
  // A file is only marked for removal once all of its record counts as written.
  claim before Archive.mark_recorded(_, marked) {
    last records.expired(_, marked.file) returned record
      and last Writer.append_to_file(_, lines, _) returned appended
      and lines.ends_with(record)
      and appended.bytes == lines.size
  }

  // Once these expiries have dipped into what's held back, emptied files have to wait, or their
  // records would use it up. A reserve that was already short of it, as when it's yet to be built,
  // doesn't count as a dip.
  held_back_at_first = min(@reserve.shares.held, @reserve.shares.held_back())
  while @next_expiry(is_last_space: @reserve.shares.held < held_back_at_first) is some(expiry) {
    (is_recorded, failure) =
      @append_with_opening(records.expired(Clock.now(), expiry.file), :expiry)

    // If a file was sealed instead, that can change what's spared, so the choice is made again.
    if is_recorded and edit @archive is some(sealed) { sealed.mark_recorded(expiry) }
    if failure is some(reason) { fail reason }
  }

  // This has the first use of the space that they freed.
  @reserve.refill_held_back() catch _ {}
}

fn Writer.next_expiry(edit self, is_last_space: Bool) -> Expiry? {
  loop {
    edit sealed = @archive else return none
    if sealed.upkeep is not :due { return none }

    return sealed.next_expiry(edit @folder, edit @log, is_last_space) catch e {
      if e.reason is not :full {
        sealed.put_off()
        @notices.warn_once(:over_keep, e)
        return none
      }

      // Some disks need space to remove a file.
      if @give_up(block_bytes, :expiry) { continue }
      fail e.reason
    }
  }
}

// An expiry may free nothing, as when another program has the file open. The lines after it mustn't
// then live on what was given up for its record, or they could run through the whole reserve.
fn Writer.expire_between_lines(edit self, spending: Purpose?) {
  // A start's expiries come after its gap and start records.
  if @opening is not :written { return }

  held = @reserve.shares.held
  @expire()
  taken = held - @reserve.shares.held
  if taken <= 0 or spending == :records { return }

  @rebuild_reserve(at_most: taken) catch reason {
    @round.max_free = 0
    if not @give_up(block_bytes, spending) { fail reason }
  }
}

fn Writer.write_backlog(edit self) {
  claim if succeeds { @ledger.buffer.size() == 0 }
  claim @ledger.buffer.used() <= (old @ledger).buffer.used()

  loop {
    invariant @ledger.buffer.used() <= (old @ledger).buffer.used()

    var lines = List<u8>(), batch = List<Key>()
    for message in @ledger.buffer.oldest(Severity.all, batch_bytes) {
      lines.extend(message.line)
      batch.push(message.key())
    }

    if batch.is_empty() { return }
    if @write_batch(batch, lines, none).failure is some(reason) { fail reason }
  }
}

// `lines` has a line for each message.
fn Writer.write_batch(edit self, batch: [Key], lines: [u8], spending: Purpose?) -> Appended {
  claim result.lines <= batch.size and @ledger.buffer.used() <= (old @ledger).buffer.used()
  claim have_left(batch[..result.lines], (old @ledger).buffer.messages(), @ledger.buffer.messages())

  appended = @append(lines, spending)
  for at, key in batch[..appended.lines] {
    invariant @ledger.buffer.used() <= (old @ledger).buffer.used()
    invariant have_left(batch[..at], (old @ledger).buffer.messages(), @ledger.buffer.messages())

    @ledger.mark_written(key)
  }

  appended
}

// There are few enough for one batch.
fn Writer.write_summaries(edit self, spending: Purpose? = none) {
  claim if succeeds { @ledger.reported == @ledger.dropped }

  while not @ledger.losses.counts.is_empty() {
    appended = @append(records.summaries(Clock.now(), @ledger.losses).join(""), spending)
    for account in @ledger.losses.accounts()[..appended.lines] { @ledger.mark_reported(account) }
    if appended.failure is some(reason) { fail reason }
  }
}

// Adds whole lines to the log, sealing and expiring files on the way.
fn Writer.append(edit self, lines: [u8], spending: Purpose?) -> Appended {
  claim before Reserve.give_up(_, _, purpose) { spending == purpose or purpose is :expiry }

  max_bytes = @archive.map(sealed => retention.max_file_bytes(sealed.keep)) else lines.size
  var done = Appended {}
  while done.bytes < lines.size and done.failure is none {
    @expire_between_lines(spending) catch reason { return Appended { ..done, failure: reason } }

    // With a file's worth at a time, a sealing that fails is soon tried again.
    part = lines_within(lines[done.bytes..], max_bytes)
    if part.is_empty() { panic("input is split so that every line fits in a file") }

    done.add(@append_to_file(part, spending))
  }

  done
}

// It stops early, with no failure, if it has filled messages.log or sealed it.
fn Writer.append_to_file(edit self, lines: [u8], spending: Purpose?) -> Appended {
  claim before Reserve.give_up(_, _, purpose) { spending == purpose }

  var done = Appended {}, fresh_starts = 0
  loop {
    appended = {
      @folder.hold()
      @folder.sync()
      @write_or_seal(lines[done.bytes..])
    } catch e {
      Appended { failure: e.reason }
    }

    done.add(appended)

    // This is an operator's doing and not the disk's, so it's no reason to hold messages back.
    if done.failure is some(:changed | :missing) and fresh_starts < max_fresh_starts {
      fresh_starts += 1
      continue
    }

    // Another program may take the space first, so this can go round several times.
    if done.failure == :full and @give_up(lines.size - done.bytes, spending) { continue }

    return done
  }
}

// Returns whether any of the reserve was freed.
fn Writer.give_up(edit self, wanted: Size, spending: Purpose?) -> Bool {
  spending is some(purpose) and (@reserve.give_up(wanted, purpose) catch _ { false })
}

// Writes the lines that messages.log has room for, or seals it if that's none.
fn Writer.write_or_seal(edit self, lines: [u8]) -> Appended {
  edit sealed = @archive else return @log.append(lines)
  room = max(retention.max_file_bytes(sealed.keep) - @log.settle(), 0)
  fitting = lines_within(lines, room)
  if not fitting.is_empty() { return @log.append(fitting) }

  sealed.seal(@folder) catch e {
    if e.reason is :full | :missing { fail e }
    @notices.warn_once(:over_keep, e)
    return @log.append(lines)
  }

  Appended {}
}
