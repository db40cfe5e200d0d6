// Decides what to write and when, as the disk fails and recovers.
import io
import ./fairness { have_left, saved_fairly }
import ./ledger { Ledger }
import ./log_file { Appended }
import ./log_store { LogStore }
import ./messages { Key, Message, Severity }
import ./records
import ./log_folder { LogFolder }
import ./reserve { Reserve }
import ./retention { Keep }
import ./shares { Purpose, block_bytes }

// Messages are gathered for this long, or up to this size, so that they share one sync.
const gather_time = 10ms
const batch_bytes = 1 << 20

// How often it looks for space during an outage.
pub const retry_interval = 250ms

type State =
  | flowing      // Everything is written, in order.
  | errors_only  // Writes have failed. Errors go ahead, and the rest wait for the next retry.
  | stuck        // Giving up space wouldn't help, or can't be done, so errors wait too.

// What has been learned from writing errors, since the outage began or the last retry.
type Round {
  seen: Int = 0,                // the errors up to this number are written or refused
  follows_fault: Bool = false,  // the last round was stuck
}

type Source = free_space | reserve

pub table Outcome | exit_code: u8 {
  complete        | 0
  dropped_some    | 1
  unrecorded      | 3  // The log doesn't have the whole account of the run.
}

pub type Writer {
  store: LogStore,
  ledger: Ledger,
  state: State = :flowing,
  gathered: Int = 0,  // the cost of the messages that have come since the last flush
  round: Round = Round {},
  flush_at: MonotonicTime? = none,
  retry_at: MonotonicTime,
}
  claim every pub method {
    if (old self).has_no_backlog() { @has_no_backlog() }
  }

// Outside an outage, nothing waits but what has come since the last flush.
spec fn Writer.has_no_backlog(self) -> Bool {
  if @state is :flowing { @ledger.buffer.used() <= @gathered }
}

// Fails if the folder can't be used. A full disk isn't a failure, even now.
pub fn Writer.open(
  path: Path,
  capacity: Size,
  reserve_size: Size,
  keep: Keep?,
  take protected: Set<Text>,
) -> Writer {
  claim if succeeds { result.has_no_backlog() }
  claim if succeeds { identical(result.ledger.buffer.protected(), old protected) }

  retry_at = Clock.monotonic()
  store = LogStore.open(path, reserve_size, keep, protected)
  Writer { store, ledger: Ledger.new(capacity, protected), retry_at }
}

pub fn Writer.receive(edit self, take message: Message) {
  // Nothing is dropped while the buffer has room, or outside an outage.
  claim if (old @ledger).buffer.has_room_for(old message) { @ledger.dropped == old @ledger.dropped }
  claim if @state is :flowing
      and (old self).has_no_backlog()
      and (old message).cost() <= @ledger.buffer.capacity {
    @ledger.dropped == old @ledger.dropped
  }

  // This comes before the buffer can overflow, so a burst sheds nothing that the disk would take.
  if @gathered + message.cost() > min(@ledger.buffer.capacity, batch_bytes) { @flush() }

  @gathered += message.cost()
  if @flush_at is none { @flush_at = Clock.monotonic() + gather_time }

  // This saves the prover a long search.
  prove if @state is :flowing and (old self).has_no_backlog() {
    @ledger.buffer.used() + message.cost() <= @gathered
  }

  @ledger.receive(message)
}

// When to call `work_if_due` next.
pub fn Writer.next_due(self) -> MonotonicTime { min(@flush_at else @retry_at, @retry_at) }

pub fn Writer.work_if_due(edit self) {
  claim @ledger.dropped == old @ledger.dropped

  now = Clock.monotonic()
  if now >= @retry_at { @retry() } else if @flush_at is some(due) and now >= due { @flush() }
}

// Whether the last attempt left nothing to write.
pub fn Writer.is_caught_up(self) -> Bool { @state is :flowing and @gathered == 0 }

// Writes what was gathered, as far as the state allows.
fn Writer.flush(edit self) {
  // While a run goes on, only the writer's records get the reserve without a grant.
  claim before Reserve.give_up(_, _, purpose) { purpose is :records | :expiry }

  (@gathered, @flush_at) = (0, none)
  if @state is :flowing {
    @catch_up() catch reason {
      @store.notices.post("holding messages back: {reason}")
      @state = :errors_only
      @begin_round(follows_fault: false)
    }
  }

  if @state is :errors_only {
    @write_urgent() catch _ { @state = :stuck }
  }
}

// Tries to write everything, whatever happened last time.
pub fn Writer.retry(edit self) {
  claim @ledger.dropped == old @ledger.dropped
  claim before Reserve.give_up(_, _, purpose) { purpose is :records | :expiry }

  @store.try_again()
  @begin_round(follows_fault: @state is :stuck)
  if @state is :stuck { @state = :errors_only }
  was_in_outage = @state is :errors_only
  @flush()
  if was_in_outage and @state is :errors_only { @try_to_recover() }
  @retry_at = Clock.monotonic() + retry_interval
}

fn Writer.try_to_recover(edit self) {
  @catch_up() catch _ { return }
  @store.notices.post("caught up, with {@ledger.dropped} dropped so far")
  @state = :flowing
}

fn Writer.catch_up(edit self) {
  // No outage ends with a message still waiting or a loss not reported.
  claim if succeeds {
    @ledger.buffer.used() == 0 and @ledger.reported == @ledger.dropped
  }

  claim @ledger.buffer.used() <= (old @ledger).buffer.used()

  @store.prepare()
  if not @ledger.losses.counts.is_empty() {
    // An error leaves over less than a block of what it took from the reserve. So if a block can be
    // taken back, space has really returned, and the summaries aren't eating the reserve.
    @store.rebuild_reserve(at_most: block_bytes)
    @write_summaries()
  }

  // The reserve comes before the backlog, which could take all the space that has returned.
  @store.rebuild_reserve()
  @write_backlog()
}

fn Writer.begin_round(edit self, follows_fault: Bool) {
  @round = Round { follows_fault }
  @store.forget_free_space()
}

fn Writer.write_urgent(edit self) {
  @store.prepare(spending: :records)
  @write_errors()
}

// Writes each error that fits in the free space, or else in its service's share of the reserve.
fn Writer.write_errors(edit self) {
  claim @ledger.buffer.used() <= (old @ledger).buffer.used()

  if not @ledger.buffer.has_errors_to_pick(@round.seen) { return }

  // After a fault, a write is tried first. Each retry would otherwise count against the shares.
  if @store.max_free > 0 and not @round.follows_fault and not @may_have_free_space() {
    @store.limit_free_space(0)
  }

  loop {
    next = @make_room_for_errors() catch e { fail e.reason }
    (batch, source) = next else return
    if source is :reserve { @store.limit_free_space(0) }

    var lines = List<u8>()
    for key in batch { lines.extend(@ledger.buffer.get(key).line) }
    appended = @write_batch(batch, lines, none)
    reason = appended.failure else continue
    if reason is not :full { fail reason }

    misfit = @ledger.buffer.get(batch.get(appended.lines) else continue)
    @round.seen = misfit.number - 1
    @store.limit_free_space(misfit.line.size - 1)
    if source is :reserve { @store.reserve.forfeit_spare(misfit.tags.service) }
  }
}

// Errors leave over less than a block of what they take from the reserve. That mustn't pass for
// free space, or a service that has had its share would live on what's given up for others.
fn Writer.may_have_free_space(edit self) -> Bool {
  if @store.reserve.shares.is_drawn_on() {
    @store.rebuild_reserve(at_most: block_bytes) catch _ { return false }
  }

  true
}

// Returns the next errors to write, and where their space comes from. The first decides that for
// all of them, so that none takes what was given up for another.
fn Writer.make_room_for_errors(edit self) -> (List<Key>, Source)? {
  var batch = List<Key>(), chosen: Source? = none
  _ = @store.reserve.give_up_by((edit books) => {
    batch = @ledger.buffer.pick_errors(edit @round.seen, batch_bytes, error => {
      size = error.line.size
      source: Source = chosen else (if size <= @store.max_free { :free_space } else { :reserve })
      if source is :reserve and not books.grant(error.tags.service, size) { return false }
      chosen = source
      true
    })
  })

  (batch, try chosen)
}

// Ends the run. What can't be written now, most important first, is counted as dropped. If
// input was lost, nobody knows how much, so the next run marks a gap.
pub fn Writer.close(edit self, has_lost_input: Bool) -> Outcome {
  // A run only counts as cleanly stopped once its closing records are in the log.
  claim before LogFolder.mark_stopped(_) { Writer.write_closing returned _ and not has_lost_input }

  // Nothing is given up before the last writes have been tried.
  claim before Ledger.drop_waiting(_) { Writer.write_leftovers called }

  // The exit code tells the truth.
  claim @ledger.buffer.size() == 0 and @ledger.received == old @ledger.received
  claim if result is :complete { @ledger.written == @ledger.received }
  claim if result is :dropped_some { 0 < @ledger.dropped and @ledger.reported == @ledger.dropped }

  @retry()
  @write_leftovers() catch _ {}
  @ledger.drop_waiting()
  @write_closing() catch reason {
    io.print_error("logkeep: the log couldn't take these records: {reason}")
    now = Clock.now()
    for line in records.summaries(now, @ledger.losses) { io.print_error(line.trim()) }
    io.print_error(records.stop(now, @ledger).trim())
    return :unrecorded
  }

  if not has_lost_input {
    @store.mark_stopped() catch e { io.print_error("logkeep: the next run will mark a gap: {e}") }
  }

  if @ledger.dropped > 0 { :dropped_some } else { :complete }
}

// What this doesn't write is dropped, so it goes by importance and noise, and not by age.
fn Writer.write_leftovers(edit self) {
  claim saved_fairly(
    (old @ledger).buffer.messages(),
    @ledger.buffer.messages(),
    (old @ledger).buffer.protected(),
  )

  @store.prepare(spending: :records)
  order = @ledger.buffer.saving_order()
  spec held = @ledger.buffer.messages()
  var done = 0
  while done < order.size {
    // What has left the buffer is always the start of the order.
    invariant have_left(order[..done], held, @ledger.buffer.messages())

    // A batch has one severity, since errors may spend more of the reserve.
    severity = order[done].0
    var lines = List<u8>(), end = done
    while end < order.size and order[end].0 == severity and lines.size < batch_bytes {
      lines.extend(@ledger.buffer.get(order[end]).line)
      end += 1
    }

    purpose: Purpose = if severity == Int(Severity.error) { :errors } else { :leftovers }
    appended = @write_batch(order[done..end], lines, purpose)

    // What has been written is still the start of the order.
    prove order[..done + appended.lines] == order[..done] + order[done..end][..appended.lines]
    done += appended.lines
    prove have_left(order[..done], held, @ledger.buffer.messages())
    if appended.failure is not none { break }
  }

  proof fairness.any_start_is_fair(
    order,
    done,
    held,
    @ledger.buffer.messages(),
    (old @ledger).buffer.protected(),
  )
}

fn Writer.write_closing(edit self) {
  proved require @ledger.buffer.size() == 0
  claim if succeeds { Writer.write_stop returned _ }
  claim if succeeds { @ledger.reported == @ledger.dropped }

  @store.prepare(spending: :records)
  @write_summaries(spending: :records)
  @write_stop()
}

fn Writer.write_stop(edit self) {
  // In the log, the stop record comes after every message and every summary.
  proved require @ledger.buffer.size() == 0 and @ledger.reported == @ledger.dropped
  claim if succeeds {
    last LogStore.append returned appended and appended.failure is none
  }

  if @store.append(records.stop(Clock.now(), @ledger), :records).failure is some(reason) {
    fail reason
  }
}

fn Writer.write_backlog(edit self) {
  claim if succeeds { @ledger.buffer.size() == 0 }
  claim @ledger.buffer.used() <= (old @ledger).buffer.used()

  loop {
    invariant @ledger.buffer.used() <= (old @ledger).buffer.used()

    var lines = List<u8>(), batch = List<Key>()
    for message in @ledger.buffer.oldest(Severity.all, batch_bytes) {
      lines.extend(message.line)
      batch.push(message.key())
    }

    if batch.is_empty() { return }
    if @write_batch(batch, lines, none).failure is some(reason) { fail reason }
  }
}

// `lines` has a line for each message.
fn Writer.write_batch(edit self, batch: [Key], lines: [u8], spending: Purpose?) -> Appended {
  claim result.lines <= batch.size and @ledger.buffer.used() <= (old @ledger).buffer.used()
  claim have_left(batch[..result.lines], (old @ledger).buffer.messages(), @ledger.buffer.messages())

  appended = @store.append(lines, spending)
  for at, key in batch[..appended.lines] {
    invariant @ledger.buffer.used() <= (old @ledger).buffer.used()
    invariant have_left(batch[..at], (old @ledger).buffer.messages(), @ledger.buffer.messages())

    @ledger.mark_written(key)
  }

  appended
}

// There are few enough for one batch.
fn Writer.write_summaries(edit self, spending: Purpose? = none) {
  claim if succeeds { @ledger.reported == @ledger.dropped }

  while not @ledger.losses.counts.is_empty() {
    appended = @store.append(records.summaries(Clock.now(), @ledger.losses).join(""), spending)
    for account in @ledger.losses.accounts()[..appended.lines] { @ledger.mark_reported(account) }
    if appended.failure is some(reason) { fail reason }
  }
}
