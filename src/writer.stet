// Decides what to write and when, as the disk fails and recovers.
part writer/error_rounds, writer/last_writes

import io
import ./fairness { have_left, saved_fairly }
import ./ledger { Ledger }
import ./log_file { Appended }
import ./log_folder { LogFolder }
import ./log_store { LogStore }
import ./messages { Key, Message, Severity }
import ./records
import ./reserve { Reserve }
import ./retention { Keep }
import ./shares { Purpose, block_bytes }

// Messages are gathered for this long, or up to this size, so that they share one sync.
const gather_time = 10ms
const batch_bytes = 1 << 20

// How often it looks for space during an outage.
pub const retry_interval = 250ms

type State =
  | flowing      // Everything is written, in order.
  | errors_only  // Writes have failed. Errors go ahead, and the rest wait for the next retry.
  | stuck        // Giving up space wouldn't help, or can't be done, so errors wait too.

pub type Writer {
  store: LogStore,
  ledger: Ledger,
  state: State = :flowing,
  gathered: Int = 0,  // the cost of the messages that have come since the last flush
  round: Round = Round {},
  flush_at: MonotonicTime? = none,
  retry_at: MonotonicTime,
}
  claim every pub method {
    if (old self).has_no_backlog() { @has_no_backlog() }
  }

// Outside an outage, nothing waits but what has come since the last flush.
spec fn Writer.has_no_backlog(self) -> Bool {
  if @state is :flowing { @ledger.buffer.used() <= @gathered }
}

// Fails if the folder can't be used. A full disk isn't a failure, even now.
pub fn Writer.open(
  path: Path,
  capacity: Size,
  reserve_size: Size,
  keep: Keep?,
  take protected: Set<Text>,
) -> Writer {
  claim if succeeds { result.has_no_backlog() }
  claim if succeeds { identical(result.ledger.buffer.protected(), old protected) }

  retry_at = Clock.monotonic()
  store = LogStore.open(path, reserve_size, keep, protected)
  Writer { store, ledger: Ledger.new(capacity, protected), retry_at }
}

pub fn Writer.receive(edit self, take message: Message) {
  // Nothing is dropped while the buffer has room, or outside an outage.
  claim if (old @ledger).buffer.has_room_for(old message) { @ledger.dropped == old @ledger.dropped }
  claim if @state is :flowing
      and (old self).has_no_backlog()
      and (old message).cost() <= @ledger.buffer.capacity {
    @ledger.dropped == old @ledger.dropped
  }

  // This comes before the buffer can overflow, so a burst sheds nothing that the disk would take.
  if @gathered + message.cost() > min(@ledger.buffer.capacity, batch_bytes) { @flush() }

  @gathered += message.cost()
  if @flush_at is none { @flush_at = Clock.monotonic() + gather_time }

  // This saves the prover a long search.
  prove if @state is :flowing and (old self).has_no_backlog() {
    @ledger.buffer.used() + message.cost() <= @gathered
  }

  @ledger.receive(message)
}

// When to call `work_if_due` next.
pub fn Writer.next_due(self) -> MonotonicTime { min(@flush_at else @retry_at, @retry_at) }

pub fn Writer.work_if_due(edit self) {
  claim @ledger.dropped == old @ledger.dropped

  now = Clock.monotonic()
  if now >= @retry_at { @retry() } else if @flush_at is some(due) and now >= due { @flush() }
}

// Whether the last attempt left nothing to write.
pub fn Writer.is_caught_up(self) -> Bool { @state is :flowing and @gathered == 0 }

// Writes what was gathered, as far as the state allows.
fn Writer.flush(edit self) {
  // While a run goes on, only the writer's records get the reserve without a grant.
  claim before Reserve.give_up(_, _, purpose) { purpose is :records | :expiry }

  (@gathered, @flush_at) = (0, none)
  if @state is :flowing {
    @catch_up() catch reason {
      @store.notices.post("holding messages back: {reason}")
      @state = :errors_only
      @begin_round(follows_fault: false)
    }
  }

  if @state is :errors_only {
    @write_urgent() catch _ { @state = :stuck }
  }
}

// Tries to write everything, whatever happened last time.
pub fn Writer.retry(edit self) {
  claim @ledger.dropped == old @ledger.dropped
  claim before Reserve.give_up(_, _, purpose) { purpose is :records | :expiry }

  @store.try_again()
  @begin_round(follows_fault: @state is :stuck)
  if @state is :stuck { @state = :errors_only }
  was_in_outage = @state is :errors_only
  @flush()
  if was_in_outage and @state is :errors_only { @try_to_recover() }
  @retry_at = Clock.monotonic() + retry_interval
}

fn Writer.try_to_recover(edit self) {
  @catch_up() catch _ { return }
  @store.notices.post("caught up, with {@ledger.dropped} dropped so far")
  @state = :flowing
}

fn Writer.catch_up(edit self) {
  // No outage ends with a message still waiting or a loss not reported.
  claim if succeeds {
    @ledger.buffer.used() == 0 and @ledger.reported == @ledger.dropped
  }

  claim @ledger.buffer.used() <= (old @ledger).buffer.used()

  @store.prepare()
  if not @ledger.losses.counts.is_empty() {
    // An error leaves over less than a block of what it took from the reserve. So if a block can be
    // taken back, space has really returned, and the summaries aren't eating the reserve.
    @store.rebuild_reserve(at_most: block_bytes)
    @write_summaries()
  }

  // The reserve comes before the backlog, which could take all the space that has returned.
  @store.rebuild_reserve()
  @write_backlog()
}

fn Writer.write_backlog(edit self) {
  claim if succeeds { @ledger.buffer.size() == 0 }
  claim @ledger.buffer.used() <= (old @ledger).buffer.used()

  loop {
    invariant @ledger.buffer.used() <= (old @ledger).buffer.used()

    var lines = List<u8>(), batch = List<Key>()
    for message in @ledger.buffer.oldest(batch_bytes) {
      lines.extend(message.line)
      batch.push(message.key())
    }

    if batch.is_empty() { return }
    if @write_batch(batch, lines, none).failure is some(reason) { fail reason }
  }
}

// `lines` has a line for each message.
fn Writer.write_batch(edit self, batch: [Key], lines: [u8], spending: Purpose?) -> Appended {
  claim result.lines <= batch.size and @ledger.buffer.used() <= (old @ledger).buffer.used()
  claim have_left(batch[..result.lines], (old @ledger).buffer.messages(), @ledger.buffer.messages())

  appended = @store.append(lines, spending)
  for at, key in batch[..appended.lines] {
    invariant @ledger.buffer.used() <= (old @ledger).buffer.used()
    invariant have_left(batch[..at], (old @ledger).buffer.messages(), @ledger.buffer.messages())

    @ledger.mark_written(key)
  }

  appended
}

// There are few enough for one batch.
fn Writer.write_summaries(edit self, spending: Purpose? = none) {
  claim if succeeds { @ledger.reported == @ledger.dropped }

  while not @ledger.losses.counts.is_empty() {
    appended = @store.append(records.summaries(Clock.now(), @ledger.losses).join(""), spending)
    for account in @ledger.losses.accounts()[..appended.lines] { @ledger.mark_reported(account) }
    if appended.failure is some(reason) { fail reason }
  }
}
