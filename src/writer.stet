// Decides what to write and when, as the disk fails and recovers.
import io
import system { FsError }
import ./ledger { Ledger }
import ./log_file { LogFile }
import ./messages { Message, Severity, Tags }
import ./records

// Messages are gathered for this long, or up to this size, so that they share one sync.
const gather_time = 10ms
const batch_bytes = 1 << 20

// How often it looks for space during an outage.
pub const retry_interval = 250ms

type State =
  | flowing      // Everything is written, in order.
  | errors_only  // Writes have failed. Errors go ahead, and the rest wait for the next retry.
  | stuck        // Errors can't be written either, so they wait too.

pub table Outcome | exit_code: u8 {
  complete        | 0
  dropped_some    | 1
  unrecorded      | 3  // The log doesn't have the whole account of the run.
}

pub type Writer {
  log: LogFile,
  ledger: Ledger,
  state: State = :flowing,
  gathered: Int = 0,  // the cost of the messages that have come since the last flush
  flush_at: MonotonicTime? = none,
  retry_at: MonotonicTime,
}

pub fn Writer.open(folder: Path, capacity: Size) -> Writer {
  io.make_folders(folder)
  Writer {
    log: LogFile.new("{folder}/messages.log"),
    ledger: Ledger.new(capacity),
    retry_at: Clock.monotonic() + retry_interval,
  }
}

pub fn Writer.receive(edit self, take message: Message) {
  // This comes before the buffer can overflow, so a burst sheds nothing that the disk would take.
  if @gathered + message.cost() > min(@ledger.buffer.capacity, batch_bytes) { @flush() }

  @gathered += message.cost()
  if @flush_at is none { @flush_at = Clock.monotonic() + gather_time }
  @ledger.receive(message)
}

// When to call `work_if_due` next.
pub fn Writer.next_due(self) -> MonotonicTime { min(@flush_at else @retry_at, @retry_at) }

pub fn Writer.work_if_due(edit self) {
  now = Clock.monotonic()
  if now >= @retry_at { @retry() } else if @flush_at is some(due) and now >= due { @flush() }
}

// Whether the last attempt left nothing to write.
pub fn Writer.is_caught_up(self) -> Bool { @state is :flowing and @gathered == 0 }

// Writes what was gathered, as far as the state allows.
fn Writer.flush(edit self) {
  (@gathered, @flush_at) = (0, none)
  if @state is :flowing {
    @catch_up() catch reason {
      io.print_error("logkeep: holding messages back: {reason}")
      @state = :errors_only
    }
  }

  if @state is :errors_only {
    @write_urgent() catch _ { @state = :stuck }
  }
}

// Tries to write everything, whatever happened last time.
pub fn Writer.retry(edit self) {
  if @state is :stuck { @state = :errors_only }
  was_in_outage = @state is :errors_only
  @flush()
  if was_in_outage and @state is :errors_only { @try_to_recover() }
  @retry_at = Clock.monotonic() + retry_interval
}

fn Writer.try_to_recover(edit self) {
  @catch_up() catch _ { return }
  io.print_error("logkeep: caught up, with {@ledger.dropped} dropped so far")
  @state = :flowing
}

fn Writer.catch_up(edit self) {
  @write_summaries()
  @write_messages(Severity.all)
}

fn Writer.write_urgent(edit self) { @write_messages([:error]) }

// Ends the run. What can't be written now, most important first, is counted as dropped.
pub fn Writer.close(edit self) -> Outcome {
  @retry()
  for severity in Severity.all.reversed() {
    @write_messages([severity]) catch _ { break }
  }

  @ledger.drop_waiting()
  @write_summaries() catch reason {
    io.print_error("logkeep: the log couldn't take these records: {reason}")
    for tags, loss in @ledger.losses {
      io.print_error(records.lost(Clock.now(), tags, loss).trim())
    }

    return :unrecorded
  }

  if @ledger.dropped > 0 { :dropped_some } else { :complete }
}

fn Writer.write_messages(edit self, severities: [Severity]) {
  loop {
    var lines = List<u8>(), batch = List<Severity>()
    for message in @ledger.buffer.oldest(severities, batch_bytes) {
      lines.extend(message.line)
      batch.push(message.tags.severity)
    }

    if batch.is_empty() { return }
    (count, failure) = @append(lines)
    for severity in batch[..count] { @ledger.mark_written(severity) }
    if failure is some(reason) { fail reason }
  }
}

fn Writer.write_summaries(edit self) {
  while not @ledger.losses.is_empty() {
    var lines = "", batch = List<Tags>()
    for tags, loss in @ledger.losses {
      if lines.size >= batch_bytes { break }
      lines.add(records.lost(Clock.now(), tags, loss))
      batch.push(tags)
    }

    (count, failure) = @append(lines)
    for tags in batch[..count] { @ledger.mark_reported(tags) }
    if failure is some(reason) { fail reason }
  }
}

// Returns how many of the lines are now in the log, and why the rest aren't.
fn Writer.append(edit self, lines: [u8]) -> (Int, FsError?) {
  appended = @log.append(lines)
  (lines[..appended.bytes].count(byte => byte == '\n'), appended.failure)
}
