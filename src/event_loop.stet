// Waits for input, signals and the writer's timers, from the start of a run to its end.
import io
import sockets { SignalQueue }
import system { FsError }
import tasks
import ./intake { Intake }
import ./writer { Writer }

const chunk_bytes = 64 << 10

// After a request to stop, it still takes what the senders have already put in the pipe. It reads
// until there's a pause, but doesn't let a sender that never pauses keep it running.
const pause_time = 50ms
const second_look_time = 10ms
const emptying_time = 1s

type Input = arrived | quiet | ended | broken(FsError)

type Run { intake: Intake, output: Writer }

// Returns the exit code.
pub fn run(take input: Intake, take output: Writer, signals: SignalQueue, linger: Duration) -> u8 {
  var state = Run { intake: input, output }
  last_input = state.read_until_stopped(signals)
  if state.intake.finish(Clock.now()) is some(last) { state.output.receive(last) }
  state.wait_for_space(signals, linger)

  problem: LogLine? = match last_input {
    :quiet | :ended => none
    :arrived => "stopped while input was still coming"
    :broken(reason) => "can't read the input: {reason}"
  }

  exit_code = state.output.close(has_lost_input: problem is not none).exit_code
  if problem is some(text) { io.report(max(exit_code, 2), "logkeep: {text}") } else { exit_code }
}

fn Run.read_until_stopped(edit self, signals: SignalQueue) -> Input {
  loop {
    @output.work_if_due()
    patience = time_until(@output.next_due())
    (read, signal) = tasks.race(() => Stdin.read(chunk_bytes), () => signals.next(patience))
    input = @take_in(read)
    if input is :ended | :broken(_) { return input }
    if signal is some(:term | :int) { return @empty_pipe() }
  }
}

// Returns `:arrived` if it gave up while input was still coming.
fn Run.empty_pipe(edit self) -> Input {
  deadline = Clock.monotonic() + emptying_time
  while Clock.monotonic() < deadline {
    var input = @read_within(pause_time)

    // If this process was held up, its wait can time out though input has come meanwhile.
    if input is :quiet { input = @read_within(second_look_time) }
    if input is not :arrived { return input }
  }

  :arrived
}

fn Run.read_within(edit self, patience: Duration) -> Input {
  @take_in(tasks.limit_waits(patience, () => Stdin.read(chunk_bytes)))
}

fn Run.take_in(edit self, read: Stdin.read) -> Input {
  match read {
    :ok(chunk) => {
      for message in take @intake.add(chunk, Clock.now()) { @output.receive(message) }
      :arrived
    }
    :timed_out | :canceled => :quiet
    :closed => :ended
    :failed(reason) => :broken(reason)
    :malformed => :broken(:other)
  }
}

// Keeps retrying until all is written, the time is up or someone asks it to stop.
fn Run.wait_for_space(edit self, signals: SignalQueue, linger: Duration) {
  deadline = Clock.monotonic() + linger
  @output.retry()
  while not @output.is_caught_up() and Clock.monotonic() < deadline {
    if signals.next(time_until(min(@output.next_due(), deadline))) is some(:term | :int) { return }
    @output.work_if_due()
  }
}

// It's never zero, so that a read always gets its turn.
fn time_until(moment: MonotonicTime) -> Duration { max(moment - Clock.monotonic(), 1ms) }
