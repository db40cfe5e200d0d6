// Waits for input, signals and the writer's timers, from the start of a run to its end.
import exec { Exec }
import io
import net { Net }
import sockets { SignalQueue }
import system { FsError }
import tasks
import ./intake { Intake }
import ./writer { Writer }

const chunk_bytes = 64 << 10

// After a request to stop, it still takes what the senders have already put in the pipe. It reads
// until there's a pause, but doesn't let a sender that never pauses keep it running.
const pause_time = 50ms
const second_look_time = 10ms
const emptying_time = 1s

type Input = arrived | quiet | ended | broken(FsError)

type Run {
  intake: Intake,
  output: Writer,
  input: Input = :quiet,  // what the last read found
  pipe: net.ConnId?,      // standard input, until it's closed. A simulated machine has none
}

// Returns the exit code.
pub fn run(take input: Intake, take output: Writer, signals: SignalQueue, linger: Duration) -> u8 {
  pipe: net.ConnId? = if Exec.standard_stream(:input) is :ok(stream) { stream } else { none }
  var state = Run { intake: input, output, pipe }
  state.read_until_stopped(signals)
  state.empty_pipe()
  state.output.retry()
  if not state.output.is_caught_up() {
    state.wait_for_space(signals, linger)
    state.empty_pipe()
  }

  // Nothing may come between these two, since what's sent there is lost.
  if state.input is :quiet { state.read_the_rest() }
  state.close_input()

  problem: LogLine? = match state.input {
    :quiet | :ended => none
    :arrived => "stopped while input was still coming"
    :broken(reason) => "can't read the input: {reason}"
  }

  exit_code = state.output.close(has_lost_input: problem is not none).exit_code
  if problem is some(text) { io.report(max(exit_code, 2), "logkeep: {text}") } else { exit_code }
}

fn Run.may_get_input(self) -> Bool { @input is :arrived | :quiet }

fn Run.read_until_stopped(edit self, signals: SignalQueue) {
  while @may_get_input() {
    @output.work_if_due()
    if @listen(signals, @output.next_due()) { return }
  }
}

// Leaves `input` as `:arrived` if it gave up while input was still coming.
fn Run.empty_pipe(edit self) {
  deadline = Clock.monotonic() + emptying_time
  while @may_get_input() {
    @output.work_if_due()

    // Slow writes may have used up the time, so only a read after it shows that input is coming.
    is_overdue = Clock.monotonic() >= deadline
    @read_within(pause_time)

    // If this process was held up, its wait can time out though input has come meanwhile.
    if @input is :quiet { @read_within(second_look_time) }
    if @input is :quiet or is_overdue { return }
  }
}

// Keeps retrying until all is written, the time is up or someone asks it to stop. It reads on
// meanwhile, since the senders don't know that it's stopping.
fn Run.wait_for_space(edit self, signals: SignalQueue, linger: Duration) {
  deadline = Clock.monotonic() + linger
  while not @output.is_caught_up() and Clock.monotonic() < deadline {
    if @listen(signals, min(@output.next_due(), deadline)) { return }
    @output.work_if_due()
  }
}

// Takes what has come since the last pause, and leaves it for the last writes. If `input` is left
// as `:quiet`, the last thing that it did was to find the pipe empty.
fn Run.read_the_rest(edit self) {
  deadline = Clock.monotonic() + emptying_time
  loop {
    is_overdue = Clock.monotonic() >= deadline
    if @input is :arrived { @read_within(pause_time) }
    if @input is :quiet { @take_in(@last_look()) }
    if @input is not :arrived or is_overdue { return }
  }
}

// Waits for input, a signal or the time that's given. Returns whether it was asked to stop.
fn Run.listen(edit self, signals: SignalQueue, until: MonotonicTime) -> Bool {
  patience = time_until(until)
  signal = if @may_get_input() {
    (read, caught) = tasks.race(() => Stdin.read(chunk_bytes), () => signals.next(patience))
    @take_in(read)
    caught
  } else {
    signals.next(patience)
  }

  signal is some(:term | :int)
}

fn Run.read_within(edit self, patience: Duration) { @take_in(read_input(patience)) }

fn read_input(patience: Duration) -> Stdin.read {
  tasks.limit_waits(patience, () => Stdin.read(chunk_bytes))
}

// Unlike a wait that times out, this shows whether the pipe is empty just now.
fn Run.last_look(self) -> Stdin.read {
  pipe = @pipe else return read_input(second_look_time)
  var chunk = List<u8>()
  match Net.read_some(pipe, edit chunk, chunk_bytes) {
    :ok(0) => :timed_out
    :ok(_) => :ok(chunk)
    :closed => :closed
    :broken => :malformed
  }
}

fn Run.take_in(edit self, take read: Stdin.read) {
  // A named pipe can get a new sender after its end.
  found: Stdin.read = if read is :closed and @last_look() is :ok(chunk) { :ok(chunk) } else { read }
  @input = match found {
    :ok(chunk) => {
      for message in take @intake.add(chunk, Clock.now()) { @output.receive(message) }
      :arrived
    }
    :timed_out | :canceled => :quiet
    :closed => :ended
    :failed(reason) => :broken(reason)
    :malformed => :broken(:other)
  }

  if not @may_get_input() { @close_input() }
}

// The last writes can be slow. A sender now gets an error, and not a pipe that nobody will read.
fn Run.close_input(edit self) {
  if @pipe.take() is some(pipe) { Net.close(pipe) }
  if @intake.finish(Clock.now()) is some(last) { @output.receive(last) }
}

// It's never zero, so that a read always gets its turn.
fn time_until(moment: MonotonicTime) -> Duration { max(moment - Clock.monotonic(), 1ms) }
