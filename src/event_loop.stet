// Waits for input, signals and the writer's timers, from the start of a run to its end.
import exec { Exec }
import io
import net { Net }
import sockets { SignalQueue }
import system { FsError }
import tasks
import ./intake { Intake }
import ./writer { Writer }

const chunk_bytes = 64 << 10

// After a request to stop, it still takes what the senders have already put in the pipe. It reads
// until there's a pause, but doesn't let a sender that never pauses keep it running.
const pause_time = 50ms
const second_look_time = 10ms
const max_reading_time = 1s

// The most that a pipe usually holds. More than that, as it's closed, is a sender that isn't
// pausing.
const max_pipe_bytes = 1 << 20

type Input = arrived | quiet | ended | cut_off | broken(FsError)

// How far a stop has got, as it reads until a pause.
type Stage =
  | writing  // It still writes whatever is due.
  | closing  // It leaves what it reads for the last writes, so that the close isn't held up.

// `input` is what the last read found.
type Run { intake: Intake, output: Writer, input: Input = :quiet }

// Returns the exit code. Senders don't know that it's stopping, and whatever they leave in the pipe
// is lost. So each step of a stop that can be slow is followed by a read, until the pipe is closed.
pub fn run(take input: Intake, take output: Writer, signals: SignalQueue, linger: Duration) -> u8 {
  var state = Run { intake: input, output }
  state.read_until_stopped(signals)

  // It reads first, so that the retry shows whether all that's been sent can be written.
  state.read_until_pause(:writing)
  state.output.retry()
  if not state.output.is_caught_up() {
    state.wait_for_space(signals, linger)
    state.read_until_pause(:writing)
  }

  // More may have come during the writes since the last pause. If there was no pause, the run has
  // already lost input, and mustn't pass for a clean one.
  if state.input is :quiet { state.read_until_pause(:closing) }

  // This comes before the last writes, which can be slow and have to count all that was read.
  if state.may_get_input() { state.close_input() }
  problem: LogLine? = match state.input {
    :quiet | :ended => none
    :arrived | :cut_off => "stopped while input was still coming"
    :broken(reason) => "can't read the input: {reason}"
  }

  exit_code = state.output.close(has_lost_input: problem is not none).exit_code
  if problem is some(text) { io.report(max(exit_code, 2), "logkeep: {text}") } else { exit_code }
}

fn Run.may_get_input(self) -> Bool { @input is :arrived | :quiet }

fn Run.read_until_stopped(edit self, signals: SignalQueue) {
  while @may_get_input() {
    @output.work_if_due()
    if @listen(signals, @output.next_due()) { return }
  }
}

// Leaves `input` as `:arrived` if it gave up while input was still coming.
fn Run.read_until_pause(edit self, stage: Stage) {
  deadline = Clock.monotonic() + max_reading_time
  while @may_get_input() {
    if stage is :writing { @output.work_if_due() }

    // Slow writes may have used up the time, so only a read after it shows that input is coming.
    is_overdue = Clock.monotonic() >= deadline
    match stage {
      :writing => {
        @read_within(pause_time)

        // If this process was held up, its wait can time out though input has come meanwhile.
        if @input is :quiet { @read_within(second_look_time) }
      }
      // There has already been a pause, so a short look will do unless more has come.
      :closing => @read_within(if @input is :arrived { pause_time } else { second_look_time })
    }

    if @input is :quiet or is_overdue { return }
  }
}

// Keeps retrying until all is written, the time is up or someone asks it to stop. It reads on
// meanwhile, since the senders don't know that it's stopping.
fn Run.wait_for_space(edit self, signals: SignalQueue, linger: Duration) {
  deadline = Clock.monotonic() + linger
  while not @output.is_caught_up() and Clock.monotonic() < deadline {
    if @listen(signals, min(@output.next_due(), deadline)) { return }
    @output.work_if_due()
  }
}

// Waits for input, a signal or the time that's given. Returns whether it was asked to stop.
fn Run.listen(edit self, signals: SignalQueue, until: MonotonicTime) -> Bool {
  patience = time_until(until)
  signal = if @may_get_input() {
    (read, caught) = tasks.race(() => Stdin.read(chunk_bytes), () => signals.next(patience))
    @take_in(read)
    caught
  } else {
    signals.next(patience)
  }

  signal is some(:term | :int)
}

fn Run.read_within(edit self, patience: Duration) {
  @take_in(tasks.limit_waits(patience, () => Stdin.read(chunk_bytes)))
}

fn Run.take_in(edit self, read: Stdin.read) {
  @input = match read {
    :ok(chunk) => {
      @pass_on(chunk)
      :arrived
    }
    :timed_out | :canceled => :quiet
    :closed => :ended
    :failed(reason) => :broken(reason)
    :malformed => :broken(:other)
  }

  // A named pipe can get a new sender even after its end.
  if not @may_get_input() { @close_input() }
}

fn Run.pass_on(edit self, chunk: [u8]) {
  for message in take @intake.add(chunk, Clock.now()) { @output.receive(message) }
}

// Takes the rest of the input. A sender then gets an error, and not a pipe that nobody will read.
fn Run.close_input(edit self) {
  rest = empty_and_close_pipe()
  if rest.size > max_pipe_bytes { @input = :cut_off }
  @pass_on(rest)
  if @intake.finish(Clock.now()) is some(last) { @output.receive(last) }
}

// Returns what was left in it. Whatever is sent between the last read and the close is lost.
fn empty_and_close_pipe() -> List<u8> {
  var rest = List<u8>()
  :ok(pipe) = Exec.standard_stream(:input) else return rest

  // The first close of a standard stream takes several calls to let go, so that's done by another.
  if Exec.standard_stream(:input) is :ok(other) { Net.close(other) }
  while rest.size <= max_pipe_bytes and Net.read_some(pipe, edit rest, chunk_bytes) is :ok(1..) {}
  Net.close(pipe)
  rest
}

// It's never zero, so that a read always gets its turn.
fn time_until(moment: MonotonicTime) -> Duration { max(moment - Clock.monotonic(), 1ms) }
