// Drives the real main through one run after another, and audits each run as it ends.
import server/scenarios { HostProcess, main_host, read_file, wait }
import ./auditor {
  Level, Line, Name, Sent, add_burst, audit, check_order, input_of, unaccounted, whole_lines,
  written_in,
}
import ./operator { FileChore }
import ./pausing { PausePoint }
import ./scene {
  end_outage, log_text, protect_options, reserve_bytes, reserve_size, set_free_bytes, start_writer,
  take_faults,
}

pub const buffer_bytes = 2048

pub data Burst { name: Name, level: Level, count: Count, length: u8 }
type Count = Int where 1 <= it <= 12
type Room = Int where 0 <= it <= 9000
type Calls = Int where 0 <= it <= 5

// What befalls the writer, apart from an operator's chores.
pub type Mishap = fill | leave_room(Room) | fail_change(after: Calls) | fail_sync | hang_up

pub type Trouble = mishap(Mishap) | chore(FileChore)

pub type Ending = end_of_input | term | int | kill

// A log that's no longer at its name: where it was moved to, or what it held when it was destroyed.
type OldLog = moved(Text) | destroyed(Text)

pub type Rig {
  process: HostProcess,
  options: Text,
  reserve: Int,
  pub readonly sent: List<Sent> = [],  // in this run
  earlier: List<Line> = [],            // the lines of earlier runs
  old_logs: List<OldLog> = [],
  owes_gap: Bool? = false,         // none if the last run was killed after its stop record
  had_whole_reserve: Bool = true,  // at this run's start, and nobody has removed it
}

pub fn Rig.new(reserve: Int = reserve_bytes, protected: List<Name> = []) -> Rig {
  options = "--buffer {buffer_bytes} --linger 0s {protect_options(protected)}"
  Rig { process: start_writer(options, reserve), options, reserve }
}

pub fn Rig.send(edit self, burst: Burst) {
  add_burst(
    edit @sent,
    burst.name,
    burst.level,
    burst.count,
    "{"x".repeat(burst.length)}.",
    Clock.now(),
  )
  @process.type_text(input_of(@sent.last_items(burst.count)))
}

pub fn Rig.cause(edit self, trouble: Trouble) {
  match trouble {
    :mishap(:fill) => set_free_bytes(0)
    :mishap(:leave_room(bytes)) => set_free_bytes(bytes)
    :mishap(:fail_change(after)) =>
      main_host().edit_disk(disk => { disk.failing_changes = [after] })
    :mishap(:fail_sync) => main_host().edit_disk(disk => { disk.failing_syncs = 1 })
    :mishap(:hang_up) => @process.signal(:hup)
    :chore(chore) => {
      name = "messages.{@old_logs.size}"
      if chore is :move_log { @old_logs.push(:moved(name)) }
      if chore is :empty_log | :remove_log { @old_logs.push(:destroyed(settled_log())) }
      if chore is :remove_reserve { @had_whole_reserve = false }
      chore.run(moved_to: "./{name}", may_be_missing: true)
    }
  }
}

// Waits until failed writes are taken back, since their lines are rightly written again.
fn settled_log() -> Text {
  loop {
    before = log_text()
    wait(300ms)
    if log_text() == before { return before }
  }
}

// A write that's under way, or was at a kill, can leave half a line at the end of a file.
fn without_torn_end(log: Str) -> Str { log[..(log.find_last('\n') else -1) + 1] }

// This run's lines, wherever they are now. Those of earlier runs all have to be there still.
pub fn Rig.lines(self) -> List<Line> {
  logs = @old_logs.map(log => match log {
    :moved(name) => read_file(name) else ""
    :destroyed(text) => copy text
  }) + [log_text()]

  all = logs.flat_map(log => whole_lines(without_torn_end(log)))
  expect all.first_items(@earlier.size) == @earlier
  copy all[@earlier.size..]
}

// Ends the outage, and expects the writer to catch up by itself.
pub fn Rig.recover(self) {
  _ = take_faults()
  end_outage()
  wait(300ms)
  expect reserve_size() == @reserve and unaccounted(@lines(), @sent).is_empty()
}

// Returns the run's lines.
pub fn Rig.end_run(edit self, ending: Ending) -> List<Line> {
  _ = take_faults()
  check_order(written_in(@lines(), @sent))
  match ending {
    :end_of_input => @process.close_input()
    :term => @process.signal(:term)
    :int => @process.signal(:int)
    :kill => @process.signal(:kill)
  }

  @audit_run(was_killed: ending is :kill)
}

// Ends the input, and kills the writer just before one of the file operations that it has left,
// unless it stops before that one.
pub fn Rig.kill_while_stopping(edit self, point: PausePoint) {
  _ = take_faults()
  @process.close_input()
  killed = point.interrupt(1s, () => @process.signal(:kill))
  _ = @audit_run(was_killed: killed is not none)
}

fn Rig.audit_run(edit self, was_killed: Bool) -> List<Line> {
  exit_code = @process.wait_for_exit(1m)
  lines = @lines()
  @check_opening(lines)
  @owes_gap = was_killed or exit_code == 3
  if was_killed {
    expect exit_code == 137
    _ = unaccounted(lines, @sent)
    if lines.last() is some(last) and last.text.starts_with("! stop ") {
      audit(lines, @sent)
      @owes_gap = none
    }
  } else if exit_code == 3 {
    // Only a reserve that was small or short can run out, and standard error then has the rest.
    expect not (@had_whole_reserve and @reserve == reserve_bytes) and (reserve_size() else 0) == 0
    records = @process.stderr().lines().filter(line => not line.starts_with("logkeep: "))
    audit(lines + whole_lines(records.join("\n") + "\n"), @sent)
  } else {
    audit(lines, @sent)
    expect log_text().ends_with("\n")
    expect exit_code == if written_in(lines, @sent).size < @sent.size { 1 } else { 0 }
  }

  @earlier += lines
  lines
}

// A run begins with a gap just if the last one didn't finish, and has no such record later.
fn Rig.check_opening(self, lines: [Line]) {
  has_gap = @owes_gap else (lines.first() is some(first) and first.text.starts_with("! gap "))
  opening: List<Str> = if has_gap { ["! gap ", "! start"] } else { ["! start"] }
  for at, line in lines {
    if opening.get(at) is some(record) {
      expect line.text.starts_with(record)
    } else {
      expect not line.text.starts_with("! gap ") and line.text != "! start"
    }
  }
}

pub fn Rig.restart(edit self) {
  // A fault at the very start only makes it refuse the folder.
  _ = take_faults()
  @process = start_writer(@options, @reserve)
  @sent = []
  @had_whole_reserve = reserve_size() == @reserve
}
