// Puts whole runs through generated outages and injected faults, and then audits the log from the
// outside, knowing only what was sent.
import sim
import server/scenarios { HostProcess, run_command, wait }
import ./test_helpers/auditor { Level, Sent, add_burst, audit, input_of, whole_lines, written_in }
import ./test_helpers/pausing { PausePoint, each_file_operation }
import ./test_helpers/rig { Burst, Ending, Rig, Trouble }
import ./test_helpers/scene {
  end_outage, finish, log_text, reserve_bytes, send, set_free_bytes, start_writer, with_tool,
}

with scenarios

// A message is written about 10 ms after it's sent, so the step after `rush` can meet that write.
type Head = Int where 0 <= it <= 20

type Operation = Int where 1 <= it <= 200

type Step =
  | burst(Burst)
  | rush(Burst, ms: Head)
  | trouble(Trouble)
  | pause
  | recover
  | restart(Ending, meanwhile: List<Trouble>)
  | kill_while_stopping(Operation)

type Steps = List<Step> where it.size <= 16

test "whatever the disk and the operator do, a run has its full account or is followed by a gap" (
  steps: Steps,
  recovers: Bool,
) {
  with_tool(() => {
    var runs = Rig.new(), is_healthy = false
    set_free_bytes(0)
    for step in steps {
      is_healthy = step is :recover
        or (is_healthy and step is not :trouble(_) | :restart(_, _) | :kill_while_stopping(_))
      match step {
        :burst(burst) => {
          runs.send(burst)
          wait(50ms)
          if is_healthy {
            expect written_in(runs.lines(), runs.sent).last_items(burst.count)
              == runs.sent.last_items(burst.count)
          }
        }
        :rush(burst, ms) => {
          runs.send(burst)
          wait(1ms * ms)
        }
        :trouble(trouble) => runs.cause(trouble)
        :pause => wait(300ms)
        :recover => runs.recover()
        :restart(ending, meanwhile) => {
          _ = runs.end_run(ending)
          for trouble in meanwhile { runs.cause(trouble) }
          runs.restart()
        }
        :kill_while_stopping(operation) => {
          runs.kill_while_stopping(PausePoint { operation })
          runs.restart()
        }
      }
    }

    if recovers { runs.recover() }
    _ = runs.end_run(:end_of_input)
  })
}

test "a kill at any point in a stop, with or without space, leaves a true log and a gap" {
  with_tool(() => {
    var runs = Rig.new()
    set_free_bytes(200)
    for level in Level.all {
      runs.send(Burst { name: :api, level, count: 4, length: 40 })
      wait(50ms)
    }

    if each(false, true) { set_free_bytes(1 << 20) }
    runs.kill_while_stopping(each_file_operation(200))
    runs.restart()
    _ = runs.end_run(:end_of_input)
  })
}

fn flood_during_outage(process: HostProcess, sent: [Sent]) {
  set_free_bytes(60)
  send(process, input_of(sent))
  end_outage()
}

// Disk errors and power cuts are tried apart. A kill just after a failed sync leaves bytes that
// read back but that a later power cut loses. Only copying the log would cure that, and needs
// space.
test "after any fault, a run either has its full account or is followed by a gap" {
  check_account_or_gap(left_out: [:power_loss])
}

test "after a power cut, a run either has its full account or is followed by a gap" {
  check_account_or_gap(left_out: [:error])
}

fn without_zeroed_lines(text: Str) -> Text {
  text.split('\n').filter(line => not line.bytes.has(0)).join("\n")
}

fn check_account_or_gap(left_out: [sim.FaultKind]) {
  var sent = List<Sent>()
  add_burst(edit sent, :api, :info, 1, "one")
  add_burst(edit sent, :api, :error, 1, "two")
  add_burst(edit sent, :db, :debug, 7, "noise")
  with_tool(() => {
    exit_code = simulate(except: left_out, () => {
      process = start_writer("--buffer 1K")
      flood_during_outage(process, sent)
      finish(process)
    })

    had_started = not log_text().is_empty()
    expect run_command("logs --reserve {reserve_bytes}", input: "c info later\n").exit_code == 0

    // A power cut can leave zeros inside the batch that was being synced.
    may_be_torn = exit_code == 137 and not left_out.has(:power_loss)
    lines = whole_lines(if may_be_torn { without_zeroed_lines(log_text()) } else { log_text() })
    (earlier, later) = (lines[..lines.size - 3], lines[lines.size - 3..])
    expect later.map(line => line.text)
      == ["! start", "1 c info later", "! stop received=1 written=1 dropped=0"]

    has_gap = earlier.last() is some(line) and line.text.starts_with("! gap")
    if exit_code is some(0 | 1) or (had_started and not has_gap) {
      audit(earlier[..earlier.size - (if has_gap { 1 } else { 0 })], sent)
    }
  })
}
