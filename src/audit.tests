// Puts whole runs through generated outages and injected faults, and then audits the log from the
// outside, knowing only what was sent.
import sim
import server/scenarios { HostProcess, main_host, run_command, wait }
import ./auditor {
  Level, Name, Sent, add_burst, audit, check_order, input_of, unaccounted, whole_lines, written_in,
}
import ./main
import ./scene {
  end_outage, finish, log_text, reserve_bytes, reserve_size, send, set_free_bytes, start_writer,
}

with scenarios

fn with_tool(steps: fn()) { scenarios.run(main.main, autostart: false, steps) }

type Count = Int where 1 <= it <= 12
type Room = Int where 0 <= it <= 9000
type Calls = Int where 0 <= it <= 5

type Step =
  | burst(Name, Level, Count, length: u8)
  | fill
  | leave_room(Room)
  | fail_change(after: Calls)
  | fail_sync
  | pause

type Steps = List<Step> where it.size <= 16

test "whatever the disk does, every message is written once or is in a summary" (
  steps: Steps,
  recovers: Bool,
) {
  with_tool(() => {
    process = start_writer("--buffer 2K --linger 0s")
    set_free_bytes(0)
    var sent = List<Sent>()
    for step in steps {
      match step {
        :burst(name, level, count, length) => {
          add_burst(edit sent, name, level, count, "{"x".repeat(length)}.", Clock.now())
          send(process, input_of(sent.last_items(count)))
        }
        :fill => set_free_bytes(0)
        :leave_room(bytes) => set_free_bytes(bytes)
        :fail_change(after) => main_host().edit_disk(disk => { disk.failing_changes = [after] })
        :fail_sync => main_host().edit_disk(disk => { disk.failing_syncs = 1 })
        :pause => wait(300ms)
      }
    }

    main_host().edit_disk(disk => { (disk.failing_changes, disk.failing_syncs) = ([], 0) })
    if recovers {
      end_outage()
      wait(300ms)
      expect reserve_size() == reserve_bytes
      expect unaccounted(whole_lines(log_text()), sent).is_empty()
    }

    check_order(written_in(whole_lines(log_text()), sent))
    exit_code = finish(process)
    lines = whole_lines(log_text())
    audit(lines, sent)
    expect exit_code == if lines.any(line => line.text.starts_with("! lost")) { 1 } else { 0 }
  })
}

fn flood_during_outage(process: HostProcess, sent: [Sent]) {
  set_free_bytes(60)
  send(process, input_of(sent))
  end_outage()
}

// Disk errors and power cuts are tried apart. A kill just after a failed sync leaves bytes that
// read back but that a later power cut loses. Only copying the log would cure that, and needs
// space.
test "after any fault, a run either has its full account or is followed by a gap" {
  check_account_or_gap(left_out: [:power_loss])
}

test "the same holds after a power cut" { check_account_or_gap(left_out: [:error]) }

fn without_zeroed_lines(text: Str) -> Text {
  text.split('\n').filter(line => not line.bytes.has(0)).join("\n")
}

fn check_account_or_gap(left_out: [sim.FaultKind]) {
  var sent = List<Sent>()
  add_burst(edit sent, :api, :info, 1, "one")
  add_burst(edit sent, :api, :error, 1, "two")
  add_burst(edit sent, :db, :debug, 7, "noise")
  with_tool(() => {
    exit_code = simulate(except: left_out, () => {
      process = start_writer("--buffer 1K")
      flood_during_outage(process, sent)
      finish(process)
    })

    had_started = not log_text().is_empty()
    expect run_command("logs --reserve {reserve_bytes}", input: "c info later\n").exit_code == 0

    // A power cut can leave zeros inside the batch that was being synced.
    may_be_torn = exit_code == 137 and not left_out.has(:power_loss)
    lines = whole_lines(if may_be_torn { without_zeroed_lines(log_text()) } else { log_text() })
    (earlier, later) = (lines[..lines.size - 3], lines[lines.size - 3..])
    expect later.map(line => line.text)
      == ["! start", "1 c info later", "! stop received=1 written=1 dropped=0"]

    has_gap = earlier.last() is some(line) and line.text.starts_with("! gap")
    if exit_code is some(0 | 1) or (had_started and not has_gap) {
      audit(earlier[..earlier.size - (if has_gap { 1 } else { 0 })], sent)
    }
  })
}

test "input that breaks off is marked as a gap" {
  with_tool(() => {
    result = simulate(replay: "short_reads(stdin, 1), error(Stdin.read, 2, failed(other))", () => {
      process = start_writer()
      send(process, "a info one\n")
      finish(process)
    })

    expect result == 2
    _ = start_writer()
    expect whole_lines(log_text())[3].text.starts_with("! gap")
  })
}
