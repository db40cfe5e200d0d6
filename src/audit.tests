// Puts whole runs through generated outages and injected faults, and then audits the log from the
// outside, knowing only what was sent.
import sim
import time
import server/scenarios { HostProcess, main_host, run_command, wait }
import ./main
import ./scene {
  end_outage, finish, log_text, reserve_bytes, reserve_size, send, set_free_bytes, start_writer,
}

with scenarios

fn with_tool(steps: fn()) { scenarios.run(main.main, autostart: false, steps) }

// Returns the lines without their times, and fails the test if any is torn or joined to another.
fn whole_lines(text: Str) -> List<Text> {
  expect text.is_empty() or text.ends_with("\n")
  text.lines().map(line => {
    (stamp, some(rest)) = line.cut(' ') else panic("a line has only one word: {line}")
    expect time.parse(stamp) is not none
    expect rest.starts_with("! lost") or not rest.contains("2027-")
    copy rest
  })
}

fn field(record: Str, name: Str) -> Int {
  value = record.cut_text(" {name}=").1 else panic("{record} has no {name}")
  value.cut(' ').0.to_int() else panic("{name} isn't a number")
}

// Each message that was sent has to be in the log once, or else in a summary for its tags.
fn audit(lines: [Text], sent: [Text]) {
  var missing = Map<Text, (Int, Int)>(), written = 0
  for index, message in sent {
    line = "{index + 1} {message}"
    copies = lines.count(found => found == line)
    expect copies <= 1
    written += copies
    if copies == 0 {
      words = message.words().list()
      edit total = missing.get_or_insert("service={words[0]} severity={words[1]}", (0, 0))
      total = (total.0 + 1, total.1 + "2027-03-01T09:00:00.000Z {line}\n".size)
    }
  }

  var reported = Map<Text, (Int, Int)>()
  for line in lines {
    summary = line.strip_prefix("! lost ") else continue
    edit total = reported.get_or_insert(summary.cut_text(" messages=").0, (0, 0))
    total = (total.0 + field(summary, "messages"), total.1 + field(summary, "bytes"))
  }

  expect reported == missing
  expect lines.count(line => not line.starts_with("!")) == written
  expect lines.last()
    == "! stop received={sent.size} written={written} dropped={sent.size - written}"
}

type Name = api | db | cron
type Level = debug | info | warn | error
type Count = Int where 1 <= it <= 12
type Room = Int where 0 <= it <= 9000
type Calls = Int where 0 <= it <= 5

type Step =
  | burst(Name, Level, Count, length: u8)
  | fill
  | leave_room(Room)
  | fail_change(after: Calls)
  | fail_sync
  | pause

type Steps = List<Step> where it.size <= 16

test "whatever the disk does, every message is written once or is in a summary" (
  steps: Steps,
  recovers: Bool,
) {
  with_tool(() => {
    process = start_writer("--buffer 2K --linger 0s")
    set_free_bytes(0)
    var sent = List<Text>()
    for step in steps {
      match step {
        :burst(name, level, count, length) => {
          message = "{name.name} {level.name} {"x".repeat(length)}."
          sent.grow_by(count, message)
          send(process, "{message}\n".repeat(count))
        }
        :fill => set_free_bytes(0)
        :leave_room(bytes) => set_free_bytes(bytes)
        :fail_change(after) => main_host().edit_disk(disk => { disk.failing_changes = [after] })
        :fail_sync => main_host().edit_disk(disk => { disk.failing_syncs = 1 })
        :pause => wait(300ms)
      }
    }

    main_host().edit_disk(disk => { (disk.failing_changes, disk.failing_syncs) = ([], 0) })
    if recovers {
      end_outage()
      wait(300ms)
      expect reserve_size() == reserve_bytes
    }

    exit_code = finish(process)
    lines = whole_lines(log_text())
    audit(lines, sent)
    expect exit_code == if lines.any(line => line.starts_with("! lost")) { 1 } else { 0 }
  })
}

fn flood_during_outage(process: HostProcess, sent: [Text]) {
  set_free_bytes(60)
  send(process, sent.join("\n") + "\n")
  end_outage()
}

// Disk errors and power cuts are tried apart. A kill just after a failed sync leaves bytes that
// read back but that a later power cut loses. Only copying the log would cure that, and needs
// space.
test "after any fault, a run either has its full account or is followed by a gap" {
  check_account_or_gap(left_out: [:power_loss])
}

test "the same holds after a power cut" { check_account_or_gap(left_out: [:error]) }

fn without_zeroed_lines(text: Str) -> Text {
  text.split('\n').filter(line => not line.bytes.has(0)).join("\n")
}

fn check_account_or_gap(left_out: [sim.FaultKind]) {
  sent: List<Text> = ["a info one", "a error two"] + List.filled(7, "b debug noise")
  with_tool(() => {
    exit_code = simulate(except: left_out, () => {
      process = start_writer("--buffer 1K")
      flood_during_outage(process, sent)
      finish(process)
    })

    had_started = not log_text().is_empty()
    expect run_command("logs --reserve {reserve_bytes}", input: "c info later\n").exit_code == 0

    // A power cut can leave zeros inside the batch that was being synced.
    may_be_torn = exit_code == 137 and not left_out.has(:power_loss)
    lines = whole_lines(if may_be_torn { without_zeroed_lines(log_text()) } else { log_text() })
    (earlier, later) = (lines[..lines.size - 3], lines[lines.size - 3..])
    expect later == ["! start", "1 c info later", "! stop received=1 written=1 dropped=0"]

    has_gap = earlier.last() is some(line) and line.starts_with("! gap")
    if exit_code is some(0 | 1) or (had_started and not has_gap) {
      audit(earlier[..earlier.size - (if has_gap { 1 } else { 0 })], sent)
    }
  })
}

test "input that breaks off is marked as a gap" {
  with_tool(() => {
    result = simulate(replay: "short_reads(stdin, 1), error(Stdin.read, 2, failed(other))", () => {
      process = start_writer()
      send(process, "a info one\n")
      finish(process)
    })

    expect result == 2
    _ = start_writer()
    expect whole_lines(log_text())[3].starts_with("! gap")
  })
}
