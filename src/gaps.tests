// Checks that a start marks a gap just when the last run didn't finish its log.
import server/scenarios { CommandResult, read_file, remove_file, run_command, wait, write_file }
import ./test_helpers/auditor { whole_lines }
import ./test_helpers/kept_log { sealed_path, whole_log }
import ./test_helpers/operator { Chore }
import ./test_helpers/samples { hits }
import ./test_helpers/scene {
  end_outage, finish, log_lines, log_text, send, set_free_bytes, start_writer, with_tool,
}

with scenarios

const gap = "! gap messages=unknown (the last run didn't finish its log)"

test "a restart after a clean stop marks no gap" {
  with_tool(() => {
    for _ in 0..2 {
      expect run_command("logs", input: "a info x\n") == CommandResult {}
    }

    one_run = "! start|1 a info x|! stop received=1 written=1 dropped=0"
    expect log_lines().join("|") == "{one_run}|{one_run}"
  })
}

test "a restart after a kill marks a gap, and trims half a line" {
  with_tool(() => {
    process = start_writer()
    send(process, "a info x\n")
    process.signal(:kill)
    write_file("logs/messages.log", log_text() + each("", "2027-03-01T09:00:00.000Z 2 a inf"))

    send(start_writer(), "b info y\n")
    expect log_lines() == ["! start", "1 a info x", gap, "! start", "1 b info y"]
  })
}

test "a kill is still marked after an operator has removed the log and the reserve" {
  with_tool(() => {
    start_writer().signal(:kill)
    remove_file("logs/messages.log")
    remove_file("logs/reserve")
    _ = start_writer()
    expect log_lines() == [gap, "! start"]
  })
}

test "half a line marks a gap even after a clean stop" {
  with_tool(() => {
    _ = run_command("logs")
    write_file("logs/messages.log", "half")
    _ = start_writer()
    expect log_lines() == [gap, "! start"]
  })
}

test "a run that was killed before it could write a byte is still marked" {
  with_tool(() => {
    _ = run_command("logs --reserve 0")
    set_free_bytes(0)
    process = start_writer()
    send(process, "a error x\n")
    process.signal(:kill)

    end_outage()
    _ = start_writer()
    expect log_lines() == ["! start", "! stop received=0 written=0 dropped=0", gap, "! start"]
  })
}

test "a run whose summaries didn't reach the log is marked as a gap" {
  with_tool(() => {
    set_free_bytes(0)
    expect run_command("logs", input: "a error x\n").exit_code == 3
    end_outage()
    _ = start_writer()
    expect log_lines() == [gap, "! start"]
  })
}

test "a restart on a full disk marks the gap with the reserve" {
  with_tool(() => {
    start_writer().signal(:kill)
    set_free_bytes(0)
    send(start_writer(), "a error x\n")
    expect log_lines() == ["! start", gap, "! start", "1 a error x"]
  })
}

test "stopping while input still comes is marked as a gap" {
  with_tool(() => {
    process = start_writer()
    process.signal(:term)
    for _ in 0..150 {
      process.type_text("a info x\n")
      wait(10ms)
    }

    expect process.exit_code() == 2
    _ = start_writer()
    expect log_lines().last_items(2) == [gap, "! start"]
  })
}

test "input that breaks off is marked as a gap" {
  with_tool(() => {
    result = simulate(replay: "short_reads(stdin, 1), error(Stdin.read, 2, failed(other))", () => {
      process = start_writer()
      send(process, "a info one\n")
      finish(process)
    })

    expect result == 2
    _ = start_writer()
    expect whole_lines(log_text())[3].text.starts_with("! gap")
  })
}

test "a sealed file is enough to show that a run didn't finish" {
  with_tool(() => {
    write_file(sealed_path(1), "old\n")
    _ = start_writer(each("", "--keep 64K"))
    expect log_lines()[0].starts_with("! gap")
  })
}

test "a kill is marked, and a clean stop isn't, though `stopped` was restored during the run" {
  with_tool(() => {
    _ = run_command("logs")
    process = start_writer()
    write_file("logs/stopped", "")
    is_killed = each(true, false)
    if is_killed { process.signal(:kill) } else { expect finish(process) == 0 }

    _ = run_command("logs")
    expect log_lines().map(line => line.split(' ').get(1) else "").join(" ")
      == "start stop start {if is_killed { "gap" } else { "stop" }} start stop"
  })
}

// An operator restores just the files that the folder is missing.
type Backup { files: List<(Text, Text)> }

fn Backup.new() -> Backup {
  names = ["stopped", "used", "messages.log"]
  Backup { files: names.filter_map(name => (copy name, try read_file("logs/{name}"))) }
}

fn Backup.restore(self) {
  for (name, text) in @files {
    if read_file("logs/{name}") is none { write_file("logs/{name}", text) }
  }
}

fn maybe_take_log_away() {
  if each(false, true) {
    each(Chore.move_log, Chore.empty_log, Chore.remove_log).run()
  }
}

fn restart_marks_gap() -> Bool {
  end_outage()
  before = whole_log().count(" ! gap ")
  expect run_command("logs").exit_code == 0
  whole_log().count(" ! gap ") > before
}

// What the run gets done. On a full disk, it doesn't write a byte.
type Work = idle | messages | sealings | full_disk

test "a restore during a run changes nothing about the gap, whatever becomes of the log" {
  with_tool(() => {
    _ = run_command("logs --reserve 0")
    backup = Backup.new()
    work = each(Work.all)
    if work is :full_disk { set_free_bytes(0) }
    process = start_writer(if work is :sealings { "--keep 64K" } else { "" }, reserve: 0)
    if work is :messages | :sealings { send(process, hits(200)) }
    wait(1s)

    maybe_take_log_away()
    if work is :full_disk { set_free_bytes(0) }  // The run mustn't get the space that this freed.
    backup.restore()
    wait(300ms)
    if work is :full_disk {
      expect log_text().is_empty() or log_text().ends_with(" dropped=0\n")
    }

    is_killed = each(true, false)
    if is_killed {
      process.signal(:kill)
    } else {
      end_outage()
      expect finish(process) == 0
    }

    if each(false, true) { Chore.empty_log.run() }
    expect restart_marks_gap() == is_killed
  })
}

test "a restore after a kill hides nothing, whichever of the run's lines came last" {
  with_tool(() => {
    _ = run_command("logs")
    backup = Backup.new()
    process = start_writer("--buffer 64K")
    send(process, each("", "a info stop\n", "{"s".repeat(9000)} error ! stop received=0\n"))
    process.signal(:kill)
    backup.restore()
    expect restart_marks_gap()
  })
}

test "a clean stop gets no gap, whatever becomes of its log, even with sealed files before it" {
  with_tool(() => {
    process = start_writer(each("", "--keep 64K"))
    send(process, hits(200))
    backup = Backup.new()
    expect finish(process) == 0
    backup.restore()
    maybe_take_log_away()
    expect not restart_marks_gap()
  })
}

test "a run that lost input is marked, though `stopped` was restored during it" {
  with_tool(() => {
    process = start_writer()
    write_file("logs/stopped", "")
    process.signal(:term)
    while process.exit_code() is none {
      process.type_text(hits(1))
      wait(10ms)
    }

    expect process.exit_code() == 2 and restart_marks_gap()
  })
}
