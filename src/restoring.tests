// Checks the gap marks when an operator restores a backup's files that the folder is missing.
import server/scenarios { read_file, run_command, wait, write_file }
import ./test_helpers/kept_log { whole_log }
import ./test_helpers/operator { Chore }
import ./test_helpers/samples { hits }
import ./test_helpers/scene {
  end_outage, finish, log_text, send, set_free_bytes, start_writer, with_tool,
}

with scenarios

type Backup { files: List<(Text, Text)> }

fn Backup.new() -> Backup {
  names = ["stopped", "used", "messages.log"]
  Backup { files: names.filter_map(name => (copy name, try read_file("logs/{name}"))) }
}

fn Backup.restore(self) {
  for (name, text) in @files {
    if read_file("logs/{name}") is none { write_file("logs/{name}", text) }
  }
}

fn maybe_take_log_away() {
  if each(false, true) {
    each(Chore.move_log, Chore.empty_log, Chore.remove_log).run()
  }
}

fn restart_marks_gap() -> Bool {
  end_outage()
  before = whole_log().count(" ! gap ")
  expect run_command("logs").exit_code == 0
  whole_log().count(" ! gap ") > before
}

// What the run gets done. On a full disk, it doesn't write a byte.
type Work = idle | messages | sealings | full_disk

test "a restore during a run changes nothing about the gap, whatever becomes of the log" {
  with_tool(() => {
    _ = run_command("logs --reserve 0")
    backup = Backup.new()
    work = each(Work.all)
    if work is :full_disk { set_free_bytes(0) }
    process = start_writer(if work is :sealings { "--keep 64K" } else { "" }, reserve: 0)
    if work is :messages | :sealings { send(process, hits(200)) }
    wait(1s)

    maybe_take_log_away()
    if work is :full_disk { set_free_bytes(0) }  // The run mustn't get the space that this freed.
    backup.restore()
    wait(300ms)
    if work is :full_disk {
      expect log_text().is_empty() or log_text().ends_with(" dropped=0\n")
    }

    is_killed = each(true, false)
    if is_killed {
      process.signal(:kill)
    } else {
      end_outage()
      expect finish(process) == 0
    }

    if each(false, true) { Chore.empty_log.run() }
    expect restart_marks_gap() == is_killed
  })
}

test "a restore after a kill hides nothing, whichever of the run's lines came last" {
  with_tool(() => {
    _ = run_command("logs")
    backup = Backup.new()
    process = start_writer("--buffer 64K")
    send(process, each("", "a info stop\n", "{"s".repeat(9000)} error ! stop received=0\n"))
    process.signal(:kill)
    backup.restore()
    expect restart_marks_gap()
  })
}

test "a clean stop gets no gap, whatever becomes of its log, even with sealed files before it" {
  with_tool(() => {
    process = start_writer(each("", "--keep 64K"))
    send(process, hits(200))
    backup = Backup.new()
    expect finish(process) == 0
    backup.restore()
    maybe_take_log_away()
    expect not restart_marks_gap()
  })
}

test "a run that lost input is marked, though `stopped` was restored during it" {
  with_tool(() => {
    process = start_writer()
    write_file("logs/stopped", "")
    process.signal(:term)
    while process.exit_code() is none {
      process.type_text(hits(1))
      wait(10ms)
    }

    expect process.exit_code() == 2 and restart_marks_gap()
  })
}
