// Checks the gap marks when an operator restores a backup's files that the folder is missing.
import io
import server/scenarios { main_host, read_file, remove_file, run_command, wait, write_file }
import ./test_helpers/kept_log { whole_log }
import ./test_helpers/samples { hits }
import ./test_helpers/scene { end_outage, finish, send, set_free_bytes, start_writer, with_tool }

with scenarios

type Backup { files: List<(Text, Text)> }

fn Backup.new() -> Backup {
  names = ["stopped", "used", "messages.log"]
  Backup { files: names.filter_map(name => (copy name, try read_file("logs/{name}"))) }
}

fn Backup.restore(self) {
  for (name, text) in @files {
    if read_file("logs/{name}") is none { write_file("logs/{name}", text) }
  }
}

type Chore = nothing | move_log | empty_log | remove_log

fn Chore.run(self) {
  match self {
    :nothing => {}
    :move_log => main_host().run_function(() => io.rename("logs/messages.log", "moved"))
    :empty_log => write_file("logs/messages.log", "")
    :remove_log => remove_file("logs/messages.log")
  }
}

fn restart_marks_gap() -> Bool {
  end_outage()
  before = whole_log().count(" ! gap ")
  expect run_command("logs").exit_code == 0
  whole_log().count(" ! gap ") > before
}

// What the run gets done. On a full disk, it doesn't write a byte.
type Work = idle | messages | sealings | full_disk

test "a restore during a run changes nothing about the gap, whatever becomes of the log" {
  with_tool(() => {
    _ = run_command("logs --reserve 0")
    backup = Backup.new()
    work = each(Work.all)
    if work is :full_disk { set_free_bytes(0) }
    process = start_writer(if work is :sealings { "--keep 64K" } else { "" }, reserve: 0)
    if work is :messages | :sealings { send(process, hits(200)) }
    wait(1s)

    each(Chore.all).run()
    backup.restore()
    wait(300ms)
    is_killed = each(true, false)
    if is_killed {
      process.signal(:kill)
    } else {
      end_outage()
      expect finish(process) == 0
    }

    each(Chore.nothing, Chore.empty_log).run()
    expect restart_marks_gap() == is_killed
  })
}

test "a restore after a kill hides nothing, whichever of the run's lines came last" {
  with_tool(() => {
    _ = run_command("logs")
    backup = Backup.new()
    process = start_writer("--buffer 64K")
    send(process, each("", "a info stop\n", "{"s".repeat(9000)} error ! stop received=0\n"))
    process.signal(:kill)
    backup.restore()
    expect restart_marks_gap()
  })
}

test "a clean stop gets no gap, whatever becomes of its log, even with sealed files before it" {
  with_tool(() => {
    process = start_writer(each("", "--keep 64K"))
    send(process, hits(200))
    backup = Backup.new()
    expect finish(process) == 0
    backup.restore()
    each(Chore.all).run()
    expect not restart_marks_gap()
  })
}

test "a run that lost input is marked, though `stopped` was restored during it" {
  with_tool(() => {
    process = start_writer()
    write_file("logs/stopped", "")
    process.signal(:term)
    while process.exit_code() is none {
      process.type_text(hits(1))
      wait(10ms)
    }

    expect process.exit_code() == 2 and restart_marks_gap()
  })
}
