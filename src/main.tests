// Checks how a run starts, and what it writes on a healthy disk.
import file_details
import io
import server/scenarios { CommandResult, main_host, run_command, wait, write_file }
import ./test_helpers/kept_log { run_keeping }
import ./test_helpers/samples { hits, span }
import ./test_helpers/scene {
  finish, log_lines, log_text, message_lines, send, start_writer, with_tool,
}

with scenarios

test "on a healthy disk, messages are written in order" {
  with_tool(() => {
    expect run_command("logs", input: "a debug one\nb error two\nthree") == CommandResult {}
    expect message_lines() == ["1 a debug one", "2 b error two", "3 - info three"]
  })
}

test "other loggers' severities are written under the writer's names" {
  with_tool(() => {
    names = ["Trace", "notice", "ERR", "panic", "crit", "critical", "alert", "emerg"]
    expect run_command("logs", input: names.map(name => "a {name} x\n").join(""))
      == CommandResult {}
    expect message_lines()
      == ["1 a debug x", "2 a info x"] + span(3, 8).map(number => "{number} a error x")
  })
}

test "a burst that's larger than the buffer loses nothing on a healthy disk" {
  with_tool(() => {
    expect run_command("logs --buffer 1K", input: "a debug x\n".repeat(100)) == CommandResult {}
    expect message_lines().size == 100
  })
}

test "the longest name and text fit in the smallest buffer" {
  with_tool(() => {
    input = "{"s".repeat(250)} error {"x".repeat(1000)}\n"
    expect run_command("logs --buffer 1K", input: input) == CommandResult {}
    expect message_lines().sum(line => line.count("x")) == 1000
  })
}

test "the writer starts even if the folder's first sync fails" {
  with_tool(() => {
    main_host().edit_disk(disk => { disk.failing_syncs = 1 })
    expect run_command("logs", input: "a info x\n").exit_code == 0
    expect message_lines() == ["1 a info x"]
  })
}

test "wherever in a start the syncs begin to fail, the writer holds the folder and waits" {
  with_tool(() => {
    if each(false, true) { expect run_command("logs --reserve 0").exit_code == 0 }
    good_syncs = each(0..8)
    main_host().edit_disk(disk => { disk.syncs_before_failure = good_syncs })
    process = start_writer()
    send(process, "a error x\n")
    expect process.exit_code() is none
    expect run_command("logs").stderr.contains("another writer")

    is_killed = each(false, true)
    if is_killed { process.signal(:kill) }
    main_host().edit_disk(disk => { disk.syncs_before_failure = none })
    if not is_killed {
      expect finish(process) == 0 and log_text().count(" 1 a error x\n") == 1
    }

    _ = start_writer()
    expect log_text().contains(" ! gap ") == is_killed
  })
}

test "of several writers that start at once, one gets the folder" {
  with_tool(() => {
    processes = List.filled_by(3, _ => scenarios.start_command("logs"))
    wait(1s)
    refused = processes.filter(process => process.exit_code() == 2)
    expect refused.size == 2 and log_lines() == ["! start"]
    expect refused.all(process => process.stderr().contains("another writer"))
  })
}

test "a folder that can't be used is refused at the start" {
  with_tool(() => {
    write_file(each("logs", "logs/messages.log/x"), "")
    expect run_command("logs").exit_code == 2
  })
}

test "a folder that's a link stays one, and the real folder gets the files" {
  with_tool(() => {
    main_host().run_function(() => {
      io.make_folders("real")
      file_details.make_symlink("real", "logs")
    })

    run_keeping(hits(100))
    main_host().run_function(() => {
      expect file_details.link_target("logs") == "real".bytes
      expect io.list_names("real")
        == ["messages.000001.log", "messages.log", "reserve", "stopped", "used"]
    })
  })
}

test "a wrong command line is refused" {
  with_tool(() => {
    expect run_command(
      each("", "logs --buffer 1023", "logs --buffer big", "logs --linger=-1s")
    ).exit_code == 2
  })
}
