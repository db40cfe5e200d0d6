// These tests run the real main on a simulated machine.
import server/scenarios { CommandResult, main_host, remove_file, run_command, wait, write_file }
import ./test_helpers/samples { span }
import ./test_helpers/scene {
  end_outage, finish, log_lines, log_text, message_lines, reserve_bytes, reserve_size, send,
  set_free_bytes, start_writer, summaries, with_tool,
}

with scenarios

test "on a healthy disk, messages are written in order" {
  with_tool(() => {
    expect run_command("logs", input: "a debug one\nb error two\nthree") == CommandResult {}
    expect message_lines() == ["1 a debug one", "2 b error two", "3 - info three"]
  })
}

test "other loggers' severities are written under the writer's names" {
  with_tool(() => {
    names = ["Trace", "notice", "ERR", "panic", "crit", "critical", "alert", "emerg"]
    expect run_command("logs", input: names.map(name => "a {name} x\n").join(""))
      == CommandResult {}
    expect message_lines()
      == ["1 a debug x", "2 a info x"] + span(3, 8).map(number => "{number} a error x")
  })
}

test "a burst that's larger than the buffer loses nothing on a healthy disk" {
  with_tool(() => {
    expect run_command("logs --buffer 1K", input: "a debug x\n".repeat(100)) == CommandResult {}
    expect message_lines().size == 100
  })
}

test "the longest name and text fit in the smallest buffer" {
  with_tool(() => {
    input = "{"s".repeat(250)} error {"x".repeat(1000)}\n"
    expect run_command("logs --buffer 1K", input: input) == CommandResult {}
    expect message_lines().sum(line => line.count("x")) == 1000
  })
}

test "a line that didn't count is taken back, even if the outage allows no more writes" {
  with_tool(() => {
    process = start_writer()

    // The write works, but its sync fails, and so does the first try at taking it back.
    main_host().edit_disk(disk => { disk.failing_changes = [1, 0] })
    send(process, "a info x\n")
    expect message_lines() == ["1 a info x"]

    remove_file("logs/reserve")
    set_free_bytes(0)
    wait(300ms)
    expect message_lines().is_empty()
  })
}

test "a torn line is trimmed, and is written whole when space returns" {
  with_tool(() => {
    process = start_writer()
    set_free_bytes(50)
    send(process, "a info one\na info two\n")
    expect message_lines() == ["1 a info one"] and log_text().ends_with("\n")

    end_outage()
    expect message_lines() == ["1 a info one", "2 a info two"]
    expect finish(process) == 0
  })
}

test "an outage sheds the noisy service's debug messages, and then says so" {
  with_tool(() => {
    process = start_writer("--buffer 1K")
    set_free_bytes(0)
    send(process, "calm debug x\nloud warn x\n" + "loud debug x\n".repeat(7))
    end_outage()
    expect summaries() == ["service=loud severity=debug messages=4 bytes=160"]
    expect message_lines()
      == ["1 calm debug x", "2 loud warn x", "7 loud debug x", "8 loud debug x", "9 loud debug x"]
    expect finish(process) == 1
  })
}

test "if the log never takes the summaries, they go to standard error" {
  with_tool(() => {
    process = start_writer()
    main_host().edit_disk(disk => { disk.fullness = :full })
    send(process, "a error x\n")
    expect finish(process) == 3
    expect process.stderr().contains("! lost service=a severity=error messages=1 bytes=37 first=")
  })
}

test "errors get through a full disk on the reserve, which is then rebuilt" {
  with_tool(() => {
    process = start_writer()
    expect reserve_size() == reserve_bytes
    set_free_bytes(0)
    send(process, "a info before\na error boom\na info after\n")
    wait(5s)
    expect message_lines() == ["2 a error boom"] and reserve_size() == reserve_bytes - 4096

    end_outage()
    expect message_lines() == ["2 a error boom", "1 a info before", "3 a info after"]
    expect reserve_size() == reserve_bytes
    expect finish(process) == 0
  })
}

test "neither a flood nor its summaries eat the reserve between errors" {
  with_tool(() => {
    process = start_writer("--buffer 1K")
    set_free_bytes(0)
    for _ in 0..30 {
      send(process, "a error boom\n" + "b debug x\n".repeat(10))
      wait(250ms)
    }

    expect message_lines().size == 30 and summaries().is_empty()
    expect reserve_size() == reserve_bytes - 4096
  })
}

test "when a little space returns, the summaries come first, and then the reserve" {
  with_tool(() => {
    process = start_writer("--buffer 4K")
    set_free_bytes(0)
    send(process, "a error {"x".repeat(900)}\n".repeat(12) + "b debug x\n".repeat(30))
    expect reserve_size() == reserve_bytes - 3 * 4096

    set_free_bytes(2 * 4096 + 500)
    wait(300ms)
    expect summaries().size == 1 and reserve_size() == reserve_bytes - 4096
    expect message_lines().size == 12
  })
}

test "errors leave enough of the reserve to say what was lost" {
  with_tool(() => {
    process = start_writer()
    set_free_bytes(0)
    send(process, "a error {"x".repeat(900)}\n".repeat(40))
    wait(1s)
    expect reserve_size() == reserve_bytes / 8 * 5 and message_lines().size == 13
    expect finish(process) == 1
    expect reserve_size() == reserve_bytes / 4 and message_lines().size == 26
    expect summaries() == ["service=a severity=error messages=14 bytes=13118"]
  })
}

test "at the end, the reserve saves the most important of what's waiting" {
  with_tool(() => {
    process = start_writer()
    set_free_bytes(0)
    send(process, "a debug {"x".repeat(9000)}\na warn {"x".repeat(9000)}\n")
    expect finish(process) == 1
    expect message_lines().map(line => copy line.first_bytes(8)) == ["2 a warn"]
    expect summaries() == ["service=a severity=debug messages=1 bytes=9036"]
  })
}

test "at the end, a flood doesn't take the reserve from a quiet service that came after it" {
  with_tool(() => {
    process = start_writer()
    set_free_bytes(0)
    send(process, "loud info {"x".repeat(900)}\n".repeat(30) + "calm info {"x".repeat(900)}\n")
    expect finish(process) == 1
    expect summaries() == ["service=loud severity=info messages=14 bytes=13146"]
    expect message_lines().map(line => line.cut(' ').0.to_int() else 0) == [31] + span(1, 16)
  })
}

test "the reserve isn't given up for a failure that space wouldn't cure" {
  with_tool(() => {
    process = start_writer()
    main_host().edit_disk(disk => { disk.max_file_size = 10 })
    send(process, "a error boom\n")
    expect message_lines().is_empty() and reserve_size() == reserve_bytes
  })
}

test "a reserve that can't be made doesn't hold up the log" {
  with_tool(() => {
    main_host().edit_disk(disk => { disk.max_file_size = 1000 })
    result = run_command("logs", input: "a info x\n")
    expect result.exit_code == 0 and result.stderr.contains("without a whole reserve")
    expect message_lines() == ["1 a info x"]
  })
}

test "it starts even if the folder's first sync fails" {
  with_tool(() => {
    main_host().edit_disk(disk => { disk.failing_syncs = 1 })
    expect run_command("logs", input: "a info x\n").exit_code == 0
    expect message_lines() == ["1 a info x"]
  })
}

test "of several writers that start at once, one gets the folder" {
  with_tool(() => {
    processes = List.filled_by(3, _ => scenarios.start_command("logs"))
    wait(1s)
    refused = processes.filter(process => process.exit_code() == 2)
    expect refused.size == 2 and log_lines() == ["! start"]
    expect refused.all(process => process.stderr().contains("another writer"))
  })
}

test "a folder that can't be used is refused at the start" {
  with_tool(() => {
    write_file(each("logs", "logs/messages.log/x"), "")
    expect run_command("logs").exit_code == 2
  })
}

test "a wrong command line is refused" {
  with_tool(() => {
    expect run_command(
      each("", "logs --buffer 1023", "logs --buffer big", "logs --linger=-1s")
    ).exit_code == 2
  })
}
