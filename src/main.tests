// These tests run the real main on a simulated machine.
import server/scenarios { CommandResult, main_host, run_command, wait }
import ./scene { end_outage, finish, log_lines, log_text, send, set_free_bytes, start_writer }

with scenarios

fn with_tool(steps: fn()) { scenarios.run(main, autostart: false, steps) }

fn message_lines() -> List<Text> { log_lines().filter(line => not line.starts_with("!")) }
fn loss_lines() -> List<Text> { log_lines().filter(line => line.starts_with("! lost")) }

test "on a healthy disk, messages are written in order" {
  with_tool(() => {
    expect run_command("logs", input: "a debug one\nb error two\nthree") == CommandResult {}
    expect message_lines() == ["1 a debug one", "2 b error two", "3 - info three"]
  })
}

test "a burst that's larger than the buffer loses nothing on a healthy disk" {
  with_tool(() => {
    expect run_command("logs --buffer 1K", input: "a debug x\n".repeat(100)) == CommandResult {}
    expect message_lines().size == 100
  })
}

test "a torn line is trimmed, and is written whole when space returns" {
  with_tool(() => {
    process = start_writer()
    set_free_bytes(50)
    send(process, "a info one\na info two\n")
    expect message_lines() == ["1 a info one"] and log_text().ends_with("\n")

    end_outage()
    expect message_lines() == ["1 a info one", "2 a info two"]
    expect finish(process) == 0
  })
}

test "an outage sheds the noisy service's debug messages, and then says so" {
  with_tool(() => {
    process = start_writer("--buffer 1K")
    set_free_bytes(0)
    send(process, "calm debug x\nloud warn x\n" + "loud debug x\n".repeat(7))
    end_outage()
    expect loss_lines() == ["! lost service=loud severity=debug messages=4 bytes=160"]
    expect message_lines()
      == ["1 calm debug x", "2 loud warn x", "7 loud debug x", "8 loud debug x", "9 loud debug x"]
    expect finish(process) == 1
  })
}

test "at the end of the input it waits a while for space" {
  with_tool(() => {
    process = start_writer("--linger 10s")
    set_free_bytes(0)
    send(process, "a info x\n")
    process.close_input()
    wait(9s)
    end_outage()
    expect process.exit_code() == 0 and message_lines() == ["1 a info x"]
  })
}

test "if the log never takes the summaries, they go to standard error" {
  with_tool(() => {
    process = start_writer()
    main_host().edit_disk(disk => { disk.fullness = :full })
    send(process, "a error x\n")
    expect finish(process) == 3
    expect process.stderr().contains("! lost service=a severity=error messages=1 bytes=37 first=")
  })
}

test "a wrong command line is refused" {
  with_tool(() => {
    expect run_command(
      each("", "logs --buffer 1023", "logs --buffer big", "logs --linger=-1s")
    ).exit_code == 2
  })
}
