// Checks what's written, held back and shed as writes fail, and as space returns.
import server/scenarios { main_host, remove_file, run_command, wait }
import ./test_helpers/scene {
  end_outage, finish, log_text, message_lines, reserve_bytes, reserve_size, send, set_free_bytes,
  start_writer, summaries, with_tool,
}

with scenarios

test "a torn line is trimmed, and is written whole when space returns" {
  with_tool(() => {
    process = start_writer()
    set_free_bytes(50)
    send(process, "a info one\na info two\n")
    expect message_lines() == ["1 a info one"] and log_text().ends_with("\n")

    end_outage()
    expect message_lines() == ["1 a info one", "2 a info two"]
    expect finish(process) == 0
  })
}

test "a line that didn't count is taken back, even if the outage allows no more writes" {
  with_tool(() => {
    process = start_writer()

    // The write works, but its sync fails, and so does the first try at taking it back.
    main_host().edit_disk(disk => { disk.failing_changes = [1, 0] })
    send(process, "a info x\n")
    expect message_lines() == ["1 a info x"]

    remove_file("logs/reserve")
    set_free_bytes(0)
    wait(300ms)
    expect message_lines().is_empty()
  })
}

test "an outage sheds the noisy service's debug messages, and then says so" {
  with_tool(() => {
    process = start_writer("--buffer 1K")
    set_free_bytes(0)
    send(process, "calm debug x\nloud warn x\n" + "loud debug x\n".repeat(7))
    end_outage()
    expect summaries() == ["service=loud severity=debug messages=4 bytes=160"]
    expect message_lines()
      == ["1 calm debug x", "2 loud warn x", "7 loud debug x", "8 loud debug x", "9 loud debug x"]
    expect finish(process) == 1
  })
}

test "errors get through a full disk on the reserve, which is then rebuilt" {
  with_tool(() => {
    process = start_writer()
    expect reserve_size() == reserve_bytes
    set_free_bytes(0)
    send(process, "a info before\na error boom\na info after\n")
    wait(5s)
    expect message_lines() == ["2 a error boom"] and reserve_size() == reserve_bytes - 4096

    end_outage()
    expect message_lines() == ["2 a error boom", "1 a info before", "3 a info after"]
    expect reserve_size() == reserve_bytes
    expect finish(process) == 0
  })
}

test "neither a flood nor its summaries eat the reserve between errors" {
  with_tool(() => {
    process = start_writer("--buffer 1K")
    set_free_bytes(0)
    for _ in 0..30 {
      send(process, "a error boom\n" + "b debug x\n".repeat(10))
      wait(250ms)
    }

    expect message_lines().size == 30 and summaries().is_empty()
    expect reserve_size() == reserve_bytes - 4096
  })
}

test "when a little space returns, the summaries come first, and then the reserve" {
  with_tool(() => {
    process = start_writer("--buffer 4K")
    set_free_bytes(0)
    send(process, "a error {"x".repeat(900)}\n".repeat(12) + "b debug x\n".repeat(30))
    expect reserve_size() == reserve_bytes - 3 * 4096

    set_free_bytes(2 * 4096 + 500)
    wait(300ms)
    expect summaries().size == 1 and reserve_size() == reserve_bytes - 4096
    expect message_lines().size == 12
  })
}

test "the reserve isn't given up for a failure that space wouldn't cure" {
  with_tool(() => {
    process = start_writer()
    main_host().edit_disk(disk => { disk.max_file_size = 10 })
    send(process, "a error boom\n")
    expect message_lines().is_empty() and reserve_size() == reserve_bytes
  })
}

test "a reserve that can't be made doesn't hold up the log" {
  with_tool(() => {
    main_host().edit_disk(disk => { disk.max_file_size = 1000 })
    result = run_command("logs", input: "a info x\n")
    expect result.exit_code == 0 and result.stderr.contains("without a whole reserve")
    expect message_lines() == ["1 a info x"]
  })
}
