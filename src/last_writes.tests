// Checks what a run saves and reports when it ends on a full disk.
import server/scenarios { main_host, wait }
import ./test_helpers/samples { span }
import ./test_helpers/scene {
  finish, message_lines, reserve_bytes, reserve_size, send, set_free_bytes, start_writer, summaries,
  with_tool,
}

with scenarios

test "at the end, the reserve saves the most important of what's waiting" {
  with_tool(() => {
    process = start_writer()
    set_free_bytes(0)
    send(process, "a debug {"x".repeat(9000)}\na warn {"x".repeat(9000)}\n")
    expect finish(process) == 1
    expect message_lines().map(line => copy line.first_bytes(8)) == ["2 a warn"]
    expect summaries() == ["service=a severity=debug messages=1 bytes=9036"]
  })
}

test "at the end, a flood doesn't take the reserve from a quiet service that came after it" {
  with_tool(() => {
    process = start_writer()
    set_free_bytes(0)
    send(process, "loud info {"x".repeat(900)}\n".repeat(30) + "calm info {"x".repeat(900)}\n")
    expect finish(process) == 1
    expect summaries() == ["service=loud severity=info messages=14 bytes=13146"]
    expect message_lines().map(line => line.cut(' ').0.to_int() else 0) == [31] + span(1, 16)
  })
}

test "errors leave enough of the reserve to say what was lost" {
  with_tool(() => {
    process = start_writer()
    set_free_bytes(0)
    send(process, "a error {"x".repeat(900)}\n".repeat(40))
    wait(1s)
    expect reserve_size() == reserve_bytes / 8 * 5 and message_lines().size == 13
    expect finish(process) == 1
    expect reserve_size() == reserve_bytes / 4 and message_lines().size == 26
    expect summaries() == ["service=a severity=error messages=14 bytes=13118"]
  })
}

test "if the log never takes the summaries, they go to standard error" {
  with_tool(() => {
    process = start_writer()
    main_host().edit_disk(disk => { disk.fullness = :full })
    send(process, "a error x\n")
    expect finish(process) == 3
    expect process.stderr().contains("! lost service=a severity=error messages=1 bytes=37 first=")
  })
}
