// Checks that a file is removed without a new record only to finish its own expiry.
import io
import server/scenarios { main_host, read_file, run_command, write_file }
import ./kept_log {
  expiries, hits, root_cause, run_keeping, sealed_files, sealed_numbers, sealed_path, total,
}
import ./main

with scenarios

fn with_tool(steps: fn()) { scenarios.run(main.main, autostart: false, steps) }

fn move_log_to_file_1() {
  main_host().run_function(() => io.rename("logs/messages.log", "logs/messages.000001.log"))
}

test "a log that's moved to the name of the file that expired last is an ordinary sealed file" {
  with_tool(() => {
    expect run_command("logs", input: hits(30_000)).exit_code == 0
    run_keeping(root_cause.repeat(100), "1M")
    move_log_to_file_1()
    moved = sealed_files()
    run_keeping("", "1M")
    expect sealed_files() == moved and read_file(sealed_path(1))?.size == 5799

    run_keeping(hits(1200), "1M")
    expect sealed_numbers() == [1, 2]
    run_keeping("")
    [_, next] = expiries() else panic("one more file has expired")
    expect next.field("file") == "messages.000002.log"
    expect total("messages") == 30_000 + next.count("messages")
  })
}

test "files that are restored after they expired stay, with no new record" {
  with_tool(() => {
    run_keeping(hits(500))
    backup = sealed_files()
    run_keeping(hits(700))
    expect sealed_numbers()[0] == 4
    for (number, text) in backup[..3] { write_file(sealed_path(number), text) }

    run_keeping("", "1G")
    expect sealed_files()[..3] == backup[..3] and expiries().size == 3
  })
}
