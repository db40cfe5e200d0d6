// Checks how --keep cuts the log into files, in whole runs.
import file_details
import server/scenarios { main_host, read_file, remove_file, run_command, wait, write_file }
import ./test_helpers/auditor { whole_lines }
import ./test_helpers/kept_log {
  message_numbers, run_keeping, sealed_files, sealed_numbers, sealed_path, whole_log,
}
import ./test_helpers/samples { hits, span }
import ./test_helpers/scene { deny, finish, log_lines, log_text, send, start_writer, with_tool }

with scenarios

test "the log is sealed before a line would take it past a sixteenth of the size" {
  with_tool(() => {
    run_keeping(hits(100))
    [(1, sealed)] = sealed_files() else panic("just file 1 is sealed")
    lines = whole_lines(sealed)
    expect sealed.size == 4071 and lines[0].text == "! start"
    expect lines.filter_map(line => line.number()) == span(1, 71)
    expect log_lines()
      == span(72, 100).map(number => "{number} web debug GET /some/page 200")
        + ["! stop received=100 written=100 dropped=0"]
  })
}

test "a --keep under 64K is refused" {
  with_tool(() => {
    result = run_command("logs --keep {each(0, 65535)}")
    expect result.exit_code == 2 and result.stderr.contains("--keep has to be at least 64K")
  })
}

test "a file may be filled to the last byte" {
  with_tool(() => {
    over = each(0, 1)
    start_size = "2027-03-01T09:00:00.000Z ! start\n".size
    write_file("logs/stopped", "")
    write_file("logs/messages.log", "\n".repeat(4096 - start_size + over))
    _ = start_writer("--keep 64K")
    expect log_text().size == if over == 0 { 4096 } else { start_size }
  })
}

test "a long line is split at a sixty-fourth of the size, or a quarter of a smaller buffer" {
  with_tool(() => {
    is_small = each(false, true)
    run_keeping("web info {"x".repeat(3000)}\n", if is_small { "64K --buffer 4000" } else { "64K" })
    expected: List<Int> = if is_small { [991, 1000, 1000, 9] } else { [1015, 1024, 961] }
    expect log_lines().map(line => line.count("x")).filter(count => count > 0) == expected
  })
}

test "the longest name and text fit in a file" {
  with_tool(() => {
    run_keeping("{"s".repeat(1020)} err {"x".repeat(5000)}\n")
    expect whole_log().count("x") == 5000 and sealed_files().all(file => file.1.size <= 4096)
  })
}

test "half a line is trimmed before its file is sealed" {
  with_tool(() => {
    write_file("logs/messages.log", "old\n".repeat(2000) + "half")
    run_keeping("")
    expect sealed_files() == [(1, "old\n".repeat(2000))] and log_lines()[0].starts_with("! gap")
  })
}

test "a number is above all that are in the folder, and all that the run has used" {
  with_tool(() => {
    process = start_writer("--keep 64K")
    write_file("{sealed_path(999_998)}/inside", "")
    send(process, hits(150))
    wait(1s)
    expect sealed_numbers() == [999_999, 1_000_000]

    for number in sealed_numbers() { remove_file(sealed_path(number)) }
    send(process, hits(70))
    expect finish(process) == 0 and sealed_numbers() == [1_000_001]
  })
}

test "a file that can't be sealed gets one warning, takes more lines and is sealed later" {
  with_tool(() => {
    process = start_writer("--keep 64K --buffer 1K")
    deny([sealed_path(1)])
    send(process, hits(200))
    wait(5s)
    expect log_lines().size == 201

    deny([])
    if each(false, true) {
      wait(300ms)
      expect sealed_numbers() == [1]
    }

    send(process, hits(1))
    expect finish(process) == 0 and message_numbers() == span(1, 201)
    expect read_file(sealed_path(1))?.count("\n") == 201
    expect process.stderr().lines().size == 1 and process.stderr().contains("--keep")
  })
}

test "a link with a sealed file's name is left alone, and its number is passed over" {
  with_tool(() => {
    expect run_command("logs").exit_code == 0
    notes = "x".repeat(100_000)
    write_file("logs/notes.txt", notes)
    link: Path = "logs/messages.000005.log"
    main_host().run_function(() => file_details.make_symlink("notes.txt", link))

    run_keeping(hits(100))
    expect sealed_numbers() == [6] and read_file("logs/notes.txt") == notes
    expect not whole_log().contains("! expired") and not whole_log().contains("! gap")
    main_host().run_function(() => { expect file_details.link_target(link) == "notes.txt".bytes })
  })
}
