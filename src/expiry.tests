// Checks which files expire and what their records say, in whole runs on a healthy disk.
import time
import server/scenarios { read_file, run_command, write_file }
import ./test_helpers/kept_log {
  all_lines, expiries, message_numbers, run_keeping, sealed_files, sealed_numbers, sealed_path,
  total, whole_log,
}
import ./test_helpers/samples { hits, root_cause, span }
import ./test_helpers/scene { log_lines, log_text, with_tool }

with scenarios

test "a flood stays within the size, run after run, and other files are left alone" {
  with_tool(() => {
    run_keeping(hits(10_000))
    expect sealed_numbers() == span(139, 152) and whole_log().size == 58_577
    expect message_numbers() == span(9061, 10_000) and total("messages") == 9060
    expect log_lines().last() == "! stop received=10000 written=10000 dropped=0"

    others = ["logs/notes.txt", "logs/messages.000200.log.gz"]
    filler = "x".repeat(1 << 20)
    for path in others { write_file(path, filler) }
    run_keeping(hits(10_000))
    expect others.all(path => read_file(path) == filler)
    expect sealed_numbers() == span(292, 305) and total("messages") == 19_035

    (sealed, unsealed) = (sealed_files(), log_text())
    expect run_command("logs", input: hits(10_000)).exit_code == 0
    expect sealed_files() == sealed and log_text().strip_prefix(unsealed)?.count("\n") == 10_002
  })
}

test "a flood doesn't push out the error that explains it, even after a restart" {
  with_tool(() => {
    run_keeping(root_cause + hits(10_000))
    expect sealed_numbers() == [1] + span(140, 152)
    expect total("messages") == 9054 and total("errors") == 0

    run_keeping(hits(10_000))
    expect sealed_numbers()[0] == 1
  })
}

test "files with errors keep at most half of the size" {
  with_tool(() => {
    run_keeping(root_cause.repeat(2000) + hits(10_000))
    expect sealed_numbers() == span(22, 29) + span(177, 182)
    expect total("messages") == 11_032 and total("errors") == 1501
  })
}

test "a huge log from a run without --keep expires whole, after the start record" {
  with_tool(() => {
    expect run_command("logs", input: root_cause + hits(2000)).exit_code == 0
    times = all_lines().map(line => time.format_ms(line.at))
    run_keeping("")
    expect all_lines().map(line => copy line.text) == [
      "! start",
      "! expired file=messages.000001.log messages=2001 errors=1 first={times[0]} "
        + "last={times[2002]} total_messages=2001 total_errors=1 total_lost=0 total_gaps=0",
      "! stop received=0 written=0 dropped=0",
    ]

    // Only the record now shows that the number 1 was used.
    run_keeping(hits(100))
    expect sealed_numbers() == [2]
  })
}

test "a lower --keep expires the larger files of an earlier run whole" {
  with_tool(() => {
    run_keeping(hits(3000), "1M")
    run_keeping("")
    expect expiries().map(line => copy line.field("file"))
      == ["messages.000001.log", "messages.000002.log"]
    expect total("messages") == 2238
    expect sealed_numbers() == [3] and message_numbers() == span(2239, 3000)
    expect not log_text().contains(" web debug ")
  })
}

test "the totals are carried on from a record in a sealed file, and past a run without --keep" {
  with_tool(() => {
    run_keeping(hits(2000))
    expect run_command("logs", input: hits(100)).exit_code == 0
    run_keeping(hits(2000), "1M")
    expect not log_text().contains("! expired")

    run_keeping("")
    expect message_numbers().size + total("messages") == 4100 and whole_log().size <= 65_536
  })
}

test "a number is above all that records name, and not just the newest" {
  with_tool(() => {
    counts = "messages=0 errors=0 first=none last=none"
    totals = "total_messages=0 total_errors=0 total_lost=0 total_gaps=0"
    old_lines = ["000040", "000002"].map(number => {
      "2027-01-01T00:00:00.000Z ! expired file=messages.{number}.log {counts} {totals}\n"
    })

    write_file("logs/messages.log", old_lines.join(""))
    run_keeping(hits(100))
    expect sealed_numbers() == [41]
  })
}

test "a number isn't used again after the newest file has expired" {
  with_tool(() => {
    write_file(sealed_path(7), "not the writer's\n".repeat(4000))
    run_keeping(hits(100))
    expect sealed_numbers() == [8]
    expect expiries()[0].text.contains(" messages=0 errors=0 first=none last=none ")
  })
}
