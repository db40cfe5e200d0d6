// Checks the loss summaries of whole runs in which very many services lose messages.
import server/scenarios { main_host, wait }
import ./test_helpers/auditor { whole_lines }
import ./test_helpers/scene {
  end_outage, finish, log_text, send, set_free_bytes, start_writer, summaries, with_tool,
}

with scenarios

test "lines that each name a new service get 500 summaries, and one for the others" {
  with_tool(() => {
    process = start_writer("--buffer 1M", 4 << 20)
    set_free_bytes(0)
    stamped = List.filled_by(100_000, i => "09:00:{i.zero_pad(7)} INFO hello\n")
    process.type_text(stamped.join("") + "db debug x\n".repeat(10_000))
    wait(1s)
    end_outage()
    expect finish(process) == 1

    found = summaries()
    expect found.size == 502
    expect found.count(summary => summary.contains(" severity=info messages=1 ")) == 500
    expect found.any(summary => summary.starts_with("service=db severity=debug messages=10000 "))
    expect found[501].starts_with("others severity=info messages=")

    lines = whole_lines(log_text())
    reported = lines.filter(line => line.text.starts_with("! lost "))
    expect reported.sum(line => line.count("messages")) == lines.last()?.count("dropped")
  })
}

test "a name of more than 255 bytes is counted with the others, and the name `others` isn't" {
  with_tool(() => {
    process = start_writer("--buffer 2K")
    set_free_bytes(0)
    for name in ["a".repeat(255), "b".repeat(256), "others"] { send(process, "{name} debug x\n") }
    send(process, "c info {"x".repeat(340)}\n".repeat(4))
    end_outage()
    expect summaries() == [
      "service={"a".repeat(255)} severity=debug messages=1 bytes=291",
      "service=others severity=debug messages=1 bytes=42",
      "others severity=debug messages=1 bytes=292",
    ]
  })
}

test "on standard error, the others' summary comes after the named ones" {
  with_tool(() => {
    process = start_writer("--linger 0s")
    main_host().edit_disk(disk => { disk.fullness = :full })
    send(process, "{"b".repeat(256)} debug x\na warn x\n")
    expect finish(process) == 3
    said = process.stderr().lines().last_items(3).map(line => copy line)
    expect said[0].contains(" ! lost service=a severity=warn messages=1 bytes=36 first=")
    expect said[1].contains(" ! lost others severity=debug messages=1 bytes=292 first=")
  })
}

fn Losses.lose(edit self, service: Str, severity: Severity = :info, second: Int = 0) {
  @add(Message.new(1, Tags { service, severity }, Moment.from_seconds(second), "x"))
}

fn Losses.count_of(self, service: Text?, severity: Severity = :info) -> Int {
  @counts.get(Account { service, severity })?.messages else 0
}

test "the first 500 of a severity keep their places, until their summaries are written" {
  var owed = Losses.new()
  for number in 0..502 { owed.lose("s{number}") }
  owed.lose("s499")
  owed.lose("s501", :warn)
  expect (owed.count_of("s499"), owed.count_of(none), owed.count_of("s501", :warn)) == (2, 2, 1)

  _ = owed.remove(Account { service: none, severity: :info })
  _ = owed.remove(Account { service: "s0", severity: :info })
  for service in ["s501", "s0"] { owed.lose(service) }
  expect (owed.count_of("s501"), owed.count_of("s0"), owed.count_of(none)) == (1, 0, 1)
}

test "the others' times cover all their messages, in whatever order they were shed" {
  var owed = Losses.new()
  for second in [5, 9, 2, 7] { owed.lose("{second}".repeat(256), second: second) }
  loss = owed.counts[Account { service: none, severity: :info }]
  expect (loss.first.seconds(), loss.last.seconds()) == (2, 9)
}
