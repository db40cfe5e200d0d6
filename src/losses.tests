// Checks the loss summaries of whole runs in which very many services lose messages.
import server/scenarios { wait }
import ./auditor { whole_lines }
import ./main
import ./scene { end_outage, finish, log_lines, log_text, send, set_free_bytes, start_writer }

with scenarios

fn with_tool(steps: fn()) { scenarios.run(main.main, autostart: false, steps) }

// Each summary, as far as its count.
fn summaries() -> List<Text> {
  log_lines().filter_map(line => copy (try line.strip_prefix("! lost ")).cut_text(" bytes=").0)
}

test "lines that each name a new service get 500 summaries, and one for the others" {
  with_tool(() => {
    process = start_writer("--buffer 1M", 4 << 20)
    set_free_bytes(0)
    stamped = List.filled_by(100_000, i => "09:00:{i.zero_pad(7)} INFO hello\n")
    process.type_text(stamped.join("") + "db debug x\n".repeat(10_000))
    wait(1s)
    end_outage()
    expect finish(process) == 1

    found = summaries()
    expect found.size == 502
    expect found.count(summary => summary.ends_with(" severity=info messages=1")) == 500
    expect found.has("service=db severity=debug messages=10000")
    expect found[501].starts_with("others severity=info messages=")

    lines = whole_lines(log_text())
    reported = lines.filter(line => line.text.starts_with("! lost "))
    expect reported.sum(line => line.count("messages")) == lines.last()?.count("dropped")
  })
}

test "a name of more than 255 bytes is counted with the others, and the name `others` isn't" {
  with_tool(() => {
    process = start_writer("--buffer 2K")
    set_free_bytes(0)
    for name in ["a".repeat(255), "b".repeat(256), "others"] { send(process, "{name} debug x\n") }
    send(process, "c info {"x".repeat(340)}\n".repeat(4))
    end_outage()
    expect summaries() == [
      "service={"a".repeat(255)} severity=debug messages=1",
      "service=others severity=debug messages=1",
      "others severity=debug messages=1",
    ]
  })
}
