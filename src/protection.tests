// Checks what --protect does, and what it leaves alone, in whole runs.
import system
import server/scenarios { CommandResult, run_command, wait }
import ./test_helpers/kept_log {
  all_lines, message_numbers, run_keeping, sealed_numbers, total, whole_log,
}
import ./test_helpers/samples { hits, root_cause, sign_in, span, timeout, warning }
import ./test_helpers/scene {
  end_outage, finish, log_lines, reserve_size, send, set_free_bytes, start_writer, summaries,
  with_tool,
}

with scenarios

const odd_login = "audit warn odd login\n"

// Nothing can be written until all of the input has arrived, and then space returns.
fn run_through_outage(options: Str, input: Str) {
  process = start_writer("--buffer 4K {options}", reserve: 0)
  set_free_bytes(0)
  send(process, input)
  end_outage()
  expect finish(process) == 1
}

test "a protected message outlasts a flood of warnings" {
  with_tool(() => {
    run_through_outage(
      each("--protect audit", "--protect silent --protect audit"),
      sign_in + warning.repeat(100),
    )
    expect message_numbers() == [1] + span(80, 101)
    expect summaries() == ["service=web severity=warn messages=78 bytes=3268"]
  })
}

test "a protected name has to match exactly" {
  with_tool(() => {
    options = each("--protect Audit", "--protect aud", "--protect 'audit '", "")
    run_through_outage(options, sign_in + warning.repeat(100))
    expect message_numbers() == span(79, 101)
    expect summaries() == [
      "service=audit severity=info messages=1 bytes=55",
      "service=web severity=warn messages=77 bytes=3226",
    ]
  })
}

test "any name that a service can have can be protected" {
  with_tool(() => {
    name = each("-x", "café", "a\u{10FE80}")

    // The simulated machine takes an argument in the escaped form that a real one hands over.
    run_through_outage(
      "--protect={system.decode_file_name(name)}",
      "{name} info x\n" + warning.repeat(100),
    )
    expect message_numbers()[0] == 1
  })
}

test "a protected message outlasts a storm of errors" {
  with_tool(() => {
    run_through_outage("--protect audit", sign_in + timeout.repeat(100))
    expect message_numbers() == span(80, 101) + [1]  // Errors have the first use of space.
    expect summaries() == ["service=web severity=error messages=78 bytes=3580"]
  })
}

test "a protected debug message outlasts warnings, but goes before any error does" {
  with_tool(() => {
    flood = each(warning, timeout)
    run_through_outage("--protect audit", sign_in + "audit debug x\n" + flood.repeat(100))
    expect message_numbers().has(1) and message_numbers().has(2) == (flood == warning)
  })
}

test "a dash protects the untagged lines" {
  with_tool(() => {
    input = sign_in + "pay error no card\n" + "at Charge.run\n".repeat(3) + warning.repeat(100)
    run_through_outage("--protect audit --protect -", input)
    expect message_numbers() == [2, 1, 3, 4, 5] + span(88, 105)
    expect summaries() == ["service=web severity=warn messages=82 bytes=3440"]
    expect span(3, 5).all(number => log_lines().has("{number} - info at Charge.run"))
  })
}

test "a noisy protected service pays with the oldest of its least severe messages" {
  with_tool(() => {
    input = "db error checkpoint failed\n" + warning + odd_login + sign_in.repeat(100)
    run_through_outage("--protect audit", input)
    expect message_numbers() == [1, 3] + span(85, 103)
    expect summaries() == [
      "service=web severity=warn messages=1 bytes=41",
      "service=audit severity=info messages=81 bytes=4530",
    ]
  })
}

test "of two protected services the noisier pays, whatever their severities" {
  with_tool(() => {
    input = "pay info charged\n".repeat(2) + odd_login.repeat(100)
    run_through_outage("--protect audit --protect pay --protect audit", input)
    expect message_numbers() == [1, 2] + span(83, 102)
    expect summaries() == ["service=audit severity=warn messages=80 bytes=3913"]
  })
}

// Of 64K, the messages take half, and the last records a block.
const left_after_last_writes = 28 << 10

test "a protected message gets none of the reserve until the last writes, which save it" {
  with_tool(() => {
    process = start_writer("--protect audit --linger 0s", reserve: 64 << 10)
    set_free_bytes(0)
    send(process, warning.repeat(5000) + sign_in)
    wait(1s)
    expect message_numbers().is_empty() and reserve_size() == 64 << 10

    expect finish(process) == 1
    expect message_numbers()[0] == 5001 and reserve_size() == left_after_last_writes
    expect summaries() is [only] and only.starts_with("service=web severity=warn ")
  })
}

test "in the last writes, a protected flood leaves half of the reserve as any other does" {
  with_tool(() => {
    process = start_writer("--protect audit --linger 0s", reserve: 64 << 10)
    set_free_bytes(0)
    send(process, warning + sign_in.repeat(1000))
    expect finish(process) == 1
    expect not message_numbers().has(1) and reserve_size() == left_after_last_writes
  })
}

test "an empty name for --protect is refused" {
  with_tool(() => {
    result = run_command(each("logs --protect ''", "logs --protect audit --protect="))
    expect result.exit_code == 2 and result.stderr.contains("--protect")
  })
}

test "on a healthy disk, a protected message waits its turn" {
  with_tool(() => {
    expect run_command("logs --protect audit", input: warning + sign_in) == CommandResult {}
    expect log_lines()[1..3] == ["1 web warn slow", "2 audit info user 7 signed in"]
  })
}

fn sign_in_numbers() -> List<Int> {
  all_lines().filter(line => line.text.contains(" audit ")).filter_map(line => line.number())
}

test "a trail that the last writes save first isn't expired by the warnings that follow it" {
  with_tool(() => {
    process = start_writer("--keep 1M --protect audit --linger 0s", reserve: 4 << 20)
    wait(1s)
    expect reserve_size() == 4 << 20
    set_free_bytes(0)
    send(process, warning.repeat(40_000) + sign_in.repeat(100))
    expect finish(process) == 0
    expect sign_in_numbers() == span(40_001, 40_100) and whole_log().size <= 1 << 20
    expect log_lines().last() == "! stop received=40100 written=40100 dropped=0"
  })
}

test "the newest files with a protected message are spared, up to a quarter of the size" {
  with_tool(() => {
    input = root_cause + hits(100) + sign_in.repeat(500) + hits(3000)
    if each(true, false) {
      run_keeping(input, "64K --protect audit")
      expect sealed_numbers() == [1] + span(6, 9) + span(45, 53)
      expect sign_in_numbers() == span(356, 601) and total("messages") == 2602
    } else {
      run_keeping(input)
      expect sealed_numbers() == [1] + span(41, 53) and total("messages") == 2626
    }

    expect message_numbers()[0] == 1 and total("errors") == 0
  })
}

test "a storm of errors expires a trail that shares its files, and spares one that doesn't" {
  with_tool(() => {
    is_apart = each(false, true)
    input = sign_in.repeat(10) + hits(if is_apart { 100 } else { 0 }) + timeout.repeat(2000)
    run_keeping(input, "64K --protect audit")
    if is_apart {
      expect sealed_numbers() == [1] + span(13, 25) and sign_in_numbers() == span(1, 10)
      expect total("messages") == 947 and total("errors") == 908
    } else {
      expect sealed_numbers() == span(10, 23) and sign_in_numbers().is_empty()
      expect total("messages") == 782 and total("errors") == 772
    }
  })
}

test "a protected service's losses go with the others once the 500 places are taken" {
  with_tool(() => {
    process = start_writer("--protect audit --buffer 8K", reserve: 0)
    set_free_bytes(0)
    send(process, span(0, 1999).map(number => "s{number} info x\n").join("") + sign_in.repeat(700))
    end_outage()
    expect finish(process) == 1
    expect summaries().size == 501 and not summaries().any(line => line.contains("audit"))
    expect summaries().last() == "others severity=info messages=2158 bytes=101550"
    expect log_lines().last() == "! stop received=2700 written=42 dropped=2658"
  })
}

test "in the last writes, a storm of errors leaves no room for a protected message" {
  with_tool(() => {
    process = start_writer("--protect audit --linger 0s", reserve: 64 << 10)
    expect reserve_size() == 64 << 10
    set_free_bytes(0)
    send(process, timeout.repeat(5000) + sign_in)
    expect finish(process) == 1
    expect not message_numbers().is_empty() and sign_in_numbers().is_empty()
    expect summaries().has("service=audit severity=info messages=1 bytes=58")
  })
}
