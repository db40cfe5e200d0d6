// Checks that a start with --keep frees a full disk, whatever runs came before it.
import server/scenarios { run_command, start_command, wait, write_file }
import ./test_helpers/auditor { Level }
import ./test_helpers/kept_log { sealed_numbers, sealed_path, total, whole_log }
import ./test_helpers/pausing { PausePoint }
import ./test_helpers/samples { hits, root_cause }
import ./test_helpers/scene {
  flood, log_lines, log_text, reserve_size, set_free_bytes, start_writer, with_tool,
}

with scenarios

test "a restart with --keep frees a disk that the old log filled" {
  with_tool(() => {
    set_free_bytes(10 << 20)
    old_run = start_writer("", 4 << 20)
    flood(old_run, hits(110_000))
    old_run.signal(:kill)
    count = log_text().count(" web debug ")
    expect count < 110_000 and reserve_size() == 4 << 20

    start_writer("--keep 1M", 4 << 20).type_text("db info later\n")
    wait(1900ms)
    expect sealed_numbers().is_empty() and reserve_size() == 4 << 20
    expect log_lines() == [
      "! gap messages=unknown (the last run didn't finish its log)",
      "! start",
      "! expired file=messages.000001.log messages={count} errors=0",
      "1 db info later",
    ]
  })
}

// As earlier runs leave it: the log has all of the disk but what's left of the reserve.
fn fill_disk(reserve_left: Int) {
  expect run_command("logs --reserve 0", input: hits(2000)).exit_code == 0
  write_file("logs/reserve", "r".repeat(reserve_left))
  set_free_bytes(0)
}

table Keeping | option: Str {
  no_limit    | ""
  roomy       | "--keep 1G"
  tight       | "--keep 64K"
}

type Operation = Int where 1 <= it <= 250
data Run { keeping: Keeping, level: Level, killed_at: Operation? }
type Runs = List<Run> where 1 <= it.size <= 3
type Left = Int where 16 << 10 <= it <= 40 << 10

fn Run.perform(self) {
  process = start_command("logs --reserve 1M --linger 0s {@keeping.option}")
  process.type_text("web {@level.name} {"x".repeat(100)}\n".repeat(150))
  process.close_input()
  if @killed_at is some(operation) {
    _ = PausePoint { operation }.interrupt(1s, () => process.signal(:kill))
  }

  _ = process.wait_for_exit(1m)
}

fn check_freed() {
  expect run_command("logs --reserve 1M --linger 0s --keep 64K", input: "db error x\n").exit_code
    == 0
  expect whole_log().contains(" 1 db error x\n")
  expect whole_log().size <= 65_536 and total("messages") >= 2000
}

test "a start with --keep frees the disk, however the runs before it went" (
  reserve_left: Left,
  runs: Runs,
) {
  set_time_limit(120s)
  with_tool(() => {
    fill_disk(reserve_left)

    // They're repeated, so that any that wears the reserve down by a block uses it up.
    for _ in 0..6 {
      for run in runs { run.perform() }
    }

    check_freed()
  })
}

test "a start with --keep frees the disk after others were killed, with storms between them" {
  set_time_limit(120s)
  with_tool(() => {
    fill_disk(16 << 10)
    killed_at = each(1..=250)
    for _ in 0..5 {
      Run { keeping: :tight, level: :error, killed_at }.perform()
      Run { keeping: :no_limit, level: :error, killed_at: none }.perform()
    }

    check_freed()
  })
}

test "16K is held back from everything but an expiry, unless the reserve is under 1M" {
  with_tool(() => {
    fill_disk(20 << 10)
    is_small = each(false, true)
    keeping = each(Keeping.no_limit, Keeping.roomy)
    options = "--linger 0s --reserve {if is_small { (1 << 20) - 1 } else { 1 << 20 }}"
    for _ in 0..20 {
      _ = run_command("logs {options} {keeping.option}", input: root_cause.repeat(500))
    }

    expect reserve_size() == if is_small { 0 } else { 16 << 10 }
  })
}

test "the records of many emptied files don't use up what's held back" {
  with_tool(() => {
    for number in 1..=200 { write_file(sealed_path(number), "") }
    fill_disk(16 << 10)
    check_freed()
  })
}
