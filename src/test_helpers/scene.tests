// Helpers for tests that run the real main on a simulated machine, with its log in logs/.
import server/scenarios { HostProcess, main_host, read_file, read_file_bytes, start_command, wait }
import ../main
import ./auditor { Name }

pub const reserve_bytes = 32 << 10

pub fn with_tool(steps: fn()) { scenarios.run(main.main, autostart: false, steps) }

pub fn start_writer(options: Str = "", reserve: Int = reserve_bytes) -> HostProcess {
  process = start_command("logs --reserve {reserve} {options}")
  wait(50ms)
  process
}

pub fn protect_options(names: [Name]) -> Text {
  names.map(name => "--protect {name.name}").join(" ")
}

// Sends the lines, and lets enough time pass for a flush.
pub fn send(process: HostProcess, lines: Str) {
  process.type_text(lines)
  wait(50ms)
}

// Sends the lines, and lets enough time pass for many sealings and expiries.
pub fn flood(process: HostProcess, lines: Str) {
  process.type_text(lines)
  wait(5s)
}

// Ends the input, and returns the exit code.
pub fn finish(process: HostProcess) -> Int? {
  process.close_input()
  process.wait_for_exit(1m)
}

pub fn set_free_bytes(bytes: Int) {
  main_host().edit_disk(disk => { disk.free_bytes = bytes })
}

// Makes every call on these files fail, and on no others.
pub fn deny(paths: List<Text>) {
  main_host().edit_disk(disk => { disk.denied = paths })
}

// Calls off the changes and syncs that were set to fail, and returns them.
pub fn take_faults() -> (List<Int>, Int) {
  main_host().edit_disk(
    disk => (replace(edit disk.failing_changes, []), replace(edit disk.failing_syncs, 0))
  )
}

// Frees plenty of space, and gives the writer time to notice.
pub fn end_outage() {
  set_free_bytes(1 << 29)
  wait(300ms)
}

pub fn reserve_size() -> Int? { read_file_bytes("logs/reserve")?.size }
pub fn log_text() -> Text { read_file("logs/messages.log") else "" }

// The log's lines, without their times.
pub fn log_lines() -> List<Text> {
  log_text().lines().map(line => {
    after_time = line.cut(' ').1 else panic("a line begins with a time")
    copy after_time.cut_text(" first=").0
  })
}

pub fn message_lines() -> List<Text> { log_lines().filter(line => not line.starts_with("!")) }

// The loss summaries, from whose they are to their size.
pub fn summaries() -> List<Text> {
  log_lines().filter_map(line => copy try line.strip_prefix("! lost "))
}
