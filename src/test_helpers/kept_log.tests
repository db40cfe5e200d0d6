// Looks at a log that has sealed files, from the outside. It shares no code with the writer.
import server/scenarios { CommandResult, HostProcess, main_host, run_command, wait }
import ./auditor { Line, whole_lines }
import ./samples { hits }
import ./scene { log_text, reserve_bytes, start_writer }

// A whole run, which has to write all of its input and print nothing.
pub fn run_keeping(input: Str, keep: Str = "64K") {
  expect run_command("logs --reserve {reserve_bytes} --keep {keep}", input: input)
    == CommandResult {}
}

pub fn sealed_path(number: Int) -> Text { "logs/messages.{number.zero_pad(6)}.log" }

// Returns each one's number and text, in order. It meets none of the faults that are set.
pub fn sealed_files() -> List<(Int, Text)> {
  found = main_host().edit_disk(disk => disk.files.filter_map((path, bytes) => {
    number = try (try path.split('.').get(1)).to_int()
    if path.ends_with(sealed_path(number)) { (number, bytes.utf8_lossy()) } else { none }
  }))

  found.sorted_by(file => file.0)
}

pub fn sealed_numbers() -> List<Int> { sealed_files().map(file => file.0) }

pub fn whole_log() -> Text {
  sealed_files().map(file => copy file.1).join("") + log_text()
}

pub fn all_lines() -> List<Line> { whole_lines(whole_log()) }
pub fn message_numbers() -> List<Int> { all_lines().filter_map(line => line.number()) }

pub fn expiries() -> List<Line> {
  all_lines().filter(line => line.text.starts_with("! expired "))
}

pub fn total(name: Str) -> Int {
  if expiries().last() is some(newest) { newest.count("total_{name}") } else { 0 }
}

// Starts a run with --keep 64K whose first sealing makes file 1 expire.
pub fn start_at_limit(options: Str = "") -> HostProcess {
  run_keeping(hits(1020))
  process = start_writer("--keep 64K {options}")
  wait(1s)
  process
}
