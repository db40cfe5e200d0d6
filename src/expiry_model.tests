// Keeps a copy of each file that's sealed in generated runs, and replays that whole history against
// a plain model of sealing and expiry. It shares no code with the writer.
import sim
import time
import server/scenarios { HostProcess, main_host, wait }
import ./test_helpers/auditor {
  Level, Line, Name, Sent, add_burst, audit, input_of, unaccounted, whole_lines,
}
import ./test_helpers/kept_log { run_keeping, sealed_files, sealed_numbers, whole_log }
import ./test_helpers/samples { hits, span }
import ./test_helpers/scene {
  end_outage, finish, log_text, protect_options, set_free_bytes, start_writer, with_tool,
}

with scenarios

const keep = 65_536

data File { number: Int, size: Int, lines: List<Line> }

fn count_messages(lines: [Line]) -> Int { lines.count(line => line.number() is not none) }
fn count_errors(lines: [Line]) -> Int { lines.count(line => line.text.contains(" error ")) }
fn is_over(files: [File]) -> Bool { files.sum(file => file.size) > keep / 8 * 7 }

fn has_message_from(file: File, names: [Name]) -> Bool {
  file.lines.any(line => {
    line.number() is not none and names.any(name => line.text.split(' ').get(1) == name.name)
  })
}

fn newest_within(take files: List<File>, bytes: Int) -> List<File> {
  while files.sum(file => file.size) > bytes { _ = files.remove(0) }
  files
}

fn oldest_unspared(files: [File], protected: [Name]) -> Int {
  with_errors = files.filter(file => count_errors(file.lines) > 0)
  trail = files.filter(file => not with_errors.has(file) and has_message_from(file, protected))
  spared = newest_within(with_errors, keep / 2) + newest_within(trail, keep / 4)
  files.find_where(file => not spared.has(file)) else panic("they take more than three quarters")
}

fn record_for(file: File, all_expired: [Line]) -> Text {
  times = file.lines.map(line => time.format_ms(line.at)).sorted()
  summaries = all_expired.filter(line => line.text.starts_with("! lost "))
  "! expired file=messages.{file.number.zero_pad(6)}.log messages={count_messages(file.lines)}"
    + " errors={count_errors(file.lines)} first={times[0]} last={times[times.size - 1]}"
    + " total_messages={count_messages(all_expired)} total_errors={count_errors(all_expired)}"
    + " total_lost={summaries.sum(line => line.count("messages"))}"
    + " total_gaps={all_expired.count(line => line.text.starts_with("! gap "))}"
}

// Checks every sealing and expiry in these files, and returns the numbers of those that are left.
// `protection` has, for each line, whom the run that wrote it protected.
fn replay(texts: [Text], protection: [List<Name>], has_warned: Bool) -> List<Int> {
  var kept = List<File>(), expired = List<Line>(), done = 0
  for at, text in texts {
    expect text.size <= keep / 16 or has_warned
    if at > 0 and text.contains("\n") { expect texts[at - 1].size > keep / 16 - 300 }

    lines = whole_lines(text)
    for line in lines {
      if line.text.starts_with("! expired ") {
        expect is_over(kept)
        file = kept.remove(oldest_unspared(kept, protection[done]))
        expired.extend(file.lines)
        expect line.text == record_for(file, expired)
      } else if line.text != "! start" and not line.text.starts_with("! gap ") {
        expect not is_over(kept) or has_warned
      }

      done += 1
    }

    if at < texts.size - 1 { kept.push(File { number: at + 1, size: text.size, lines }) }
  }

  kept.map(file => file.number)
}

type History {
  process: HostProcess,
  protected: List<Name>,           // in this run
  sealed: List<Text> = [],         // every file that was ever sealed
  sent: List<Sent> = [],           // in this run
  earlier: List<List<Name>> = [],  // for each line of earlier runs, whom its run protected
  has_warned: Bool = false,
}

const options = "--keep 64K --buffer 8K --linger 0s"

// Lets the writer work, and looks often enough to see each file before it expires.
fn History.watch(edit self, time_to_pass: Duration) {
  wait(time_to_pass)
  for (number, text) in sealed_files() {
    if number > @sealed.size { @sealed.push(text) }
    expect @sealed.get(number - 1) == text
  }

  if @process.stderr().contains("--keep") { @has_warned = true }
  expect whole_log().size <= keep or @has_warned
}

fn History.end_run(edit self, is_killed: Bool) {
  if is_killed { @process.signal(:kill) }
  main_host().edit_disk(disk => { disk.failing_changes = [] })
  exit_code = finish(@process)
  @watch(0s)

  unsealed = log_text()
  lines = whole_lines(@sealed.join("") + unsealed[..(unsealed.find_last('\n') else -1) + 1])
  _ = unaccounted(lines[@earlier.size..], @sent)
  if exit_code is some(0 | 1) {
    audit(lines[@earlier.size..], @sent)
  } else {
    expect exit_code == if is_killed { 137 } else { 3 }
  }

  @earlier.grow_to(lines.size, @protected)
  @sent = []
}

fn History.send(edit self, name: Name, level: Level, count: Int) {
  add_burst(edit @sent, name, level, count, "x".repeat(200))
  @process.type_text(input_of(@sent.last_items(count)))
}

type Count = Int where 1 <= it <= 30
type Room = Int where 0 <= it <= 9000
type Small = Int where 0 <= it <= 60

type Step =
  | burst(Name, Level, Count)
  | kill_in_burst(Level, ms: Small)
  | fail_in_burst(Level, after: Small)
  | leave_room(Room)
  | recover
  | restart(protected: List<Name>)

type Steps = List<Step> where it.size <= 20

test "through outages, faults and kills, the right files expire and the totals are exact" (
  protected: List<Name>,
  at_first: [(Name, Level); 10],
  steps: Steps,
) {
  set_time_limit(120s)
  with_tool(() => {
    var past = History {
      process: start_writer("{options} {protect_options(protected)}"),
      protected,
    }

    for step in at_first.map(((name, level)) => Step.burst(name, level, 30)) + steps {
      match step {
        :burst(name, level, count) => past.send(name, level, count)
        :kill_in_burst(level, ms) => {
          past.send(:db, level, 30)
          wait(1ms * ms)
        }
        :fail_in_burst(level, after) => {
          main_host().edit_disk(disk => { disk.failing_changes = [after] })
          past.send(:db, level, 30)
        }
        :leave_room(bytes) => set_free_bytes(bytes)
        :recover => end_outage()
        :restart(_) => {}
      }

      if step is :restart(_) | :kill_in_burst(_, _) {
        past.end_run(is_killed: step is not :restart(_))
        if step is :restart(names) { past.protected = names }
        past.process = start_writer("{options} {protect_options(past.protected)}")
      }

      past.watch(300ms)
    }

    end_outage()
    past.end_run(is_killed: false)
    expect past.process.exit_code() is some(0 | 1)
    expect not past.has_warned or steps.any(step => step is :fail_in_burst(_, _))
    expect replay(past.sealed + [log_text()], past.earlier, past.has_warned) == sealed_numbers()
  })
}

test "after any fault, a file that's gone has one record, and one that's left has none" {
  check_recorded_once(left_out: [:power_loss])
}

// These are tried apart for the reason that's given in faults.tests.
test "after a power cut, a file that's gone has one record, and one that's left has none" {
  check_recorded_once(left_out: [:error])
}

fn check_recorded_once(left_out: [sim.FaultKind]) {
  with_tool(() => {
    run_keeping(hits(1020))
    originals = sealed_files().map(file => copy file.1)
    counts = originals.map(text => text.count(" web debug "))
    _ = simulate(except: left_out, () => {
      process = start_writer("--keep 64K")
      process.type_text(hits(150))
      finish(process)
    })

    end_outage()
    run_keeping("")
    gone = sealed_numbers()[0] - 1
    found =
      whole_log().lines().filter(line => line.contains(" ! expired ") and not line.bytes.has(0))
    expect found.size == gone and sealed_numbers() == span(gone + 1, gone + sealed_numbers().size)

    // Just enough have gone. How many are left varies, since a failed sealing makes a larger file.
    left = sealed_files().sum(file => file.1.size)
    expect left <= keep / 8 * 7 and (gone == 0 or left + originals[gone - 1].size > keep / 8 * 7)
    for at, record in found {
      expect record.contains(" file=messages.{(at + 1).zero_pad(6)}.log ")
      expect record.contains(" total_messages={counts[..at + 1].sum()} ")
    }
  })
}
