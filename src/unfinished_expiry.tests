// Checks that a file is removed without a new record only to finish its own expiry.
import server/scenarios { HostProcess, read_file, remove_file, run_command, wait, write_file }
import ./test_helpers/kept_log {
  expiries, message_numbers, run_keeping, sealed_files, sealed_numbers, sealed_path, start_at_limit,
  total,
}
import ./test_helpers/operator { Chore }
import ./test_helpers/pausing { each_file_operation }
import ./test_helpers/samples { hits, root_cause, span }
import ./test_helpers/scene { deny, finish, log_text, set_free_bytes, start_writer, with_tool }

with scenarios

test "after a kill at any point in an expiry, the file is removed and counted once" {
  with_tool(() => {
    process = start_at_limit()
    expect sealed_numbers() == span(1, 14) and expiries().is_empty()
    process.type_text(hits(50))

    written = each_file_operation(180).interrupt(200ms, () => {
      process.signal(:kill)
      message_numbers().size + if sealed_numbers().has(1) { 0 } else { 71 }
    })

    process.signal(:kill)
    run_keeping("")
    if sealed_numbers().has(15) {
      expect sealed_numbers() == span(2, 15)
      expect expiries().map(line => copy line.field("file")) == ["messages.000001.log"]
    } else {
      expect sealed_numbers() == span(1, 14) and expiries().is_empty()
    }

    expect message_numbers().size + total("messages") == (written else 1070)
  })
}

test "a log that's moved to the name of the file that expired last is an ordinary sealed file" {
  with_tool(() => {
    expect run_command("logs", input: hits(30_000)).exit_code == 0
    run_keeping(root_cause.repeat(100), "1M")
    Chore.move_log.run(moved_to: "logs/messages.000001.log")
    moved = sealed_files()
    run_keeping("", "1M")
    expect sealed_files() == moved and read_file(sealed_path(1))?.size == 5799

    run_keeping(hits(1200), "1M")
    expect sealed_numbers() == [1, 2]
    run_keeping("")
    [_, next] = expiries() else panic("one more file has expired")
    expect next.field("file") == "messages.000002.log"
    expect total("messages") == 30_000 + next.count("messages")
  })
}

test "files that are restored after they expired stay, with no new record" {
  with_tool(() => {
    run_keeping(hits(500))
    backup = sealed_files()
    run_keeping(hits(700))
    expect sealed_numbers()[0] == 4
    for (number, text) in backup[..3] { write_file(sealed_path(number), text) }

    run_keeping("", "1G")
    expect sealed_files()[..3] == backup[..3] and expiries().size == 3
  })
}

// Returns a run that has just written the record for file 1, and that file's text.
fn start_expiry() -> (HostProcess, Text) {
  process = start_at_limit()
  (_, text) = sealed_files()[0]
  process.type_text(hits(50))
  while not log_text().contains(" ! expired ") { wait(1ms) }
  expect sealed_numbers().has(1)
  (process, text)
}

test "a file that a kill left behind makes room for the start of a run with no reserve" {
  with_tool(() => {
    start_expiry().0.signal(:kill)
    remove_file("logs/reserve")
    set_free_bytes(0)

    expect finish(start_writer("--keep 64K", 0)) == 0
    expect sealed_numbers() == span(2, 15) and expiries().size == 1
  })
}

fn end_run(process: HostProcess, is_killed: Bool) {
  wait(500ms)
  if is_killed { process.signal(:kill) } else { expect finish(process) == 0 }
}

// How a run gets on with removing the file. If the first doesn't try, it's killed before it can. If
// a later one doesn't, it has no --keep.
type Attempt = works | is_locked_out | not_made
data Run { attempt: Attempt, is_killed: Bool }
type Runs = List<Run> where it.size <= 3

fn Run.denied(self) -> List<Text> {
  if @attempt is :is_locked_out { [sealed_path(1)] } else { [] }
}

// What an operator does with the file's name afterward.
type Meddling = nothing | restore_if_missing | put_other_lines | move_log_there

test "whatever runs and operators came between, a start removes just what an expiry left behind" (
  first: Run,
  later: Runs,
  meddling: Meddling,
) {
  with_tool(() => {
    (process, original) = start_expiry()
    if first.attempt is :not_made {
      process.signal(:kill)
    } else {
      deny(first.denied())
      end_run(process, first.is_killed)
    }

    for run in later {
      deny(run.denied())
      end_run(start_writer(if run.attempt is :not_made { "" } else { "--keep 1G" }), run.is_killed)
    }

    deny([])
    is_finished = ([first] + later).any(run => run.attempt is :works)
    expect sealed_numbers().has(1) != is_finished

    match meddling {
      :nothing => {}
      :restore_if_missing => if is_finished { write_file(sealed_path(1), original) }
      :put_other_lines => write_file(sealed_path(1), original.replace(" web debug ", " web error "))
      :move_log_there => Chore.move_log.run(moved_to: "logs/messages.000001.log")
    }

    is_left_behind = not is_finished and meddling is :nothing | :restore_if_missing
    expected = sealed_files().filter(file => file.0 != 1 or not is_left_behind)
    run_keeping("", "1G")
    expect sealed_files() == expected and expiries().size == 1
    expect read_file("logs/expiring") is none
  })
}

test "a file that's written over while its removal keeps failing is left alone" {
  with_tool(() => {
    (process, original) = start_expiry()
    deny([sealed_path(1)])
    wait(1s)
    first_line = "{original.lines()[0]}\n"
    write_file(sealed_path(1), first_line)
    deny([])
    end_run(process, is_killed: false)
    expect read_file(sealed_path(1)) == first_line and expiries().size == 1
  })
}
