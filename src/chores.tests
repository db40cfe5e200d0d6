// Checks that an operator may move, empty or remove the log's files at any point in a run.
import server/scenarios { main_host, start_command, wait, write_file }
import ./test_helpers/auditor { Sent, add_burst, input_of, whole_lines, written_in }
import ./test_helpers/kept_log {
  expiries, message_numbers, run_keeping, sealed_numbers, start_at_limit, total,
}
import ./test_helpers/operator { Action, Chore }
import ./test_helpers/pausing { each_file_operation }
import ./test_helpers/samples { hits, root_cause, span }
import ./test_helpers/scene {
  end_outage, finish, flood, log_text, send, set_free_bytes, start_writer, with_tool,
}

with scenarios

test "a log that's emptied or removed at any point in a write gets no line twice" {
  with_tool(() => {
    process = start_writer()
    var sent = List<Sent>()
    add_burst(edit sent, :api, :info, 7, "x")
    send(process, input_of(sent[..2]))
    set_free_bytes(each(0, 50, 1 << 20))
    failing_syncs = each(0, 1)
    main_host().edit_disk(disk => { disk.failing_syncs = failing_syncs })
    process.type_text(input_of(sent[2..]))

    chore = each(Chore.empty_log, Chore.remove_log)
    destroyed = each_file_operation(40).interrupt(50ms, () => {
      text = log_text()
      chore.run()
      text
    })

    end_outage()
    expect finish(process) == 0
    kept = written_in(whole_lines(log_text()), sent)
    expect sent.all(
      message => kept.has(message) or (destroyed else "").contains("{message.logged()}\n")
    )
  })
}

test "on a healthy disk, nothing is dropped for an operator's chore, whenever it comes" {
  with_tool(() => {
    process = start_writer("--buffer 1K --linger 0s")
    process.type_text("a debug x\n".repeat(13))
    process.close_input()

    chore = each(Chore.all)
    _ = each_file_operation(100).interrupt(1s, () => chore.run())
    expect process.wait_for_exit(1m) == 0
    expect not process.stderr().contains("holding messages back")
  })
}

test "a chore during a sealing or an expiry causes no outage, no loss and no warning" {
  with_tool(() => {
    write_file("logs/messages.log", "\n".repeat(60_000))
    process = start_command("logs --keep 64K --buffer 1K --reserve 4K --linger 0s")
    wait(1ms)
    process.type_text("a debug x\n".repeat(13))
    process.close_input()

    chore = each(Chore.all)
    _ = each_file_operation(300).interrupt(1s, () => chore.run(may_be_missing: true))
    expect process.wait_for_exit(1m) == 0
    expect not process.stderr().contains("holding messages back")
    expect not process.stderr().contains("--keep")
  })
}

test "what an operator takes no longer counts toward the size, or in the totals" {
  with_tool(() => {
    process = start_at_limit()
    each(Action.all).run_on_sealed(1)
    flood(process, hits(50))
    expect expiries().is_empty()

    flood(process, hits(2000))
    expect message_numbers().size + total("messages") == 3070 - 71
    expect finish(process) == 0 and process.stderr() == ""
  })
}

test "an operator may take a file at any point in a sealing or an expiry" {
  set_time_limit(120s)
  with_tool(() => {
    process = start_at_limit()
    process.type_text(hits(50))
    (action, number) = (each(Action.all), each(1, 15))
    _ = each_file_operation(180).interrupt(200ms, () => {
      if sealed_numbers().has(number) { action.run_on_sealed(number) }
    })

    expect finish(process) == 0 and process.stderr() == ""
    expect span(2, 14).all(other => sealed_numbers().has(other)) and expiries().size <= 1
  })
}

test "a row of expiries stops when an operator takes the newer files" {
  with_tool(() => {
    run_keeping(each(hits(2000), root_cause.repeat(2000)), "128K")
    process = start_command("logs --keep 64K")
    while sealed_numbers().has(1) { wait(1ms) }
    for number in sealed_numbers().last_items(8) { Action.remove.run_on_sealed(number) }

    // The record for file 2 was already being written.
    expect finish(process) == 0 and sealed_numbers()[0] == 3
  })
}
