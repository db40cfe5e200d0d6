// Checks sealing and expiry on a disk that's full or failing.
import file_details
import io
import server/scenarios { main_host, wait, write_file }
import ./test_helpers/kept_log {
  all_lines, expiries, message_numbers, run_keeping, sealed_numbers, sealed_path, start_at_limit,
  total, whole_log,
}
import ./test_helpers/pausing { each_file_operation }
import ./test_helpers/samples { hits, root_cause, span }
import ./test_helpers/scene {
  deny, end_outage, finish, flood, log_text, reserve_bytes, reserve_size, send, set_free_bytes,
  start_writer, with_tool,
}

with scenarios

test "the totals keep the losses and the gaps whose records have expired" {
  with_tool(() => {
    process = start_writer("--keep 64K --buffer 4K")
    for _ in 0..2 {
      set_free_bytes(0)
      send(process, hits(100))
      end_outage()
    }

    process.signal(:kill)
    summaries = all_lines().filter(line => line.text.starts_with("! lost "))
    run_keeping(hits(10_000))
    expect not whole_log().contains("! lost") and not whole_log().contains("! gap")
    expect total("gaps") == 1 and summaries.size == 2
    expect total("lost") == summaries.sum(line => line.count("messages"))
  })
}

test "a full disk makes no file expire early" {
  with_tool(() => {
    process = start_at_limit()
    set_free_bytes(0)
    flood(process, hits(1000))
    expect sealed_numbers() == span(1, 14) and message_numbers().size == 1020
  })
}

test "an expiry borrows from the reserve, and pays it back from the space that it frees" {
  with_tool(() => {
    process = start_at_limit("--buffer 4K")
    set_free_bytes(4096 - log_text().size)
    flood(process, hits(90))
    expect expiries().size == 1 and reserve_size() == reserve_bytes
    expect finish(process) == 0 and process.stderr() == ""
  })
}

test "messages get no more of the reserve through expiries that free nothing" {
  with_tool(() => {
    process = start_at_limit("--linger 0s")
    main_host().run_function(() => {
      for name in io.list_names("logs").filter(name => name.starts_with("messages.0")) {
        file_details.make_hard_link("logs/{name}", "./{name}")
      }
    })

    set_free_bytes(4096 - log_text().size)
    are_errors = each(false, true)
    flood(process, if are_errors { root_cause.repeat(2000) } else { hits(2000) })
    expect finish(process) == 1 and not expiries().is_empty()

    // The records may have taken a block more.
    floor = if are_errors { reserve_bytes / 4 } else { reserve_bytes / 2 }
    expect reserve_size() is some(left) and floor - 4096 <= left <= floor
  })
}

test "wherever a file is locked away, it warns once, drops nothing and catches up later" {
  with_tool(() => {
    process = start_at_limit("--buffer 8K")
    process.type_text(hits(150))
    _ = each_file_operation(400).interrupt(2s, () => deny([sealed_path(1)]))
    is_stuck = sealed_numbers().has(1)
    if is_stuck {
      expect sealed_numbers() == span(1, 16) and message_numbers().size == 1170
    }

    deny([])
    wait(400ms)
    expect sealed_numbers() == span(3, 16) and message_numbers().size + total("messages") == 1170
    expect finish(process) == 0 and not process.stderr().contains("holding")
    if is_stuck { expect process.stderr().count("--keep") == 1 }
  })
}

test "a file that can't be read at a start doesn't stop the sealing, or lose the totals" {
  with_tool(() => {
    run_keeping(hits(2000))
    holder = (sealed_numbers().last() else panic("some are sealed")) + 1
    run_keeping(hits(200), "128K")
    expect not log_text().contains("! expired")

    deny([sealed_path(holder)])
    process = start_writer("--keep 64K")
    flood(process, hits(500))
    expect log_text().size <= 4096 and whole_log().size > 65_536

    deny([])
    expect finish(process) == 0 and process.stderr().lines().size == 1
    expect whole_log().size <= 65_536 and message_numbers().size + total("messages") == 2700
  })
}

test "the records of many emptied files don't take the log past its size" {
  with_tool(() => {
    for number in 1..=60 { write_file(sealed_path(number), "") }
    process = start_at_limit()
    process.type_text(hits(1000))
    for _ in 0..500 {
      wait(3ms)
      expect whole_log().size <= 65_536
    }

    expect finish(process) == 0 and sealed_numbers()[0] > 60
  })
}
