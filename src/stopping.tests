// Checks how a run stops, and what becomes of the messages that are sent meanwhile.
import server/scenarios { main_host, wait }
import ./test_helpers/auditor { Sent, add_burst, audit, input_of, whole_lines, written_in }
import ./test_helpers/kept_log { all_lines }
import ./test_helpers/pausing { each_file_operation }
import ./test_helpers/rig { Burst }
import ./test_helpers/scene {
  end_outage, log_lines, log_text, message_lines, send, set_free_bytes, start_writer, with_tool,
}

with scenarios

test "a request to stop saves what was already sent, with an unfinished line" {
  with_tool(() => {
    process = start_writer()
    process.type_text("a info one\na info tw")
    process.signal(each(:term, :int))
    expect process.wait_for_exit(1s) == 0
    expect log_lines()
      == ["! start", "1 a info one", "2 a info tw", "! stop received=2 written=2 dropped=0"]
  })
}

test "a request to stop empties the pipe even if each read is short" {
  with_tool(() => {
    process = start_writer()
    process.signal(:term)
    for character in "a info one\na info two\n".chars {
      process.type_text("{character}")
      wait(5ms)
    }

    expect process.wait_for_exit(1s) == 0 and message_lines() == ["1 a info one", "2 a info two"]
  })
}

test "a stall after a request to stop isn't taken for a pause in the input" {
  with_tool(() => {
    process = start_writer()
    process.signal(:term)
    wait(20ms)
    main_host().pause(200ms)
    wait(5ms)
    process.type_text("a info x\n")
    expect process.wait_for_exit(1s) == 0 and message_lines() == ["1 a info x"]
  })
}

test "space that returns after a request to stop is used, though the input hasn't paused" {
  with_tool(() => {
    process = start_writer("--buffer 8K")
    set_free_bytes(0)
    send(process, "a info x\n")
    process.signal(:term)
    set_free_bytes(1 << 20)
    for _ in 0..80 {
      process.type_text("a info x\n")
      wait(10ms)
    }

    expect process.wait_for_exit(1s) == 0 and message_lines().size == 81
  })
}

test "slow writes after a request to stop aren't taken for input that keeps coming" {
  with_tool(() => {
    process = start_writer("--buffer 1K")
    process.signal(:term)
    wait(5ms)
    process.type_text("a info x\n".repeat(7000))
    expect process.wait_for_exit(1200ms) is none  // That takes many syncs.
    expect process.wait_for_exit(1m) == 0 and message_lines().size == 7000
  })
}

test "at the end of the input the writer waits a while for space" {
  with_tool(() => {
    process = start_writer("--linger 10s")
    set_free_bytes(0)
    send(process, "a info x\n")
    process.close_input()
    wait(9s)
    end_outage()
    expect process.exit_code() == 0 and message_lines() == ["1 a info x"]
  })
}

test "an error that's sent while it waits for space, after a request to stop, is written" {
  with_tool(() => {
    process = start_writer()
    set_free_bytes(0)
    send(process, "a info x\nb error la")
    process.signal(:term)
    wait(1s)
    send(process, "te\nb error later\n")
    end_outage()
    expect process.wait_for_exit(1s) == 0
    expect message_lines() == ["2 b error late", "3 b error later", "1 a info x"]
  })
}

test "a second request to stop ends the wait for space" {
  with_tool(() => {
    process = start_writer("--linger 1h")
    set_free_bytes(0)
    send(process, "a info x\n")
    process.signal(:term)
    expect process.wait_for_exit(5s) is none
    process.signal(:term)
    expect process.wait_for_exit(1s) == 0 and message_lines() == ["1 a info x"]
  })
}

test "SIGHUP doesn't stop the writer" {
  with_tool(() => {
    process = start_writer()
    process.signal(:hup)
    wait(1s)
    send(process, "a info x\n")
    expect process.exit_code() is none and message_lines() == ["1 a info x"]
  })
}

type Delay = Int where 0 <= it <= 400
type Event = burst(Burst) | fill | make_room | ask_again
data Step { ms: Delay, event: Event }
type Steps = List<Step> where it.size <= 12

// The time that the last writes can take. The writer's end of the pipe is closed by then, which
// only a real sender can see, so test/stopping.py checks that.
const closing_time = 100ms

test "whatever is sent before the last writes is in the run's account" (steps: Steps) {
  with_tool(() => {
    process = start_writer("--buffer 4K --linger 2s")
    var sent = List<Sent>()
    add_burst(edit sent, :api, :info, 1, "x", Clock.now())
    set_free_bytes(0)
    send(process, input_of(sent))
    process.signal(:term)
    for step in steps {
      wait(1ms * step.ms)
      if process.exit_code() is not none { break }
      match step.event {
        :burst(burst) => {
          text = "{"x".repeat(burst.length)}."
          add_burst(edit sent, burst.name, burst.level, burst.count, text, Clock.now())
          process.type_text(input_of(sent.last_items(burst.count)))
        }
        :fill => set_free_bytes(0)
        :make_room => set_free_bytes(1 << 20)
        :ask_again => process.signal(:term)
      }
    }

    // These are too few to keep the pipe busy for a second, so there's no call for a gap.
    expect process.wait_for_exit(1m) is some(0 | 1)
    lines = whole_lines(log_text())
    stop = lines.last() else panic("the log is empty")
    received = stop.count("received")
    audit(lines, sent[..received])
    expect sent[received..].all(unread => unread.at is some(at) and at > stop.at - closing_time)
  })
}

test "a steady sender's messages are written as promptly after a request to stop as before" {
  with_tool(() => {
    process = start_writer()
    set_free_bytes(each(0, 1 << 20))
    signal_turn = each(0..20)
    var sent = List<Sent>()
    for turn in 0..20 {
      if turn == signal_turn { process.signal(:term) }
      add_burst(edit sent, :api, :error, 1, "x", Clock.now())
      process.type_text(input_of(sent.last_items(1)))
      wait(40ms)
      expect written_in(whole_lines(log_text()), sent).size >= turn
    }

    expect process.wait_for_exit(1m) == 0
  })
}

test "wherever a stop is held up, it marks no gap if the senders have finished" {
  with_tool(() => {
    process = start_writer("--buffer 1K --linger 50ms")
    set_free_bytes(each(0, 1 << 20))
    process.signal(:term)
    wait(5ms)
    var sent = List<Sent>()
    add_burst(edit sent, :api, :error, 8, "x")
    process.type_text(input_of(sent))
    _ = each_file_operation(150).interrupt(1s, () => wait(2s))
    expect process.wait_for_exit(1m) == 0
    audit(whole_lines(log_text()), sent)
  })
}

test "errors that are sent while a stop writes the backlog are written too" {
  with_tool(() => {
    process = start_writer("--keep 1M", reserve: 0)
    set_free_bytes(0)
    var sent = List<Sent>()
    add_burst(edit sent, :api, :warn, 9000, "slow")
    send(process, input_of(sent))
    set_free_bytes(1 << 20)
    process.signal(:term)
    while not log_text().contains(" warn ") { wait(1ms) }

    add_burst(edit sent, :db, :error, 100, "last words")
    process.type_text(input_of(sent[9000..]))
    expect process.wait_for_exit(1m) == 0
    audit(all_lines(), sent)
  })
}
