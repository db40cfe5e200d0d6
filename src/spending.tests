// Checks who gets how much of the reserve, in whole runs on a full disk.
import server/scenarios { main_host, remove_file, wait, write_file }
import ./test_helpers/auditor {
  Level, Name, Sent, add_burst, audit, input_of, whole_lines, written_in,
}
import ./test_helpers/samples { root_cause, span }
import ./test_helpers/scene {
  deny, end_outage, finish, log_lines, log_text, reserve_size, send, set_free_bytes, start_writer,
  with_tool,
}

with scenarios

const default_reserve = 4 << 20
const block = 4096
const small_reserve = 32 * block

const storm_text = "upstream timed out while reading the response header"

fn storm(service: Str) -> Text { "{service} error {storm_text}\n".repeat(60_000) }

// The size of this service's errors in the log.
fn logged_bytes(service: Str) -> Int {
  tags = " {service} error "
  log_text().lines().filter(line => line.contains(tags)).sum(line => line.size + 1)
}

fn logged_numbers() -> List<Int> { log_lines().filter_map(line => line.cut(' ').0.to_int()) }
fn is_about(bytes: Int, kilobytes: Int) -> Bool { (bytes - kilobytes * 1024).abs() <= block }

test "errors get through on a reserve that was never whole" {
  with_tool(() => {
    set_free_bytes(900 << 10)
    process = start_writer("--linger 0s", default_reserve)
    wait(3s)
    process.type_text(root_cause.repeat(1000))
    wait(1s)
    expect log_text().count(" db error ") == 1000
    expect finish(process) == 0
  })
}

type Blocks = Int where 0 <= it <= 40

test "however much the reserve came to hold, a flood gets its share of that and no more" (
  left_by_last_run: Blocks,
  free_at_start: Blocks,
  freed_later: Blocks,
  level: Level,
) {
  with_tool(() => {
    write_file("logs/reserve", "r".repeat(left_by_last_run * block))

    // The extra room is for the opening records, and for enough of a reserve for the closing ones.
    set_free_bytes((free_at_start + 4) * block + 200)
    process = start_writer("--linger 0s", 64 * block)
    wait(3s)
    set_free_bytes(freed_later * block)
    wait(3s)

    most = reserve_size() else 0
    set_free_bytes(0)
    process.type_text("web {level.name} {"x".repeat(900)}\n".repeat(300))
    expect finish(process) == 1

    // The last records may have taken a block more.
    floor = if level is :error { most / 4 } else { most / 2 }
    expect floor - block <= (reserve_size() else 0) <= floor
    saved = log_text().lines().filter(line => line.ends_with("x")).sum(line => line.size + 1)
    expect most - floor - 1000 < saved <= most - floor
  })
}

test "a storm of errors leaves room for another service's" {
  with_tool(() => {
    process = start_writer("", default_reserve)
    set_free_bytes(0)
    process.type_text(storm("web") + root_cause)
    wait(1s)
    process.signal(:kill)
    expect log_lines().last() == "60001 db error checkpoint failed"
    expect is_about(logged_bytes("web"), 1536)
    numbers = logged_numbers()
    expect numbers == span(1, numbers.size - 1) + [60_001]
  })
}

test "each storm gets half of what's left, and the rest is written when space returns" {
  with_tool(() => {
    process = start_writer("--buffer 64M", default_reserve)
    set_free_bytes(0)
    for input in [storm("web"), storm("api"), storm("job"), root_cause] {
      process.type_text(input)
      wait(1s)
    }

    expect is_about(logged_bytes("web"), 1536)
    expect is_about(logged_bytes("api"), 768)
    expect is_about(logged_bytes("job"), 384)
    expect log_lines().last() == "180001 db error checkpoint failed"

    end_outage()
    expect finish(process) == 0 and reserve_size() == default_reserve
    expect logged_numbers().sorted() == span(1, 180_001)
  })
}

test "an error that's too large for its share spends nothing, and holds up no other service" {
  with_tool(() => {
    process = start_writer("", default_reserve)
    set_free_bytes(0)
    process.type_text("web error {"x".repeat(3584 << 10)}\n" + root_cause.repeat(20))
    wait(1s)
    expect logged_numbers() == span(2, 21)
    expect (reserve_size() else 0) >= default_reserve - 2 * block

    end_outage()
    expect finish(process) == 0 and logged_numbers().last() == 1
  })
}

test "a service's share is new once the reserve has been rebuilt" {
  with_tool(() => {
    process = start_writer("", default_reserve)
    for _ in 0..2 {
      before = logged_bytes("web")
      set_free_bytes(0)
      process.type_text(storm("web"))
      wait(1s)
      expect is_about(logged_bytes("web") - before, 1536)
      end_outage()
      wait(1s)
    }
  })
}

test "in a run's last writes, one service may have all that's for errors" {
  with_tool(() => {
    process = start_writer("--linger 0s", default_reserve)
    set_free_bytes(0)
    process.type_text(storm("web"))
    expect finish(process) == 1 and is_about(logged_bytes("web"), 3072)
    numbers = logged_numbers()
    expect numbers == span(1, numbers.size)
    expect log_text().contains(" lost service=web severity=error messages={60_000 - numbers.size} ")
  })
}

test "a crowd of services gets all that's for errors, promptly, and no more" {
  with_tool(() => {
    process = start_writer("", default_reserve)
    set_free_bytes(0)
    process.type_text(span(1, 80_000).map(number => "s{number} error x\n").join(""))
    wait(1s)
    expect 0 <= (reserve_size() else 0) - default_reserve / 4 <= block
    expect log_text().size > default_reserve / 4 * 3 - 2 * block
  })
}

test "space that another program takes counts against the service that it was given up for" {
  with_tool(() => {
    process = start_writer("", small_reserve)
    main_host().edit_disk(disk => { disk.fullness = :full })
    process.type_text("web error x\n")
    wait(5s)
    expect logged_numbers().is_empty() and reserve_size() == small_reserve / 8 * 5
  })
}

test "a fault that space wouldn't cure doesn't wear a service's share away" {
  with_tool(() => {
    process = start_writer("", small_reserve)
    set_free_bytes(0)
    send(process, root_cause)
    deny(["logs/messages.log"])
    send(process, root_cause.repeat(100))
    wait(30s)
    expect logged_numbers() == [1]

    deny([])
    wait(300ms)
    expect logged_numbers() == span(1, 101)
  })
}

test "a refused error still has the first use of space that returns" {
  with_tool(() => {
    process = start_writer("", small_reserve)
    set_free_bytes(0)
    send(process, "api info x\n" + "web error x\n".repeat(5000))
    expect is_about(logged_bytes("web"), 48)

    // The reserve takes back a block, which is how the writer learns that there's space.
    set_free_bytes((40 << 10) + block)
    wait(1s)
    expect is_about(logged_bytes("web"), 48 + 40) and not logged_numbers().has(1)
  })
}

test "an error that fits in the free space passes one that doesn't, whatever its share" {
  with_tool(() => {
    reserve = each(0, small_reserve)
    process = start_writer("", reserve)
    set_free_bytes(70_000)
    send(process, "web error {"x".repeat(80_000)}\nweb error x\ndb error {"x".repeat(60_000)}\n")
    expect logged_numbers() == [3] and reserve_size() == reserve
  })
}

test "once a refused error is shed, its service's later ones go ahead" {
  with_tool(() => {
    process = start_writer("--buffer 256K", small_reserve)
    set_free_bytes(0)
    send(process, "web error {"x".repeat(60_000)}\nweb error x\n" + root_cause)
    wait(1s)
    expect logged_numbers() == [3]

    send(process, "web error x\n".repeat(1200))
    wait(1s)
    expect logged_numbers().first_items(3) == [3, 2, 4]
  })
}

test "the last quarter is of the most that was held, even after an operator removes the reserve" {
  with_tool(() => {
    process = start_writer("", small_reserve)
    remove_file("logs/reserve")
    set_free_bytes(small_reserve / 4)
    wait(3s)
    send(process, root_cause)
    expect logged_numbers().is_empty() and reserve_size() == small_reserve / 4
  })
}

// What the log shows of the errors that were sent since the disk filled, with the reserve whole.
type Spending { left: Int, waiting: List<Sent>, had: [Int; 3] = [0; 3] }

fn Spending.next_from(self, name: Name) -> Sent? { @waiting.first_where(one => one.name == name) }

// How much more its service would have had than is left, if this error were written.
fn Spending.excess(self, error: Sent) -> Int {
  (@had[Int(error.name)] + error.logged_size()) - (@left - error.logged_size())
}

fn Spending.check_all_refused(self, before_number: Int) {
  for name in Name.all {
    if @next_from(name) is some(error) and error.number < before_number {
      expect @excess(error) > -block
    }
  }
}

fn Spending.follow(edit self, error: Sent) {
  expect @next_from(error.name) == error and @excess(error) <= block
  @check_all_refused(before_number: error.number)
  @waiting.retain(other => other.number != error.number)
  @had[Int(error.name)] += error.logged_size()
  @left -= error.logged_size()
}

fn check_spending(sent: [Sent], sent_before_outage: Size) {
  var spending = Spending { left: small_reserve / 4 * 3, waiting: sent[sent_before_outage..] }
  for error in written_in(whole_lines(log_text()), sent)[sent_before_outage..] {
    spending.follow(error)
  }

  spending.check_all_refused(before_number: sent.size + 1)

  // Nothing was given up in vain.
  left_in_file = (reserve_size() else 0) - small_reserve / 4
  expect max(spending.left - block, 0) <= left_in_file <= spending.left
}

table Length | bytes: Int {
  short      | 40
  medium     | 1000
  long       | 4200
  huge       | 30_000
}

type Rounds = Int where 1 <= it <= 40
type Turns = List<(Name, Length)> where 1 <= it.size <= 3
type Pace = at_once | each_flush | each_retry
type Step = errors(Turns, Rounds, Pace) | recover_and_fill
type Steps = List<Step> where it.size <= 5

test "an error gets the reserve just if its service then has had no more than is left" (
  steps: Steps,
) {
  with_tool(() => {
    process = start_writer("--buffer 64M", small_reserve)
    var sent = List<Sent>(), sent_before_outage = 0
    set_free_bytes(0)
    for step in steps {
      match step {
        :errors(turns, rounds, pace) => for _ in 0..rounds {
          for (name, length) in turns {
            add_burst(edit sent, name, :error, 1, "x".repeat(length.bytes))
            process.type_text(input_of(sent.last_items(1)))
            if pace is :each_flush { wait(30ms) } else if pace is :each_retry { wait(300ms) }
          }
        }
        :recover_and_fill => {
          end_outage()
          wait(1s)
          set_free_bytes(0)
          sent_before_outage = sent.size
        }
      }

      wait(1s)
      check_spending(sent, sent_before_outage)
    }

    end_outage()
    expect finish(process) == 0
    audit(whole_lines(log_text()), sent)
  })
}
