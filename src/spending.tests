// Checks who gets how much of the reserve, in whole runs on a full disk.
import server/scenarios { wait, write_file }
import ./auditor { Level }
import ./main
import ./scene { finish, log_text, reserve_size, set_free_bytes, start_writer }

with scenarios

fn with_tool(steps: fn()) { scenarios.run(main.main, autostart: false, steps) }

const default_reserve = 4 << 20
const block = 4096

test "errors get through on a reserve that was never whole" {
  with_tool(() => {
    set_free_bytes(900 << 10)
    process = start_writer("--linger 0s", default_reserve)
    wait(3s)
    process.type_text("db error checkpoint failed\n".repeat(1000))
    wait(1s)
    expect log_text().count(" db error ") == 1000
    expect finish(process) == 0
  })
}

type Blocks = Int where 0 <= it <= 40

test "however much the reserve came to hold, a flood gets its share of that and no more" (
  left_by_last_run: Blocks,
  free_at_start: Blocks,
  freed_later: Blocks,
  level: Level,
) {
  with_tool(() => {
    write_file("logs/reserve", "r".repeat(left_by_last_run * block))

    // The extra room is for the opening records, and for enough of a reserve for the closing ones.
    set_free_bytes((free_at_start + 4) * block + 200)
    process = start_writer("--linger 0s", 64 * block)
    wait(3s)
    set_free_bytes(freed_later * block)
    wait(3s)

    most = reserve_size() else 0
    set_free_bytes(0)
    process.type_text("web {level.name} {"x".repeat(900)}\n".repeat(300))
    expect finish(process) == 1

    // The last records may have taken a block more.
    floor = if level is :error { most / 4 } else { most / 2 }
    expect floor - block <= (reserve_size() else 0) <= floor
    saved = log_text().lines().filter(line => line.ends_with("x")).sum(line => line.size + 1)
    expect most - floor - 1000 < saved <= most - floor
  })
}
