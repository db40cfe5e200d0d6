// Checks who gets how much of the reserve, in whole runs on a full disk.
import server/scenarios { wait }
import ./main
import ./scene { finish, log_text, set_free_bytes, start_writer }

with scenarios

fn with_tool(steps: fn()) { scenarios.run(main.main, autostart: false, steps) }

const default_reserve = 4 << 20

test "errors get through on a reserve that was never whole" {
  with_tool(() => {
    set_free_bytes(900 << 10)
    process = start_writer("--linger 0s", default_reserve)
    wait(3s)
    process.type_text("db error checkpoint failed\n".repeat(1000))
    wait(1s)
    expect log_text().count(" db error ") == 1000
    expect finish(process) == 0
  })
}
