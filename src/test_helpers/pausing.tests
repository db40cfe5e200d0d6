// Pauses the writer just before one of its file operations, so that a test can act at that point.
import sim
import server/scenarios { wait }

// `operation` counts from when `interrupt` is called.
pub data PausePoint { operation: Int, is_past_the_end: Bool = false }

// Has the test run once for each operation. There have to be fewer than `limit`, so none is left
// out.
pub fn each_file_operation(limit: Int) -> PausePoint {
  operation = each(1..=limit)
  PausePoint { operation, is_past_the_end: operation == limit }
}

// Lets this much time pass. Returns what `act` did, or none if the operation didn't come.
pub fn PausePoint.interrupt<T>(self, time_to_pass: Duration, act: concurrent fn() -> T) -> T? {
  (_, done) = sim.pause_at_file_operation(@operation, 1m, () => wait(time_to_pass), _ => act())
  if @is_past_the_end { expect done is none }
  done
}
