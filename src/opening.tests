import ./contents { Counts, Expired, Extent, LastLine }

const never_used = Traces { was_used: false, has_stopped: false, has_expiring: false }
const stopped = Traces { was_used: true, has_stopped: true, has_expiring: false }
const not_stopped = Traces { was_used: true, has_stopped: false, has_expiring: false }

test "a gap is due unless both the folder and the log show a clean stop, or no run" {
  clean = Ending { last_line: each(LastLine.nothing, LastLine.stop), is_torn: false }
  expect not is_gap_due(never_used, clean) and not is_gap_due(stopped, clean)
  expect is_gap_due(not_stopped, clean)
  expect is_gap_due(stopped, Ending { ..clean, is_torn: true })

  expiry = LastLine.expiry(Expired { number: 1, held: Extent {}, totals: Counts {} })
  expect is_gap_due(stopped, Ending { ..clean, last_line: each(LastLine.other, expiry) })
}

test "a write that stops after the gap mark leaves the start record owed" {
  now = Moment.epoch()
  var first = Opening.new(now, has_gap: true)
  first.mark_written(0)
  expect first.owed_text() == records.gap(now) + records.start(now)
  first.mark_written(1)
  expect first.owed_text() == records.start(now)

  // An expiry's record may be in the same write.
  first.mark_written(each(1, 2))
  expect first is :written and first.owed_text().is_empty()
}
