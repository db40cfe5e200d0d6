test "a write that stops after the gap mark leaves the start record owed" {
  now = Moment.epoch()
  var first = Opening.new(now, has_gap: true)
  first.mark_written(0)
  expect first.owed_text() == records.gap(now) + records.start(now)
  first.mark_written(1)
  expect first.owed_text() == records.start(now)

  // An expiry's record may be in the same write.
  first.mark_written(each(1, 2))
  expect first is :written and first.owed_text().is_empty()
}
