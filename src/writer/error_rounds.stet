// Gets errors into the log during an outage, while the other messages wait. A round considers each
// waiting error once, and every retry begins a new one.
part of writer

// What has been learned from writing errors, since the outage began or the last retry.
type Round {
  seen: Int = 0,                // the errors up to this number are written or refused
  follows_fault: Bool = false,  // the last round was stuck
}

type Source = free_space | reserve

fn Writer.begin_round(edit self, follows_fault: Bool) {
  @round = Round { follows_fault }
  @store.forget_free_space()
}

fn Writer.write_urgent(edit self) {
  @store.prepare(spending: :records)
  @write_errors()
}

// Writes each error that fits in the free space, or else in its service's share of the reserve.
fn Writer.write_errors(edit self) {
  claim @ledger.buffer.used() <= (old @ledger).buffer.used()

  if not @ledger.buffer.has_errors_to_pick(@round.seen) { return }

  // After a fault, a write is tried first. Each retry would otherwise count against the shares.
  if @store.max_free > 0 and not @round.follows_fault and not @may_have_free_space() {
    @store.limit_free_space(0)
  }

  loop {
    next = @make_room_for_errors() catch e { fail e.reason }
    (batch, source) = next else return
    if source is :reserve { @store.limit_free_space(0) }

    var lines = List<u8>()
    for key in batch { lines.extend(@ledger.buffer.get(key).line) }
    appended = @write_batch(batch, lines, none)
    reason = appended.failure else continue
    if reason is not :full { fail reason }

    misfit = @ledger.buffer.get(batch.get(appended.lines) else continue)
    @round.seen = misfit.number - 1
    @store.limit_free_space(misfit.line.size - 1)
    if source is :reserve { @store.reserve.forfeit_spare(misfit.tags.service) }
  }
}

// Errors leave over less than a block of what they take from the reserve. That mustn't pass for
// free space, or a service that has had its share would live on what's given up for others.
fn Writer.may_have_free_space(edit self) -> Bool {
  if @store.reserve.shares.is_drawn_on() {
    @store.rebuild_reserve(at_most: block_bytes) catch _ { return false }
  }

  true
}

// Returns the next errors to write, and where their space comes from. The first decides that for
// all of them, so that none takes what was given up for another.
fn Writer.make_room_for_errors(edit self) -> (List<Key>, Source)? {
  var batch = List<Key>(), chosen: Source? = none
  _ = @store.reserve.give_up_by((edit books) => {
    batch = @ledger.buffer.pick_errors(edit @round.seen, batch_bytes, error => {
      size = error.line.size
      source: Source = chosen else (if size <= @store.max_free { :free_space } else { :reserve })
      if source is :reserve and not books.grant(error.tags.service, size) { return false }
      chosen = source
      true
    })
  })

  (batch, try chosen)
}
