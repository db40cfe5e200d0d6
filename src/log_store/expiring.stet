// Expires files as the log grows, and finds the space for their records.
part of log_store

// If this fails, `expire` tries it again.
fn LogStore.finish_earlier_expiry(edit self) {
  edit sealed = @archive else return
  {
    sealed.read_history(@folder)
    sealed.finish_expiry(@folder)
  } catch e {
    if e.reason is not :full { @notices.warn_once(:over_keep, e) }
  }
}

// Records and removes files until the sealed ones are within their limit.
fn LogStore.expire(edit self) {
  // A file is only marked for removal once all of its record counts as written.
  claim before Archive.mark_recorded(_, marked) {
    last records.expired(_, marked.file) returned record
      and last LogStore.append_to_file(_, lines, _) returned appended
      and lines.ends_with(record)
      and appended.bytes == lines.size
  }

  // Once these expiries have dipped into what's held back, emptied files have to wait, or their
  // records would use it up. A reserve that was already short of it, as when it's yet to be built,
  // doesn't count as a dip.
  held_back_at_first = min(@reserve.shares.held, @reserve.shares.held_back())
  while @next_expiry(is_last_space: @reserve.shares.held < held_back_at_first) is some(expiry) {
    (is_recorded, failure) =
      @append_with_opening(records.expired(Clock.now(), expiry.file), :expiry)

    // If a file was sealed instead, that can change what's spared, so the choice is made again.
    if is_recorded and edit @archive is some(sealed) { sealed.mark_recorded(expiry) }
    if failure is some(reason) { fail reason }
  }

  // This has the first use of the space that they freed.
  @reserve.refill_held_back() catch _ {}
}

// Finishes the last expiry, and returns the next one, if another is needed.
fn LogStore.next_expiry(edit self, is_last_space: Bool) -> Expiry? {
  loop {
    edit sealed = @archive else return none
    if sealed.upkeep is not :due { return none }

    return ({
      sealed.read_history(@folder)
      sealed.finish_expiry(@folder)
      sealed.next_expiry(@folder, edit @log, is_last_space)
    }) catch e {
      if e.reason is not :full {
        sealed.put_off()
        @notices.warn_once(:over_keep, e)
        return none
      }

      // Some disks need space to remove a file.
      if @give_up(block_bytes, :expiry) { continue }
      fail e.reason
    }
  }
}

// An expiry may free nothing, as when another program has the file open. The lines after it mustn't
// then live on what was given up for its record, or they could run through the whole reserve.
fn LogStore.expire_between_lines(edit self, spending: Purpose?) {
  // A start's expiries come after its gap and start records.
  if @opening is not :written { return }

  held = @reserve.shares.held
  @expire()
  taken = held - @reserve.shares.held
  if taken <= 0 or spending == :records { return }

  @rebuild_reserve(at_most: taken) catch reason {
    @limit_free_space(0)
    if not @give_up(block_bytes, spending) { fail reason }
  }
}
