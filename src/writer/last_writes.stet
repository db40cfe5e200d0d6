// The last writes of a run: as many waiting messages as can be saved, the loss summaries, and the
// stop record.
part of writer

pub table Outcome | exit_code: u8 {
  complete        | 0
  dropped_some    | 1
  unrecorded      | 3  // The log doesn't have the whole account of the run.
}

// Ends the run. What can't be written now, most important first, is counted as dropped. If
// input was lost, nobody knows how much, so the next run marks a gap.
pub fn Writer.close(edit self, has_lost_input: Bool) -> Outcome {
  // A run only counts as cleanly stopped once its closing records are in the log.
  claim before LogFolder.mark_stopped(_) { Writer.write_closing returned _ and not has_lost_input }

  // Nothing is given up before the last writes have been tried.
  claim before Ledger.drop_waiting(_) { Writer.write_last_messages called }

  // The exit code tells the truth.
  claim @ledger.buffer.size() == 0 and @ledger.received == old @ledger.received
  claim if result is :complete { @ledger.written == @ledger.received }
  claim if result is :dropped_some { 0 < @ledger.dropped and @ledger.reported == @ledger.dropped }

  @retry()
  @write_last_messages() catch _ {}
  @ledger.drop_waiting()
  @write_closing() catch reason {
    io.print_error("logkeep: the log couldn't take these records: {reason}")
    now = Clock.now()
    for line in records.summaries(now, @ledger.losses) { io.print_error(line.trim()) }
    io.print_error(records.stop(now, @ledger).trim())
    return :unrecorded
  }

  if not has_lost_input {
    @store.mark_stopped() catch e { io.print_error("logkeep: the next run will mark a gap: {e}") }
  }

  if @ledger.dropped > 0 { :dropped_some } else { :complete }
}

// What this doesn't write is dropped, so it goes by importance and noise, and not by age.
fn Writer.write_last_messages(edit self) {
  claim saved_fairly(
    (old @ledger).buffer.messages(),
    @ledger.buffer.messages(),
    (old @ledger).buffer.protected(),
  )

  @store.prepare(spending: :records)
  order = @ledger.buffer.saving_order()
  spec held = @ledger.buffer.messages()
  var done = 0
  while done < order.size {
    // What has left the buffer is always the start of the order.
    invariant have_left(order[..done], held, @ledger.buffer.messages())

    // A batch has one severity, since errors may spend more of the reserve.
    severity = order[done].0
    var lines = List<u8>(), end = done
    while end < order.size and order[end].0 == severity and lines.size < batch_bytes {
      lines.extend(@ledger.buffer.get(order[end]).line)
      end += 1
    }

    purpose: Purpose = if severity == Int(Severity.error) { :errors } else { :last_messages }
    appended = @write_batch(order[done..end], lines, purpose)

    // What has been written is still the start of the order.
    prove order[..done + appended.lines] == order[..done] + order[done..end][..appended.lines]
    done += appended.lines
    prove have_left(order[..done], held, @ledger.buffer.messages())
    if appended.failure is not none { break }
  }

  proof fairness.any_start_is_fair(
    order,
    done,
    held,
    @ledger.buffer.messages(),
    (old @ledger).buffer.protected(),
  )
}

fn Writer.write_closing(edit self) {
  proved require @ledger.buffer.size() == 0
  claim if succeeds { Writer.write_stop returned _ }
  claim if succeeds { @ledger.reported == @ledger.dropped }

  @store.prepare(spending: :records)
  @write_summaries(spending: :records)
  @write_stop()
}

fn Writer.write_stop(edit self) {
  // In the log, the stop record comes after every message and every summary.
  proved require @ledger.buffer.size() == 0 and @ledger.reported == @ledger.dropped
  claim if succeeds {
    last LogStore.append returned appended and appended.failure is none
  }

  if @store.append(records.stop(Clock.now(), @ledger), :records).failure is some(reason) {
    fail reason
  }
}
