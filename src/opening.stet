// The records that a run begins with: a gap mark if one is due, and then the start record.
import ./log_file { Ending }
import ./log_folder { Traces }
import ./records

pub type Opening =
  | undecided         // The writer has yet to see what earlier runs left.
  | owed(List<Text>)  // These come before any other line of the run.
  | written

// Whether the last run may have had messages that its log doesn't account for.
pub fn is_gap_due(traces: Traces, ending: Ending) -> Bool {
  // `stopped` may have come from a backup, so the log has a say too.
  (traces.was_used and not traces.has_stopped)
    or ending.is_torn
    or ending.last_line is :expiry(_) | :other
}

pub fn Opening.new(now: Moment, has_gap: Bool) -> Opening {
  :owed(if has_gap { [records.gap(now), records.start(now)] } else { [records.start(now)] })
}

pub fn Opening.owed_text(self) -> Text {
  if self is :owed(lines) { lines.join("") } else { "" }
}

// Notes that a write which began with `owed_text` got this many lines into the log.
pub fn Opening.mark_written(edit self, count: Size) {
  if self is :owed(lines) {
    self = if count < lines.size { :owed(copy lines[count..]) } else { :written }
  }
}
