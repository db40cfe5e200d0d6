// The writer's own lines in the log. Each has a "!" where a message has its number, so no input can
// pass for one.
import time
import ./contents { Expired }
import ./ledger { Ledger }
import ./losses { Account, Loss, Losses }
import ./retention { sealed_name }

fn record(now: Moment, text: Str) -> Text { "{time.format_ms(now)} ! {text}\n" }

pub const gap_text = "gap messages=unknown (the last run didn't finish its log)"

pub fn gap(now: Moment) -> Text { record(now, gap_text) }

pub fn start(now: Moment) -> Text { record(now, "start") }

pub fn stop(now: Moment, books: Ledger) -> Text {
  // Nothing is still waiting, so the record accounts for every message.
  proved require books.buffer.size() == 0 and books.received == books.written + books.dropped

  record(now, "stop received={books.received} written={books.written} dropped={books.dropped}")
}

// Returns a line for each account, in their order.
pub fn summaries(now: Moment, owed: Losses) -> List<Text> {
  owed.accounts().map(account => lost(now, account, owed.counts[account]))
}

fn lost(now: Moment, account: Account, loss: Loss) -> Text {
  whose: Text = if account.service is some(name) { "service={name}" } else { "others" }
  who = "{whose} severity={account.severity.name}"
  when = period(loss.first, loss.last)
  record(now, "lost {who} messages={loss.messages} bytes={loss.bytes} {when}")
}

pub fn expired(now: Moment, file: Expired) -> Text {
  counts = "messages={file.held.messages} errors={file.held.errors}"
  when = if file.held.times is some((first, last)) {
    period(first, last)
  } else {
    "first=none last=none"
  }

  written = "total_messages={file.totals.messages} total_errors={file.totals.errors}"
  missed = "total_lost={file.totals.lost} total_gaps={file.totals.gaps}"
  record(now, "expired file={sealed_name(file.number)} {counts} {when} {written} {missed}")
}

fn period(first: Moment, last: Moment) -> Text {
  "first={time.format_ms(first)} last={time.format_ms(last)}"
}
