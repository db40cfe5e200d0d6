// The writer's own lines in the log. Each has a "!" where a message has its number, so no input can
// pass for one.
import time
import ./ledger { Ledger }
import ./losses { Account, Loss, Losses }

fn record(now: Moment, text: Str) -> Text { "{time.format_ms(now)} ! {text}\n" }

pub fn gap(now: Moment) -> Text {
  record(now, "gap messages=unknown (the last run didn't finish its log)")
}

pub fn start(now: Moment) -> Text { record(now, "start") }

pub fn stop(now: Moment, books: Ledger) -> Text {
  // Nothing is still waiting, so the record accounts for every message.
  proved require books.buffer.size() == 0 and books.received == books.written + books.dropped

  record(now, "stop received={books.received} written={books.written} dropped={books.dropped}")
}

// Returns a line for each account, in their order.
pub fn summaries(now: Moment, owed: Losses) -> List<Text> {
  owed.accounts().map(account => lost(now, account, owed.counts[account]))
}

fn lost(now: Moment, account: Account, loss: Loss) -> Text {
  whose: Text = if account.service is some(name) { "service={name}" } else { "others" }
  who = "{whose} severity={account.severity.name}"
  when = "first={time.format_ms(loss.first)} last={time.format_ms(loss.last)}"
  record(now, "lost {who} messages={loss.messages} bytes={loss.bytes} {when}")
}
