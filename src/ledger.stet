// Accounts for every message of a run. It uses no ports, so its rules can be proved.
import ./buffer { Buffer }
import ./messages { Key, Message, Tags }

// The messages with some tags that were dropped since their last summary. `bytes` is the size of
// their lines, and `first` and `last` are when the first and the last of them were received.
pub data Loss { messages: Int, bytes: Int, first: Moment, last: Moment }

pub type Ledger {
  pub readonly buffer: Buffer,
  pub readonly losses: Map<Tags, Loss> = Map(),
  pub readonly received: Int = 0,
  pub readonly written: Int = 0,
  pub readonly dropped: Int = 0,
  pub readonly reported: Int = 0,  // the dropped messages whose summaries are in the log
}
  // Every message is written, waiting or counted as dropped.
  claim @received == @written + @buffer.size() + @dropped and @dropped >= 0
  // Every dropped message is in one summary, which is either in the log or still to be written.
  claim @dropped == @reported + @losses.values().sum(loss => loss.messages)
  // Whatever the input, the counts are bounded in number and in size.
  claim @losses.size <= 4 * 501
  claim every tags, _ in @losses { tags.service.size <= 255 }

pub fn Ledger.new(capacity: Size) -> Ledger { Ledger { buffer: Buffer.new(capacity) } }

pub fn Ledger.receive(edit self, take message: Message) {
  claim @received == old @received + 1 and @written == old @written
  claim (@dropped == old @dropped) == (old @buffer).has_room_for(old message)

  @received += 1
  shed = @buffer.add(message)
  for lost in shed { count_loss(edit @losses, lost, proof_only(@buffer)) }
  @dropped += shed.size
}

// Notes that this waiting message is now in the log.
pub fn Ledger.mark_written(edit self, key: Key) {
  claim @written == old @written + 1 and @received == old @received and @dropped == old @dropped

  _ = @buffer.remove(key)
  @written += 1
}

// Notes that the summary for these tags is now in the log.
pub fn Ledger.mark_reported(edit self, tags: Tags) {
  claim not @losses.has(tags) and @reported == old @reported + (old @losses)[tags].messages

  loss = @losses.swap_remove(tags) else panic("only a counted loss is reported")
  @reported += loss.messages
}

// Counts all that's still waiting as dropped, at the end of a run.
pub fn Ledger.drop_waiting(edit self) {
  claim @received == old @received and @written == old @written
  claim @buffer.size() == 0

  while @buffer.shed() is some(lost) {
    count_loss(edit @losses, lost, proof_only(@buffer))
    @dropped += 1
  }
}

fn count_loss(edit losses: Map<Tags, Loss>, lost: Message, left: ProofOnly<Buffer>) {
  // Every drop comes through here, so this holds in an outage and at the end of a run alike.
  proved require every kept in left.messages().entries() {
    Int(lost.tags.severity) <= Int(kept.value.tags.severity)
  }

  // An error is never dropped while a debug message remains in the buffer.
  proved require if lost.tags.severity == :error {
    every kept in left.messages().entries() { kept.value.tags.severity != :debug }
  }

  // Its summary runs from the first message that it counts to this one.
  claim losses[lost.tags].first == ((old losses).get(lost.tags)?.first else lost.received)
  claim losses[lost.tags].last == lost.received

  // It's counted under its own service and severity, and under no other.
  claim losses[lost.tags].messages == ((old losses).get(lost.tags)?.messages else 0) + 1
  claim losses[lost.tags].bytes == ((old losses).get(lost.tags)?.bytes else 0) + lost.line.size
  claim every other: Tags {
    other == lost.tags or losses.get(other) == (old losses).get(other)
  }

  empty = Loss { messages: 0, bytes: 0, first: lost.received, last: lost.received }
  edit loss = losses.get_or_insert(lost.tags, empty)
  loss.messages += 1
  loss.bytes += lost.line.size
  loss.last = lost.received
}
