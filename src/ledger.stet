// Accounts for every message of a run. It uses no ports, so its rules can be proved.
import ./buffer { Buffer }
import ./fairness { may_outlast }
import ./losses { Account, Losses }
import ./messages { Key, Message }

pub type Ledger {
  pub readonly buffer: Buffer,
  pub readonly losses: Losses = Losses.new(),
  pub readonly received: Int = 0,
  pub readonly written: Int = 0,
  pub readonly dropped: Int = 0,
  pub readonly reported: Int = 0,  // the dropped messages whose summaries are in the log
}
  // Every message is written, waiting or counted as dropped.
  claim @received == @written + @buffer.size() + @dropped and @dropped >= 0
  // Every dropped message is in one summary, which is either in the log or still to be written.
  claim @dropped == @reported + @losses.total()

pub fn Ledger.new(capacity: Size, take protected: Set<Text> = Set()) -> Ledger {
  Ledger { buffer: Buffer.new(capacity, protected) }
}

pub fn Ledger.receive(edit self, take message: Message) {
  claim @received == old @received + 1 and @written == old @written
  claim (@dropped == old @dropped) == (old @buffer).has_room_for(old message)
  claim @buffer.used() <= (old @buffer).used() + (old message).cost()

  @received += 1
  shed = @buffer.add(message)
  for at, lost in shed {
    invariant @losses.total() == (old @losses).total() + at

    count_loss(edit @losses, lost, proof_only(@buffer))
  }

  @dropped += shed.size
}

// Notes that this waiting message is now in the log.
pub fn Ledger.mark_written(edit self, key: Key) {
  claim @written == old @written + 1 and @received == old @received and @dropped == old @dropped

  _ = @buffer.remove(key)
  @written += 1
}

// Notes that this account's summary is now in the log.
pub fn Ledger.mark_reported(edit self, account: Account) {
  claim not @losses.counts.has(account)
    and @reported == old @reported + (old @losses).counts[account].messages

  @reported += @losses.remove(account).messages
}

// Counts all that's still waiting as dropped, at the end of a run.
pub fn Ledger.drop_waiting(edit self) {
  claim @received == old @received and @written == old @written
  claim @buffer.size() == 0

  while @buffer.shed() is some(lost) {
    count_loss(edit @losses, lost, proof_only(@buffer))
    @dropped += 1
  }
}

fn count_loss(edit counted: Losses, lost: Message, left: ProofOnly<Buffer>) {
  // Every drop comes through here, so this holds in an outage and at the end of a run alike.
  proved require every kept in left.messages().entries() {
    may_outlast(kept.value.tags, lost.tags, left.protected())
  }

  // An error is never dropped while a debug message remains in the buffer.
  proved require if lost.tags.severity == :error {
    every kept in left.messages().entries() { kept.value.tags.severity != :debug }
  }

  // A protected service loses nothing while another's debug, info or warn message is waiting,
  // unless that's protected too.
  proved require if left.protected().has(lost.tags.service) {
    every kept in left.messages().entries() {
      kept.value.tags.severity == :error or left.protected().has(kept.value.tags.service)
    }
  }

  counted.add(lost)
}
