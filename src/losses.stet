// Counts the dropped messages until they're reported, in bounded memory whatever their tags.
import ./messages { Message, Severity, Tags }

// For each severity, this many services may have a count of their own at a time.
const max_named = 500
const max_name_bytes = 255

// What a loss is counted under. `service` is none for the others, which have no count of their own.
pub data Account { service: Text?, severity: Severity }

// The messages of an account that were dropped since its last summary. `bytes` is the size of
// their lines, and `first` and `last` are when the first and the last of them were received.
pub data Loss { messages: Int, bytes: Int, first: Moment, last: Moment }

pub type Losses {
  pub readonly counts: Map<Account, Loss> = Map(),
  named: [Int; 4] = [0; 4],  // how many services have a count, for each severity
}
  claim every severity: Severity { @named[Int(severity)] == @places_taken(severity) }
  claim @counts.size == @size_of(:debug) + @size_of(:info) + @size_of(:warn) + @size_of(:error)
  // Whatever the input, the counts are bounded in number and in size.
  claim every severity: Severity { @places_taken(severity) <= 500 }
  claim @counts.size <= 4 * 501
  claim every account, _ in @counts { (account.service?.size else 0) <= 255 }

pub fn Losses.new() -> Losses { Losses {} }

pub spec fn Losses.total(self) -> Int { @counts.values().sum(loss => loss.messages) }

spec fn Losses.places_taken(self, severity: Severity) -> Int {
  @counts.keys().count(account => account.service is not none and account.severity == severity)
}

spec fn Losses.size_of(self, severity: Severity) -> Int {
  @named[Int(severity)] + if @counts.has(Account { service: none, severity }) { 1 } else { 0 }
}

// A service keeps its own count, and gets one if its name is short enough and there's a place.
spec fn Losses.account_for(self, tags: Tags) -> Account {
  own = Account { service: tags.service, severity: tags.severity }
  has_place = tags.service.size <= 255 and @places_taken(tags.severity) < 500
  if @counts.has(own) or has_place {
    own
  } else {
    Account { service: none, severity: tags.severity }
  }
}

pub fn Losses.add(edit self, lost: Message) {
  spec counted = (old self).account_for(lost.tags)
  spec before = (old @counts).get(counted)

  // A service's summary runs from the first message that it counts to this one. The others' runs
  // from the earliest to the latest.
  claim if counted.service is none {
    @counts[counted].first == min(before?.first else lost.received, lost.received)
      and @counts[counted].last == max(before?.last else lost.received, lost.received)
  } else {
    @counts[counted].first == (before?.first else lost.received)
      and @counts[counted].last == lost.received
  }

  // It's counted under its own account, and under no other.
  claim @counts[counted].messages == (before?.messages else 0) + 1
  claim @counts[counted].bytes == (before?.bytes else 0) + lost.line.size
  claim every other: Account {
    other == counted or @counts.get(other) == (old @counts).get(other)
  }

  claim @total() == (old self).total() + 1

  var account = Account { service: none, severity: lost.tags.severity }
  if lost.tags.service.size <= max_name_bytes {
    own = Account { service: lost.tags.service, severity: lost.tags.severity }
    if @counts.has(own) {
      account = own
    } else if @named[Int(own.severity)] < max_named {
      @named[Int(own.severity)] += 1
      account = own
    }
  }

  is_shared = account.service is none
  empty = Loss { messages: 0, bytes: 0, first: lost.received, last: lost.received }
  edit loss = @counts.get_or_insert(account, empty)
  loss.messages += 1
  loss.bytes += lost.line.size

  // Only one service's messages are sure to be shed in the order that they came.
  if is_shared {
    (loss.first, loss.last) = (min(loss.first, lost.received), max(loss.last, lost.received))
  } else {
    loss.last = lost.received
  }
}

// Takes out a count whose summary is written, which frees its place.
pub fn Losses.remove(edit self, account: Account) -> Loss {
  loss = @counts.swap_remove(account) else panic("only a counted loss is reported")
  if account.service is not none { @named[Int(account.severity)] -= 1 }
  loss
}

// Returns the accounts in the order to report them, with the named ones first.
pub fn Losses.accounts(self) -> List<Account> {
  @counts.keys().sorted_by(account => account.service is none)
}
