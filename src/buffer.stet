// The messages that are waiting for the disk, and which of them are shed when there are too many.
import sorted { SortedMap }
import ./fairness { Messages, is_removal, may_go, may_outlast, share_of, went_fairly }
import ./messages { Key, Message, Severity }
import ./noise { Noise, listings_for }

type Waiting { messages: Messages, used: Int, noise: Noise }
  claim @messages.is_valid()
  claim every entry in @messages.entries() { entry.key == entry.value.key() }
  claim @used == @messages.entries().sum(entry => entry.value.cost())
  // The ranking is of just what's waiting: each service's share, and each message once.
  claim every name: Text { @noise.of(name) == share_of(@messages, name) }
  claim every name: Text, key: Key {
    @noise.listings(name, key)
      == if @messages.get(key) is some(found) { listings_for(found, name, key) } else { 0 }
  }

pub type Buffer { pub readonly capacity: Size, waiting: Waiting }
  claim @waiting.used <= @capacity
  claim every pub method { identical(@protected(), (old self).protected()) }

pub fn Buffer.new(capacity: Size, take protected: Set<Text> = Set()) -> Buffer {
  waiting = Waiting { messages: SortedMap.new(), used: 0, noise: Noise.new(protected) }
  Buffer { capacity, waiting }
}

pub spec fn Buffer.messages(self) -> Messages { @waiting.messages }

pub spec fn Buffer.protected(self) -> Set<Text> { @waiting.noise.protected }

pub spec fn Buffer.used(self) -> Int { @waiting.used }

pub fn Buffer.size(self) -> Int { @waiting.messages.size }

pub fn Buffer.has_room_for(self, message: Message) -> Bool {
  @waiting.used + message.cost() <= @capacity
}

// Adds a message whose number is the highest so far. Returns those that were shed to make room,
// which may include the new one.
pub fn Buffer.add(edit self, take message: Message) -> List<Message> {
  claim @size() + result.size == (old self).size() + 1
  claim result.is_empty() == (old self).has_room_for(old message)
  claim @used() <= (old self).used() + (old message).cost()

  // Shedding stops as soon as the rest fit.
  claim if result.last() is some(last) { @used() + last.cost() > @capacity }

  // No message leaves without being returned.
  claim result.has(old message) or @waiting.messages.get((old message).key()) == old message
  claim every entry in (old self).waiting.messages.entries() {
    result.has(entry.value) or @waiting.messages.get(entry.key) == entry.value
  }

  // What's kept is at least as important as what's shed, and a service pays with its least severe.
  claim every shed in result {
    every kept in @waiting.messages.entries() {
      may_outlast(kept.value.tags, shed.tags, @protected())
    }
  }

  // An error is never dropped while a debug message remains.
  claim if result.any(shed => shed.tags.severity == :error) {
    every kept in @waiting.messages.entries() { kept.value.tags.severity != :debug }
  }

  // A service never loses a message while a noisier one keeps one that's no more important, except
  // for a debug message that goes in place of an error.
  claim every turn in 0..result.size {
    went_fairly(result[turn..], @waiting.messages, @protected())
  }

  spec protected = @protected()
  @waiting.add(message)
  var shed = List<Message>()
  while @waiting.used > @capacity {
    invariant identical(@protected(), protected)
    invariant @waiting.used + shed.sum(lost => lost.cost())
      == (old self).used() + (old message).cost()
    invariant @waiting.used <= (old self).used() + (old message).cost()
    invariant shed.is_empty() or not (old self).has_room_for(old message)

    // The prover finds these by itself, but only after a long search.
    invariant if shed.last() is some(last) { @waiting.used + last.cost() > @capacity }
    invariant shed.has(old message) or @waiting.messages.get((old message).key()) == old message
    invariant every entry in (old self).waiting.messages.entries() {
      shed.has(entry.value) or @waiting.messages.get(entry.key) == entry.value
    }

    invariant every turn in 0..shed.size { went_fairly(shed[turn..], @waiting.messages, protected) }

    spec before = @waiting.messages
    next = @waiting.shed()
    proof fairness.stays_fair(shed, before, next, @waiting.messages, protected)
    shed.push(next)
  }

  shed
}

// Returns the oldest messages, in the order that they came. It stops at the one that brings their
// lines to `enough_bytes`.
pub fn Buffer.oldest(self, enough_bytes: Size) -> List<read Message> {
  claim if result.is_empty() and enough_bytes > 0 { @size() == 0 }

  var candidates = List<read Message>()
  for at, severity in Severity.all {
    invariant if candidates.is_empty() and enough_bytes > 0 {
      every entry in @messages().entries() { Int(entry.value.tags.severity) >= at }
    }

    var bytes = 0
    for entry in @waiting.of(severity) {
      if bytes >= enough_bytes { break }
      bytes += entry.value.line.size
      candidates.push(entry.value)
    }
  }

  candidates.sort_by_int(message => message.number)
  var total = 0, count = 0
  while count < candidates.size and total < enough_bytes {
    total += candidates[count].line.size
    count += 1
  }

  candidates.truncate(count)
  candidates
}

// Whether some service's oldest error has a number above `seen`.
pub fn Buffer.has_errors_to_pick(self, seen: Int) -> Bool {
  @waiting.noise.first_errors.last() is some(number) and number > seen
}

// Goes through the errors after the number `seen`, which it moves along, and returns those that
// `accepts` takes. None passes an older error of its own service. It stops at the one that brings
// their lines to `enough_bytes`.
pub fn Buffer.pick_errors(
  self,
  edit seen: Int,
  enough_bytes: Size,
  accepts: fn(Message) -> Bool,
) -> List<Key> {
  // This merges the services' queues, so a storm that waits behind a refused error costs nothing.
  // `next` has each candidate's number, and its position in its queue.
  var firsts = @waiting.noise.first_errors.iter().greater_than(seen), next = Heap<(Int, Int)>()
  if firsts.next() is some(first) { next.push((first, 0), sorted.lt) }

  var picked = List<Key>(), bytes = 0
  while bytes < enough_bytes {
    (number, position) = next.pop(sorted.lt) else break
    if position == 0 and firsts.next() is some(first) { next.push((first, 0), sorted.lt) }

    seen = number
    error = @get((Int(Severity.error), number))
    if not accepts(error) { continue }
    picked.push(error.key())
    bytes += error.line.size
    if @waiting.noise.number_at(error.tags, position + 1) is some(later) {
      next.push((later, position + 1), sorted.lt)
    }
  }

  picked
}

// Errors and protected messages go first.
type Turn { goes_first: Bool, key: Key, noise: Int, service: Str }

spec fn Turn.is_true_of(self, held: Messages, protected: Set<Text>) -> Bool {
  held.get(@key) is some(message)
    and @key == message.key()
    and @goes_first == (fairness.saving_group(message.tags, protected) is not :rest)
    and @noise == share_of(held, message.tags.service)
}

spec fn Turn.may_precede(self, later: Turn) -> Bool {
  if @goes_first != later.goes_first { return @goes_first }
  @key.0 > later.key.0 or (@key.0 == later.key.0 and @noise <= later.noise)
}

// Returns all the messages, in the order to save them when there may not be room for all: the
// errors, the protected services' others, and the rest. Each group has the most severe first, and
// of those the quietest service's, from its oldest.
pub fn Buffer.saving_order(self) -> List<Key> {
  claim fairness.is_saving_order(result, @messages(), @protected())

  var turns = List<Turn>()
  for entry in @waiting.messages.iter() {
    invariant every turn in turns { turn.is_true_of(@messages(), @protected()) }
    invariant turns.map(turn => turn.key) + _rest.entries().map(later => later.key)
      == @messages().entries().map(held => held.key)

    service = entry.value.tags.service
    goes_first = entry.value.tags.severity is :error or @waiting.noise.protected.has(service)
    turns.push(Turn { goes_first, key: entry.key, noise: @waiting.noise.of(service), service })
  }

  // This is backward, so that ties between services go as they do in shedding.
  turns.sort_by(turn => (turn.goes_first, turn.key.0, -turn.noise, turn.service, -turn.key.1))
  prove every i in 0..turns.size {
    every j in i..turns.size { turns[j].may_precede(turns[i]) }
  }

  turns.reverse()
  prove every turn in turns { turn.is_true_of(@messages(), @protected()) }
  prove every entry in @messages().entries() {
    any turn in turns { turn.key == entry.key }
  }

  prove every i in 0..turns.size {
    every j in i..turns.size { turns[i].may_precede(turns[j]) }
  }

  turns.map(turn => turn.key)
}

pub fn Buffer.get(self, key: Key) -> read Message {
  @waiting.messages.get(key) else panic("it's still waiting")
}

// The message has to be the oldest of those with its tags.
pub fn Buffer.remove(edit self, key: Key) -> Message {
  claim @size() == (old self).size() - 1 and @used() <= (old self).used()
  claim every other: Key {
    @messages().has(other) == (other != key and (old self).messages().has(other))
  }

  @waiting.remove(key)
}

// Sheds the next message, as if the buffer were too full. Returns none if it's empty.
pub fn Buffer.shed(edit self) -> Message? {
  claim @size() == (old self).size() - (if result is none { 0 } else { 1 })
  claim (result is none) == ((old self).size() == 0)
  claim if result is some(lost) {
    every kept in @messages().entries() { may_outlast(kept.value.tags, lost.tags, @protected()) }
  }

  if @size() == 0 { none } else { @waiting.shed() }
}

fn Waiting.of(self, severity: Severity) -> sorted.Iter<Key, Message> {
  @messages.iter()
    .at_least((Int(severity), Int.min_value()))
    .at_most((Int(severity), Int.max_value()))
}

fn Waiting.add(edit self, take message: Message) {
  @noise.add(message)
  @used += message.cost()
  if @messages.put(message.key(), message) is not none { panic("each message has its own number") }
}

fn Waiting.shed(edit self) -> Message {
  claim may_go(result, (old self).messages, @noise.protected)
  claim is_removal((old self).messages, result, @messages)
  claim @messages.size == (old self).messages.size - 1
  claim @used == old @used - result.cost() and identical(@noise.protected, old @noise.protected)
  claim every entry in (old self).messages.entries() {
    entry.value == result or @messages.get(entry.key) == entry.value
  }

  key = @noise.next_to_shed() else panic("an empty buffer is never over its capacity")
  prove @messages.get(key) is some(found)
    and found.tags.service == @noise.payer()
    and key == found.key()
  prove every kept in @messages.entries() { @messages.get(kept.key) == kept.value }
  prove every kept in @messages.entries() { @noise.listings(kept.value.tags.service, kept.key) > 0 }
  spec storm = @noise.storm()
  prove @noise.of(storm) == share_of(@messages, storm)
  prove if @noise.has_only_errors(storm) { fairness.has_only_errors(@messages, storm) }
  @remove(key)
}

fn Waiting.remove(edit self, key: Key) -> Message {
  message = @messages.remove(key) else panic("only a waiting message is chosen")
  @used -= message.cost()
  @noise.remove(message)
  spec name = message.tags.service
  prove every other: Text {
    share_of(@messages, other)
      == share_of((old self).messages, other) - fairness.cost_to(other, message)
  }

  prove every kept in @messages.entries() { @messages.get(kept.key) == kept.value }
  prove every kept in @messages.entries() { @noise.listings(kept.value.tags.service, kept.key) > 0 }
  prove @noise.of(name) == share_of(@messages, name) by {
    prove if every kept in @messages.entries() { kept.value.tags.service != name } {
      share_of(@messages, name) == 0
    }
  }

  message
}
