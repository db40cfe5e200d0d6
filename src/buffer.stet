// The messages that are waiting for the disk, and which of them are shed when there are too many.
import sorted { SortedMap }
import ./messages { Message, Severity }
import ./noise { Noise }

// A message's severity and its number. So the first in the buffer is one of the least important.
type Key = (Int, Int)

fn key_of(message: Message) -> Key { (Int(message.tags.severity), message.number) }

type Waiting { messages: SortedMap<Key, Message>, used: Int, noise: Noise }
  claim @messages.is_valid()
  claim every entry in @messages.entries() { entry.key == key_of(entry.value) }
  claim @used == @messages.entries().sum(entry => entry.value.cost())

pub type Buffer { pub readonly capacity: Size, waiting: Waiting }
  claim @waiting.used <= @capacity

pub fn Buffer.new(capacity: Size) -> Buffer {
  Buffer { capacity, waiting: Waiting { messages: SortedMap.new(), used: 0, noise: Noise.new() } }
}

pub fn Buffer.size(self) -> Int { @waiting.messages.size }

pub fn Buffer.has_room_for(self, message: Message) -> Bool {
  @waiting.used + message.cost() <= @capacity
}

// Adds a message whose number is the highest so far. Returns those that were shed to make room,
// which may include the new one.
pub fn Buffer.add(edit self, take message: Message) -> List<Message> {
  claim @size() + result.size == (old self).size() + 1
  claim result.is_empty() == (old self).has_room_for(old message)

  // No message leaves without being returned.
  claim result.has(old message) or @waiting.messages.get(key_of(old message)) == old message
  claim every entry in (old self).waiting.messages.entries() {
    result.has(entry.value) or @waiting.messages.get(entry.key) == entry.value
  }

  // What's kept is at least as important as what's shed.
  claim every shed in result {
    every kept in @waiting.messages.entries() {
      Int(shed.tags.severity) <= Int(kept.value.tags.severity)
    }
  }

  // An error is never dropped while a debug message remains.
  claim if result.any(shed => shed.tags.severity == :error) {
    every kept in @waiting.messages.entries() { kept.value.tags.severity != :debug }
  }

  @waiting.add(message)
  var shed = List<Message>()
  while @waiting.used > @capacity {
    // The prover finds these by itself, but only after a long search.
    invariant shed.has(old message) or @waiting.messages.get(key_of(old message)) == old message
    invariant every entry in (old self).waiting.messages.entries() {
      shed.has(entry.value) or @waiting.messages.get(entry.key) == entry.value
    }

    shed.push(@waiting.shed())
  }

  shed
}

// Returns the oldest messages of these severities, in the order that they came. It stops at the one
// that brings their lines to `enough_bytes`.
pub fn Buffer.oldest(self, severities: [Severity], enough_bytes: Size) -> List<read Message> {
  var candidates = List<read Message>()
  for severity in severities {
    var bytes = 0
    for entry in @waiting.of(severity) {
      if bytes >= enough_bytes { break }
      bytes += entry.value.line.size
      candidates.push(entry.value)
    }
  }

  candidates.sort_by_int(message => message.number)
  var total = 0, count = 0
  while count < candidates.size and total < enough_bytes {
    total += candidates[count].line.size
    count += 1
  }

  candidates.truncate(count)
  candidates
}

pub fn Buffer.remove_oldest(edit self, severity: Severity) -> Message? {
  claim @size() == (old self).size() - (if result is none { 0 } else { 1 })

  for entry in @waiting.of(severity) { return @waiting.remove(copy entry.key) }
  none
}

fn Waiting.of(self, severity: Severity) -> sorted.Iter<Key, Message> {
  @messages.iter()
    .at_least((Int(severity), Int.min_value()))
    .at_most((Int(severity), Int.max_value()))
}

fn Waiting.add(edit self, take message: Message) {
  @noise.add(message)
  @used += message.cost()
  if @messages.put(key_of(message), message) is not none {
    panic("each message has its own number")
  }
}

// The ranking only chooses among the messages of the least important severity.
fn Waiting.shed(edit self) -> Message {
  least = @messages.first() else panic("an empty buffer is never over its capacity")
  number = @noise.next_to_shed() else panic("every message is ranked")
  @remove((least.key.0, number))
}

fn Waiting.remove(edit self, key: Key) -> Message {
  message = @messages.remove(key) else panic("only a waiting message is chosen")
  @used -= message.cost()
  @noise.remove(message)
  message
}
