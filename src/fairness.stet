// What it means to shed fairly. These terms are only for claims. They look at nothing but the
// messages, so a slip in the ranking that the code keeps can't change them.
import sorted { SortedMap }
import ./messages { Key, Message }

pub type Messages = SortedMap<Key, Message>

// How much of the buffer a service's messages take up.
pub spec fn share_of(held: Messages, name: Str) -> Int {
  held.entries().sum(entry => cost_to(name, entry.value))
}

pub spec fn cost_to(name: Str, message: Message) -> Int {
  if message.tags.service == name { message.cost() } else { 0 }
}

// Whether `lost` may be the next to go from `held`: nothing there is less important, and no noisier
// service has a message of its severity.
pub spec fn may_go(lost: Message, held: Messages) -> Bool {
  every entry in held.entries() {
    other = entry.value.tags
    Int(lost.tags.severity) < Int(other.severity)
      or (lost.tags.severity == other.severity
        and share_of(held, other.service) <= share_of(held, lost.tags.service))
  }
}

// Whether the first of `shed` went fairly, from a buffer that then held all of those and `kept`: no
// service that was noisier at that moment keeps a message that's no more important.
pub spec fn went_fairly(shed: [Message], kept: Messages) -> Bool {
  lost = shed.first() else return true
  every entry in kept.entries() {
    other = entry.value.tags
    if Int(other.severity) <= Int(lost.tags.severity) {
      share_with(shed, kept, other.service) <= share_with(shed, kept, lost.tags.service)
    }
  }
}

spec fn share_with(shed: [Message], kept: Messages, name: Str) -> Int {
  share_of(kept, name) + shed.sum(lost => cost_to(name, lost))
}

// Whether `lost` wasn't pushed out by a flood, when `arrival` came to a buffer that held `before`:
// whoever keeps a message of its severity ends up with no more room than the loser asked for.
pub spec fn not_crowded_out(
  lost: Message,
  before: Messages,
  arrival: Message,
  kept: Messages,
) -> Bool {
  asked = share_of(before, lost.tags.service) + cost_to(lost.tags.service, arrival)
  every entry in kept.entries() {
    other = entry.value.tags
    if other.severity == lost.tags.severity { share_of(kept, other.service) <= asked }
  }
}

// Whether `saved` may be written at the end of a run while `lost` isn't, when `held` was waiting.
pub spec fn may_go_ahead(saved: Message, lost: Message, held: Messages) -> Bool {
  Int(saved.tags.severity) > Int(lost.tags.severity)
    or (saved.tags.severity == lost.tags.severity
      and share_of(held, saved.tags.service) <= share_of(held, lost.tags.service))
}

// Whether these are all the messages in `held`, and each may go ahead of those after it.
pub spec fn is_saving_order(order: [Key], held: Messages) -> Bool {
  (every entry in held.entries() { order.has(entry.key) }) and every i in 0..order.size {
    every j in i..order.size {
      held.get(order[i]) is some(first)
        and held.get(order[j]) is some(second)
        and may_go_ahead(first, second, held)
    }
  }
}

// Whether just these messages have left.
pub spec fn have_left(keys: [Key], before: Messages, after: Messages) -> Bool {
  every key: Key { after.has(key) == (before.has(key) and not keys.has(key)) }
}

// Whether no message was saved while a more important one, or a quieter service's, was left.
pub spec fn saved_fairly(before: Messages, left: Messages) -> Bool {
  every saved in before.entries() {
    every lost in before.entries() {
      if not left.has(saved.key) and left.has(lost.key) {
        may_go_ahead(saved.value, lost.value, before)
      }
    }
  }
}

// Wherever the disk stops the writes, what was saved is fair.
pub proof fn any_start_is_fair(order: [Key], count: Int, before: Messages, left: Messages) {
  require before.is_valid(), is_saving_order(order, before), 0 <= count <= order.size
  claim if have_left(order[..count], before, left) { saved_fairly(before, left) }
}

pub spec fn is_removal(before: Messages, lost: Message, after: Messages) -> Bool {
  (every name: Text {
    share_of(after, name) == share_of(before, name) - cost_to(name, lost)
  }) and every entry in after.entries() { before.entries().has(entry) }
}

// Shedding one more message doesn't make the earlier choices unfair.
pub proof fn stays_fair(shed: [Message], before: Messages, next: Message, after: Messages) {
  require may_go(next, before), is_removal(before, next, after)
  require every turn in 0..shed.size { went_fairly(shed[turn..], before) }
  claim every turn in 0..shed.size + 1 { went_fairly((shed + [next])[turn..], after) }
}
