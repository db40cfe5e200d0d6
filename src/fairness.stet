// What it means to shed fairly. These terms are only for claims. They look at nothing but the
// messages and who is protected, so a slip in the ranking that the code keeps can't change them.
import sorted { SortedMap }
import ./messages { Key, Message, Severity, Tags }

pub type Messages = SortedMap<Key, Message>

// How much of the buffer a service's messages take up.
pub spec fn share_of(held: Messages, name: Str) -> Int {
  held.entries().sum(entry => cost_to(name, entry.value))
}

pub spec fn cost_to(name: Str, message: Message) -> Int {
  if message.tags.service == name { message.cost() } else { 0 }
}

// How much a message of this service and severity counts for in a full buffer.
pub spec fn importance(service: Str, severity: Int, protected: Set<Text>) -> Int {
  if protected.has(service) { Int(Severity.error) } else { severity }
}

pub spec fn importance_of(tags: Tags, protected: Set<Text>) -> Int {
  importance(tags.service, Int(tags.severity), protected)
}

// Whether `kept` may still be waiting when `lost` is dropped, leaving noise aside.
pub spec fn may_outlast(kept: Tags, lost: Tags, protected: Set<Text>) -> Bool {
  importance_of(lost, protected) <= importance_of(kept, protected)
    and (kept.service != lost.service or Int(lost.severity) <= Int(kept.severity))
    and not (lost.severity == :error and kept.severity == :debug)
}

// Whether `lost` may have gone in place of an error, where `kept` couldn't.
spec fn may_stand_in(lost: Tags, kept: Tags) -> Bool {
  lost.severity == :debug and kept.severity != :debug
}

pub spec fn has_only_errors(held: Messages, name: Str) -> Bool {
  every entry in held.entries() {
    entry.value.tags.service != name or entry.value.tags.severity == :error
  }
}

// Whether a service that's at least as noisy as this one has nothing but errors to pay with.
pub spec fn is_behind_storm(held: Messages, name: Str) -> Bool {
  any storm: Text {
    has_only_errors(held, storm) and share_of(held, name) <= share_of(held, storm)
  }
}

// Whether `lost` may be the next to go from `held`: all that's there may outlast it, and no noisier
// service has a message of its importance, unless it's a debug message that goes to spare an error.
pub spec fn may_go(lost: Message, held: Messages, protected: Set<Text>) -> Bool {
  every entry in held.entries() {
    other = entry.value.tags
    may_outlast(other, lost.tags, protected)
      and (importance_of(lost.tags, protected) < importance_of(other, protected)
        or share_of(held, other.service) <= share_of(held, lost.tags.service)
        or (may_stand_in(lost.tags, other) and is_behind_storm(held, other.service)))
  }
}

// Whether the first of `shed` went fairly, from a buffer that then held all of those and `kept`: no
// service that was noisier at that moment keeps a message that's no more important. When a debug
// message may stand in for an error is left to `may_go`.
pub spec fn went_fairly(shed: [Message], kept: Messages, protected: Set<Text>) -> Bool {
  lost = shed.first() else return true
  every entry in kept.entries() {
    other = entry.value.tags
    if importance_of(other, protected) <= importance_of(lost.tags, protected) {
      may_stand_in(lost.tags, other)
        or share_with(shed, kept, other.service) <= share_with(shed, kept, lost.tags.service)
    }
  }
}

spec fn share_with(shed: [Message], kept: Messages, name: Str) -> Int {
  share_of(kept, name) + shed.sum(lost => cost_to(name, lost))
}

// A run's last writes have the errors, then the protected services' other messages, then the rest.
pub spec type SavingGroup = errors | protected | rest

pub spec fn saving_group(tags: Tags, protected: Set<Text>) -> SavingGroup {
  if tags.severity == :error {
    :errors
  } else if protected.has(tags.service) {
    :protected
  } else {
    :rest
  }
}

// Whether `saved` may be written at the end of a run while `lost` isn't, when `held` was waiting.
pub spec fn may_go_ahead(
  saved: Message,
  lost: Message,
  held: Messages,
  protected: Set<Text>,
) -> Bool {
  saved_group = saving_group(saved.tags, protected)
  lost_group = saving_group(lost.tags, protected)
  if saved_group != lost_group { return Int(saved_group) < Int(lost_group) }

  Int(saved.tags.severity) > Int(lost.tags.severity)
    or (saved.tags.severity == lost.tags.severity
      and share_of(held, saved.tags.service) <= share_of(held, lost.tags.service))
}

// Whether these are all the messages in `held`, and each may go ahead of those after it.
pub spec fn is_saving_order(order: [Key], held: Messages, protected: Set<Text>) -> Bool {
  (every entry in held.entries() { order.has(entry.key) }) and every i in 0..order.size {
    every j in i..order.size {
      held.get(order[i]) is some(first)
        and held.get(order[j]) is some(second)
        and may_go_ahead(first, second, held, protected)
    }
  }
}

// Whether just these messages have left.
pub spec fn have_left(keys: [Key], before: Messages, after: Messages) -> Bool {
  every key: Key { after.has(key) == (before.has(key) and not keys.has(key)) }
}

// Whether no message was saved while a more important one, or a quieter service's, was left.
pub spec fn saved_fairly(before: Messages, left: Messages, protected: Set<Text>) -> Bool {
  every saved in before.entries() {
    every lost in before.entries() {
      if not left.has(saved.key) and left.has(lost.key) {
        may_go_ahead(saved.value, lost.value, before, protected)
      }
    }
  }
}

// Wherever the disk stops the writes, what was saved is fair.
pub proof fn any_start_is_fair(
  order: [Key],
  count: Int,
  before: Messages,
  left: Messages,
  protected: Set<Text>,
) {
  require before.is_valid(), is_saving_order(order, before, protected), 0 <= count <= order.size
  claim if have_left(order[..count], before, left) { saved_fairly(before, left, protected) }
}

pub spec fn is_removal(before: Messages, lost: Message, after: Messages) -> Bool {
  (every name: Text {
    share_of(after, name) == share_of(before, name) - cost_to(name, lost)
  }) and every entry in after.entries() { before.entries().has(entry) }
}

// Shedding one more message doesn't make the earlier choices unfair.
pub proof fn stays_fair(
  shed: [Message],
  before: Messages,
  next: Message,
  after: Messages,
  protected: Set<Text>,
) {
  require may_go(next, before, protected), is_removal(before, next, after)
  require every turn in 0..shed.size { went_fairly(shed[turn..], before, protected) }
  claim every turn in 0..shed.size + 1 { went_fairly((shed + [next])[turn..], after, protected) }
}
