// Ranks the services in the buffer, to say who loses the next message. A service's noise is how
// much of the buffer it takes up, at all severities together.
import sorted { SortedMap, SortedSet }
import ./fairness { cost_to, importance }
import ./messages { Key, Message, Severity, Tags }

// `numbers` has a queue for each severity, with the oldest message first.
type Service { noise: Int = 0, numbers: [Deque<Int>; 4] = [Deque(), Deque(), Deque(), Deque()] }

// Services are ranked by the tier of their least severe message, and then from the noisiest. Ranks
// are compared several times for each message, so more fields here would slow every run down.
data Rank { tier: Int, minus_noise: Int, name: Text }

Rank is Ordered

// An unprotected debug, info or warn message's tier is its severity. The two tiers above those are
// equally important, and are kept apart so that a debug message can be found.
const protected_debug_tier = 3
const top_tier = 4

fn tier_of(severity: Int, is_protected: Bool) -> Int {
  if is_protected and severity == Int(Severity.debug) { return protected_debug_tier }
  if is_protected or severity == Int(Severity.error) { top_tier } else { severity }
}

pub type Noise {
  pub readonly protected: Set<Text>,  // the services whose messages are as important as errors
  services: Map<Text, Service> = Map(),
  ranking: SortedMap<Rank, ()>,
  pub readonly first_errors: SortedSet<Int>,  // the number of each service's oldest error
}
  claim @ranking.is_valid()
  // Every service is ranked as it stands now, and no rank is out of date.
  claim every name, service in @services {
    service.rank(name, @protected) is some(rank) and @ranking.has(rank)
  }
  claim every entry in @ranking.entries() {
    @services.get(entry.key.name) is some(service)
      and service.rank(entry.key.name, @protected) == entry.key
  }

pub fn Noise.new(take protected: Set<Text>) -> Noise {
  Noise { protected, ranking: SortedMap.new(), first_errors: SortedSet.new() }
}

pub fn Noise.of(self, name: Str) -> Int { @services.get(name)?.noise else 0 }

// The number of the message that has `position` older ones with these tags.
pub fn Noise.number_at(self, tags: Tags, position: Int) -> Int? {
  (try @services.get(tags.service)).numbers[Int(tags.severity)].get(position)
}

// How many times a message is listed as this service's.
pub spec fn Noise.listings(self, name: Str, key: Key) -> Int {
  service = @services.get(name) else return 0
  if 0 <= key.0 < 4 {
    service.numbers[key.0].items().count(number => number == key.1)
  } else {
    0
  }
}

pub spec fn listings_for(message: Message, name: Str, key: Key) -> Int {
  if name == message.tags.service and key == message.key() { 1 } else { 0 }
}

pub spec fn Noise.has_forgotten(self, name: Str) -> Bool {
  @of(name) == 0 and every key: Key { @listings(name, key) == 0 }
}

// The service that's next to lose a message.
pub spec fn Noise.payer(self) -> Str {
  if @next_to_pay() is some(rank) { rank.name } else { "" }
}

// The service whose error is spared, if a debug message is next to go in place of one.
pub spec fn Noise.storm(self) -> Str {
  if @noisiest_of_top_tier() is some(rank) { rank.name } else { "" }
}

pub spec fn Noise.has_only_errors(self, name: Str) -> Bool {
  every key: Key { @listings(name, key) == 0 or key.0 == Int(Severity.error) }
}

// Returns none if the service has no messages.
fn Service.rank(self, name: Str, protected: Set<Text>) -> Rank? {
  claim if result is some(rank) { rank.name == name }

  Rank { tier: tier_of(try @least_severity(), protected.has(name)), minus_noise: -@noise, name }
}

fn Service.least_severity(self) -> Int? { @numbers.find_where(queue => not queue.is_empty()) }

fn Service.first_error(self) -> Int? { @numbers[Int(Severity.error)].first() }

pub fn Noise.add(edit self, message: Message) {
  claim every name: Text { @of(name) == (old self).of(name) + cost_to(name, message) }
  claim every name: Text, key: Key {
    @listings(name, key) == (old self).listings(name, key) + listings_for(message, name, key)
  }

  @change(message.tags.service, (edit service) => {
    service.noise += message.cost()
    service.numbers[Int(message.tags.severity)].push_back(message.number)
  })
}

// The message has to be the oldest of those with its tags.
pub fn Noise.remove(edit self, message: Message) {
  claim every name: Text {
    @of(name) == (old self).of(name) - cost_to(name, message)
      or (name == message.tags.service and @has_forgotten(name))
  }

  claim every name: Text, key: Key {
    @listings(name, key) == (old self).listings(name, key) - listings_for(message, name, key)
  }

  @change(message.tags.service, (edit service) => {
    service.noise -= message.cost()
    oldest = service.numbers[Int(message.tags.severity)].pop_front()
    if oldest != message.number { panic("messages with the same tags leave in order") }
  })
}

fn Noise.change(edit self, name: Str, apply: fn(edit Service)) {
  edit service = @services.get_or_insert_by(name, () => Service {})
  if service.rank(name, @protected) is some(old_rank) { _ = @ranking.remove(old_rank) }
  prove every entry in @ranking.entries() { entry.key.name != name }
  prove every entry in @ranking.entries() {
    (old self).services.get(entry.key.name) is some(other)
      and other.rank(entry.key.name, @protected) == entry.key
  }

  old_first = service.first_error()
  apply(edit service)
  if service.first_error() != old_first {
    if old_first is some(number) { _ = @first_errors.remove(number) }
    if service.first_error() is some(number) { _ = @first_errors.add(number) }
  }

  if service.rank(name, @protected) is some(new_rank) {
    _ = @ranking.put(new_rank, ())
  } else {
    @services.swap_remove(name)
  }

  prove every other: Text {
    other == name or identical(@services.get(other), (old self).services.get(other))
  }
}

// Returns the message to shed next, or none if there are no messages.
pub fn Noise.next_to_shed(self) -> Key? {
  claim if result is none {
    every name: Text, key: Key { @listings(name, key) == 0 }
  }

  claim if result is some(chosen) { @listings(@payer(), chosen) > 0 }
  claim if result is some(chosen) {
    every name: Text, key: Key {
      if @listings(name, key) > 0 {
        importance(@payer(), chosen.0, @protected) <= importance(name, key.0, @protected)
          and (name != @payer() or chosen.0 <= key.0)
          and not (chosen.0 == Int(Severity.error) and key.0 == Int(Severity.debug))
      }
    }
  }

  // A noisier service is passed over only to spare an error.
  claim if result is some(chosen) {
    every name: Text, key: Key {
      if @listings(name, key) > 0
          and importance(@payer(), chosen.0, @protected) == importance(name, key.0, @protected)
          and @of(name) > @of(@payer()) {
        chosen.0 == Int(Severity.debug)
          and key.0 != chosen.0
          and @of(name) <= @of(@storm())
          and @has_only_errors(@storm())
      }
    }
  }

  service = @services[(try @next_to_pay()).name]
  severity = service.least_severity() else panic("a ranked service has a message")
  (severity, service.numbers[severity][0])
}

fn Noise.next_to_pay(self) -> read Rank? {
  first = (try @ranking.first()).key
  if first.tier != protected_debug_tier { return first }

  // `first` has a protected debug message. A noisier service pays in its place, but not with an
  // error, since none is ever dropped while a debug message remains.
  rival = @noisiest_of_top_tier() else return first
  is_noisier = (rival.minus_noise, rival.name[..]) < (first.minus_noise, first.name[..])
  has_only_errors = @services[rival.name].least_severity() == Int(Severity.error)
  if is_noisier and not has_only_errors { rival } else { first }
}

fn Noise.noisiest_of_top_tier(self) -> read Rank? {
  claim if result is some(rank) { @ranking.has(rank) and rank.tier == top_tier }

  claim every entry in @ranking.entries() {
    if entry.key.tier == top_tier {
      result is some(rank) and rank.minus_noise <= entry.key.minus_noise
    }
  }

  start = Rank { tier: top_tier, minus_noise: Int.min_value(), name: "" }
  var ranks = @ranking.iter().at_least(start)
  (try ranks.next()).key
}
