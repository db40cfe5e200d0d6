// Ranks the services in the buffer, to say who loses the next message. A service's noise is how
// much of the buffer it takes up, at all severities together.
import sorted { SortedSet }
import ./messages { Message }

// `numbers` has a queue for each severity, with the oldest message first.
type Service { noise: Int = 0, numbers: [Deque<Int>; 4] = [Deque(), Deque(), Deque(), Deque()] }

// The least of these is next to lose a message: it has the least important severity of all, and is
// the noisiest that has it.
data Rank { least_severity: Int, minus_noise: Int, name: Text }

Rank is Ordered

pub type Noise { services: Map<Text, Service> = Map(), ranking: SortedSet<Rank> = SortedSet.new() }

pub fn Noise.new() -> Noise { Noise {} }

// Returns none if the service has no messages.
fn Service.rank(self, name: Str) -> Rank? {
  least_severity = try @numbers.find_where(queue => not queue.is_empty())
  Rank { least_severity, minus_noise: -@noise, name }
}

pub fn Noise.add(edit self, message: Message) {
  @change(message.tags.service, (edit service) => {
    service.noise += message.cost()
    service.numbers[Int(message.tags.severity)].push_back(message.number)
  })
}

// The message has to be the oldest of those with its tags.
pub fn Noise.remove(edit self, message: Message) {
  @change(message.tags.service, (edit service) => {
    service.noise -= message.cost()
    oldest = service.numbers[Int(message.tags.severity)].pop_front()
    if oldest != message.number { panic("messages with the same tags leave in order") }
  })
}

fn Noise.change(edit self, name: Str, apply: fn(edit Service)) {
  edit service = @services.get_or_insert_by(name, () => Service {})
  if service.rank(name) is some(old_rank) { _ = @ranking.remove(old_rank) }
  apply(edit service)
  if service.rank(name) is some(new_rank) {
    _ = @ranking.add(new_rank)
  } else {
    @services.swap_remove(name)
  }
}

// Returns the number of the message to shed next, or none if there are no messages.
pub fn Noise.next_to_shed(self) -> Int? {
  rank = try @ranking.first()
  @services[rank.name].numbers[rank.least_severity][0]
}
