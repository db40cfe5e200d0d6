import ./messages { Tags }

// Makes a message that takes up exactly `cost` bytes of the buffer.
fn sample(number: Int, service: Str, severity: Severity, cost: Int = 200) -> Message {
  var message = Message.new(number, Tags { service, severity }, Moment.epoch(), "")
  message.line.grow_by(cost - message.cost(), '.')
  message
}

fn numbers(list: [Message]) -> List<Int> { list.map(message => message.number) }

fn Buffer.numbers(self, bytes: Size = 1 << 30) -> List<Int> {
  @oldest(bytes).map(message => message.number)
}

test "a flood doesn't push out a quiet service's messages" {
  var buffer = Buffer.new(800)
  _ = buffer.add(sample(1, "quiet", :debug))
  for number in 2..=100 { _ = buffer.add(sample(number, "noisy", :debug)) }
  expect buffer.numbers() == [1, 98, 99, 100]
}

test "a service's errors count toward its noise" {
  var buffer = Buffer.new(1000)
  for number in 1..=2 { _ = buffer.add(sample(number, "a", :debug)) }
  for number in 3..=4 { _ = buffer.add(sample(number, "b", :error)) }
  _ = buffer.add(sample(5, "b", :debug))
  expect numbers(buffer.add(sample(6, "c", :warn))) == [5]
}

test "an error pushes out even a quiet service's debug message, and never the other way" {
  var buffer = Buffer.new(600)
  _ = buffer.add(sample(1, "quiet", :debug))
  for number in 2..=3 { _ = buffer.add(sample(number, "noisy", :error)) }
  expect numbers(buffer.add(sample(4, "noisy", :error))) == [1]
  expect numbers(buffer.add(sample(5, "quiet", :debug))) == [5]
  expect numbers(buffer.add(sample(6, "quiet", :error))) == [2]
}

test "a message that's larger than the buffer is shed" {
  var buffer = Buffer.new(500)
  _ = buffer.add(sample(1, "a", :debug))
  expect numbers(buffer.add(sample(2, "b", :error, 501))) == [1, 2]
}

// `arrivals` fill the buffer exactly, and are numbered from 1. audit and pay are protected.
fn full_of(arrivals: [(Str, Severity)]) -> Buffer {
  var buffer = Buffer.new(200 * arrivals.size, Set.of(["audit", "pay"]))
  for at, (service, severity) in arrivals {
    expect buffer.add(sample(at + 1, service, severity)).is_empty()
  }

  buffer
}

test "a protected flood pushes out all that's unprotected, but for a quieter service's errors" {
  var buffer = full_of([("db", :error), ("a", :warn), ("b", :info), ("c", :debug)])
  severity = each(Severity.all)
  for at, lost in [4, 3, 2, 5, 6] {
    expect numbers(buffer.add(sample(at + 5, "audit", severity))) == [lost]
  }
}

test "a noisy protected service pays before a quiet one's debug message goes" {
  var buffer = full_of([("audit", :debug), ("pay", :warn), ("pay", :info), ("pay", :info)])
  expect numbers(buffer.add(sample(5, "pay", :error))) == [3]
}

test "a protected debug message goes in place of an error, and no other protected one does" {
  storm = each("web", "pay")
  var buffer = full_of([("audit", :info), ("audit", :debug), (storm, :error), (storm, :error)])
  expect numbers(buffer.add(sample(5, storm, :error))) == [2]
  expect numbers(buffer.add(sample(6, storm, :error))) == [3]
  expect numbers(buffer.add(sample(7, "audit", :debug))) == [7]
}

test "one service's debug message doesn't let a storm of errors push out another's trail" {
  var buffer = full_of([("audit", :info), ("audit", :info), ("pay", :debug), ("web", :error)])
  expect numbers(buffer.add(sample(5, "web", :error, 300))) == [3, 4]
}

test "between equally noisy services the first by name pays, protected or not" {
  expect full_of([("audit", :info), ("api", :error)]).first_to_go() == 2
  expect full_of([("web", :error), ("audit", :info)]).first_to_go() == 2
  expect full_of([("pay", :debug), ("audit", :warn)]).first_to_go() == 2
  expect full_of([("pay", :warn), ("audit", :debug)]).first_to_go() == 2
}

fn Buffer.first_to_go(take self) -> Int? { @shed()?.number }

test "messages are saved by severity, then from the quietest service, and then by age" {
  var buffer = Buffer.new(2000)
  arrivals: List<(Str, Severity)> = [
    ("loud", :info),
    ("a", :info),
    ("loud", :info),
    ("b", :info),
    ("calm", :debug),
    ("loud", :warn),
  ]

  for at, (service, severity) in arrivals { _ = buffer.add(sample(at + 1, service, severity)) }
  expect buffer.saving_order().map(key => key.1) == [6, 4, 2, 1, 3, 5]
}

test "protected messages are saved after the errors, which keep their order, and before the rest" {
  buffer = full_of([
    ("calm", :warn),
    ("audit", :debug),
    ("audit", :info),
    ("pay", :info),
    ("audit", :warn),
    ("audit", :error),
    ("db", :error),
  ])

  expect buffer.saving_order().map(key => key.1) == [7, 6, 5, 4, 3, 2, 1]
}

type Name = a | b | c
type Cost = Int where 180 <= it <= 600
type Step = add(Name, Severity, Cost) | add_small(Name, Severity) | write(Severity) | shed

// The spec's rule, the slow way. Ties go to the first name, and a service pays with the oldest of
// its least severe messages. If that's an error, the first debug message in line goes instead.
fn model_victim(waiting: [Message], protected: Set<Text>) -> Int {
  in_line = waiting.sorted_by(message => {
    same_service = waiting.filter(other => other.tags.service == message.tags.service)
    noise = same_service.sum(other => other.cost())
    severity = message.tags.severity
    counts_as = if protected.has(message.tags.service) { Severity.error } else { severity }
    (Int(counts_as), -noise, copy message.tags.service, Int(severity), message.number)
  })

  debug = in_line.find_where(message => message.tags.severity is :debug)
  turn = if in_line[0].tags.severity is :error { debug else 0 } else { 0 }
  waiting.find(in_line[turn]) else panic("it's one of those waiting")
}

fn is_small(message: Message) -> Bool { message.cost() < 400 }

// An error is picked if it and all the older ones of its service are new and are accepted.
fn model_picks(waiting: [Message], seen: Int) -> List<Key> {
  errors = waiting.filter(message => message.tags.severity == :error)
  picked = errors.filter(error => {
    queue = errors.filter(other => other.tags == error.tags and other.number <= error.number)
    queue.all(other => other.number > seen and is_small(other))
  })

  picked.map(error => error.key())
}

test "the buffer agrees with a plain list" (rounds: [List<Step>; 4], enough_bytes: u8) {
  check_against_list(rounds, enough_bytes, Set())
}

test "a buffer with protected services agrees with a plain list" (
  rounds: [List<Step>; 4],
  enough_bytes: u8,
  names: [Name; 3],
) {
  check_against_list(rounds, enough_bytes, Set.of(names.map(name => "{name.name}")))
}

fn check_against_list(rounds: [List<Step>], enough_bytes: u8, protected: Set<Text>) {
  var buffer = Buffer.new(1400, protected), model = List<Message>()
  for number, step in rounds.flat_map(round => round) {
    arriving: Message? = match step {
      :add(name, severity, cost) => sample(number, name.name, severity, cost)
      :add_small(name, severity) => sample(number, name.name, severity)
      :write(severity) => {
        if model.find_where(message => message.tags.severity == severity) is some(at) {
          oldest = model.remove(at)
          expect buffer.remove(oldest.key()) == oldest
        }

        none
      }
      :shed => {
        expected: Message? = if model.is_empty() {
          none
        } else {
          model.remove(model_victim(model, protected))
        }

        expect buffer.shed() == expected
        none
      }
    }

    if arriving is some(message) {
      model.push(message)
      var shed = List<Message>()
      while model.sum(kept => kept.cost()) > 1400 {
        shed.push(model.remove(model_victim(model, protected)))
      }

      expect buffer.add(message) == shed
    }

    expect buffer.numbers() == numbers(model)
    for start in [-1, number / 2] {
      var seen = start
      expect buffer.pick_errors(edit seen, 1 << 30, is_small) == model_picks(model, start)
    }

    var batch = 0
    while batch < model.size and model[..batch].sum(kept => kept.line.size) < enough_bytes {
      batch += 1
    }

    expect buffer.numbers(bytes: enough_bytes) == numbers(model[..batch])
  }
}
