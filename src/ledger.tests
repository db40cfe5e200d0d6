import ./losses { Loss }
import ./messages { Tags }

// It arrives at second `number`. Its line has 36 bytes, and a buffer of 400 holds two.
fn sample(number: Int, service: Str) -> Message {
  Message.new(number, Tags { service, severity: :info }, Moment.from_seconds(number), "x")
}

fn loss_of(count: Int, first: Int, last: Int) -> Loss {
  Loss {
    messages: count,
    bytes: 36 * count,
    first: Moment.from_seconds(first),
    last: Moment.from_seconds(last),
  }
}

test "a loss is counted under the dropped message's tags, and starts again after its summary" {
  noisy = Account { service: "a", severity: :info }
  var books = Ledger.new(400)
  for number in 1..=4 { books.receive(sample(number, "a")) }
  books.receive(sample(5, "b"))
  expect books.losses.counts == Map.of_pairs([(noisy, loss_of(3, 1, 3))])

  books.mark_reported(noisy)
  books.receive(sample(6, "a"))
  expect books.losses.counts == Map.of_pairs([(noisy, loss_of(1, 4, 4))])
  expect (books.received, books.dropped, books.reported) == (6, 4, 3)
}

test "what's waiting at the end is counted as dropped" {
  var books = Ledger.new(1000)
  for number in 1..=3 { books.receive(sample(number, "a")) }
  books.receive(Message.new(4, Tags { service: "a", severity: :error }, Moment.epoch(), ""))
  books.mark_written(sample(1, "a").key())
  books.drop_waiting()
  expect (books.written, books.buffer.size(), books.dropped) == (1, 0, 3)
  expect books.losses.counts.get(Account { service: "a", severity: :info }) == loss_of(2, 2, 3)
}
