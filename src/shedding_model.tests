// Checks which messages a whole run drops, and when, against a plain list that follows NOTES.md.
// What the disk took is read from the log, and the list says what has to become of the rest.
import server/scenarios { wait }
import ./test_helpers/auditor { Name, Sent, written_in }
import ./test_helpers/rig { Burst, Ending, Rig, Trouble, buffer_bytes }
import ./test_helpers/scene { reserve_bytes, set_free_bytes, with_tool }

with scenarios

fn cost(message: Sent) -> Int { message.logged_size() + message.name.name.size + 128 }

type Model { protected: List<Name>, waiting: List<Sent> = [], written: List<Sent> = [] }

fn Model.noise_of(self, message: Sent) -> Int {
  @waiting.filter(other => other.name == message.name).sum(cost)
}

fn Model.counts_as_error(self, message: Sent) -> Bool {
  message.level is :error or @protected.has(message.name)
}

fn Model.victim(self) -> Sent {
  lesser = @waiting.filter(one => not @counts_as_error(one))
  if lesser.min_by(one => (Int(one.level), -@noise_of(one), one.name.name, one.number))
      is some(one) {
    return one
  }

  in_line = @waiting.sorted_by(one => (-@noise_of(one), one.name.name, Int(one.level), one.number))
  if in_line[0].level is :error and in_line.first_where(one => one.level is :debug) is some(debug) {
    return debug
  }

  in_line[0]
}

fn Model.receive(edit self, message: Sent) {
  @waiting.push(message)
  while @waiting.sum(cost) > buffer_bytes {
    victim = @victim()
    @waiting.retain(other => other != victim)
  }
}

// Only what the model has kept may turn up in the log.
fn Model.follow(edit self, written: [Sent]) {
  for message in written[@written.size..] {
    expect @waiting.has(message)
    @waiting.retain(other => other != message)
  }

  @written = copy written
}

// The order of a run's last writes.
fn Model.saving_order(self) -> List<Sent> {
  order = @waiting
    .sorted_by(one => (Int(one.level), -@noise_of(one), one.name.name, -one.number))
    .reversed()
  order.filter(one => one.level is :error)
    + order.filter(one => one.level is not :error and @protected.has(one.name))
    + order.filter(one => not @counts_as_error(one))
}

// Lets the writer do all that the disk allows, so that it's at rest when the next message comes.
fn Model.settle(edit self, runs: Rig) {
  wait(1s)
  @follow(written_in(runs.lines(), runs.sent))
}

// Any more at once might not fit the buffer, and the writer would flush in the middle of them.
const max_at_once = 4

type Step = burst(Burst) | trouble(Trouble) | recover
type Steps = List<Step> where it.size <= 16

// The reserve has only this much for a run's last writes, so that it can't save all that's waiting.
const small_reserve = 2048

test "a run drops just the messages that the rules choose" (
  steps: Steps,
  ending: Ending,
  has_small_reserve: Bool,
) {
  check_run(steps, ending, has_small_reserve, [])
}

test "a run with protected services drops just the messages that the rules choose" (
  steps: Steps,
  ending: Ending,
  has_small_reserve: Bool,
  protected: [Name; 2],
) {
  check_run(steps, ending, has_small_reserve, protected)
}

fn check_run(steps: Steps, ending: Ending, has_small_reserve: Bool, protected: [Name]) {
  with_tool(() => {
    reserve = if has_small_reserve { small_reserve } else { reserve_bytes }
    var runs = Rig.new(reserve, protected), model = Model { protected }
    set_free_bytes(0)
    for step in steps {
      match step {
        :burst(burst) => for done in 0..burst.count by max_at_once {
          count = min(burst.count - done, max_at_once)
          runs.send(Burst { ..burst, count })
          for message in runs.sent.last_items(count) { model.receive(message) }
          model.settle(runs)
        }
        :trouble(trouble) => {
          runs.cause(trouble)
          model.settle(runs)
        }
        :recover => {
          runs.recover()
          model.settle(runs)
          expect model.waiting.is_empty()
        }
      }
    }

    last_writes = copy written_in(runs.end_run(ending), runs.sent)[model.written.size..]
    expect last_writes == model.saving_order().first_items(last_writes.size)
  })
}
