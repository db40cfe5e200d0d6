// Checks which messages a whole run drops, and when, against a plain list that follows NOTES.md.
// What the disk took is read from the log, and the list says what has to become of the rest.
import server/scenarios { wait }
import ./auditor { Sent, written_in }
import ./main
import ./rig { Burst, Ending, Rig, Trouble, buffer_bytes }

with scenarios

fn cost(message: Sent) -> Int { message.logged_size() + message.name.name.size + 128 }

type Model { waiting: List<Sent> = [], written: List<Sent> = [] }

fn Model.noise_of(self, message: Sent) -> Int {
  @waiting.filter(other => other.name == message.name).sum(cost)
}

fn Model.receive(edit self, message: Sent) {
  @waiting.push(message)
  while @waiting.sum(cost) > buffer_bytes {
    victim =
      @waiting.find_min_by(one => (Int(one.level), -@noise_of(one), one.name.name, one.number))
    @waiting.remove(victim else panic("something is waiting"))
  }
}

// Only what the model has kept may turn up in the log.
fn Model.follow(edit self, written: [Sent]) {
  for message in written[@written.size..] {
    expect @waiting.has(message)
    @waiting.retain(other => other != message)
  }

  @written = copy written
}

// The order of a run's last writes.
fn Model.saving_order(self) -> List<Sent> {
  @waiting
    .sorted_by(one => (Int(one.level), -@noise_of(one), one.name.name, -one.number))
    .reversed()
}

// Lets the writer do all that the disk allows, so that it's at rest when the next message comes.
fn Model.settle(edit self, runs: Rig) {
  wait(1s)
  @follow(written_in(runs.lines(), runs.sent))
}

// Any more at once might not fit the buffer, and the writer would flush in the middle of them.
const max_at_once = 4

type Step = burst(Burst) | trouble(Trouble) | recover
type Steps = List<Step> where it.size <= 16

// The reserve has only this much for a run's last writes, so that it can't save all that's waiting.
const small_reserve = 2048

test "a run drops just the messages that the rules choose" (
  steps: Steps,
  ending: Ending,
  has_small_reserve: Bool,
) {
  scenarios.run(main.main, autostart: false, () => {
    var runs = if has_small_reserve { Rig.new(small_reserve) } else { Rig.new() }, model = Model {}
    runs.cause(:fill)
    for step in steps {
      match step {
        :burst(burst) => for done in 0..burst.count by max_at_once {
          count = min(burst.count - done, max_at_once)
          runs.send(Burst { ..burst, count })
          for message in runs.sent.last_items(count) { model.receive(message) }
          model.settle(runs)
        }
        :trouble(trouble) => {
          runs.cause(trouble)
          model.settle(runs)
        }
        :recover => {
          runs.recover()
          model.settle(runs)
          expect model.waiting.is_empty()
        }
      }
    }

    last_writes = copy written_in(runs.end_run(ending), runs.sent)[model.written.size..]
    expect last_writes == model.saving_order().first_items(last_writes.size)
  })
}
