// What an operator does to the log's files, as when making room. None of it waits for a sync.
import io
import server/scenarios { main_host }
import ./scene { take_faults }

pub type Action = move | empty | remove

// What's moved goes to `moved_to`.
pub fn Action.apply(self, path: Path, moved_to: Path = "moved") {
  match self {
    :move => io.rename(path, moved_to, durable: false)
    :empty => io.open_to_write(path, durable: false).resize(0)
    :remove => io.remove(path, durable: false)
  }
}

pub type Chore = move_log | empty_log | remove_log | remove_reserve | move_folder | remove_folder

// These leave the folder where it is.
pub type FileChore = Chore where it is not :move_folder | :remove_folder

pub fn Chore.run(self, moved_to: Path = "moved", may_be_missing: Bool = false) {
  as_operator(may_be_missing, () => match self {
    :move_log => Action.move.apply("logs/messages.log", moved_to)
    :empty_log => Action.empty.apply("logs/messages.log")
    :remove_log => Action.remove.apply("logs/messages.log")
    :remove_reserve => Action.remove.apply("logs/reserve")
    :move_folder => Action.move.apply("logs", moved_to)
    :remove_folder => io.remove_tree("logs", durable: false)
  })
}

pub fn Action.run_on_sealed(self, number: Int) {
  name = "messages.{number.zero_pad(6)}.log"
  as_operator(may_be_missing: false, () => @apply("logs/{name}", "./{name}"))
}

// The faults that are waiting are meant for the writer.
fn as_operator(may_be_missing: Bool, act: fn() fails io.Error) {
  faults = take_faults()
  main_host().run_function(() => {
    act() catch e { expect may_be_missing and e.reason is :missing }
  })

  main_host().edit_disk(disk => { (disk.failing_changes, disk.failing_syncs) = faults })
}
