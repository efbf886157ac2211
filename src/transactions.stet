// How a request reads or changes the stored data. A change returns only once it's safely on disk,
// and a read sees only what's on disk.
import cores
import error
import tasks
import server/rules
import ./memory
import ./rejection { Rejection }
import ./state { database, State }

const max_read_time = 30s

// Runs `look` on the data as it is now, while other clients go on being served.
pub fn read<T: Copy + Owned>(look: pure fn(State) -> T fails Rejection uses nothing) -> T {
  state = database.state()
  memory.contain(() => cores.compute(() => look(state)) else fail rejection.out_of_time())
}

// For a read whose work grows with the number of pictures or uses.
pub fn long_read<T: Copy + Owned>(look: pure fn(State) -> T fails Rejection uses nothing) -> T {
  tasks.limit_waits(max_read_time, () => read(look))
}

// Runs `apply` as one transaction, and waits until its edits are on disk. If it fails, they're
// discarded.
pub fn change<T: Copy + Owned>(apply: pure fn(edit State) -> T fails Rejection uses nothing) -> T {
  save(apply, may_use_reserve: false)
}

// Like `change`, but it waits for memory, and may use the room that a full store keeps in reserve.
pub fn urgent_change<T: Copy + Owned>(
  apply: pure fn(edit State) -> T fails Rejection uses nothing,
) -> T {
  memory.retry_while_busy(() => save(apply, may_use_reserve: true))
}

fn save<T: Copy + Owned>(
  apply: pure fn(edit State) -> T fails Rejection uses nothing,
  may_use_reserve: Bool,
) -> T {
  memory.contain(
    () => database.change(rules.no_caller(), (state, tx) => {
      if may_use_reserve { tx.allow_when_full() }
      apply(edit state)
    }) catch error.Error(failure) {
      Log.line("can't save a change: {failure}")
      if not failure.had_no_effect() { fail rejection.unsure() }
      if failure.status == 507 { fail rejection.no_room() }
      fail Rejection(:down, "nothing was saved")
    }
  )
}
