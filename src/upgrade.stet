// Brings the data that an earlier release saved up to date.
import server/rules
import ./register { Key }
import ./state { database, State }

const batch_size = 500

// Each step is saved by itself, so a start that's cut short loses nothing, and the next goes on.
// None adds to the data, so they work when the store is full.
pub fn run() {
  while not database.state().old_acknowledgements.is_empty() {
    database.change(rules.no_caller(), (state, tx) => {
      tx.allow_when_full()
      move_acknowledgements(edit state, batch_size)
    })
  }
}

spec fn is_answered(state: State, key: Key) -> Bool {
  state.register.entry_at(key) is some(use)
    and (state.acknowledgements.is_in_force(key)
      or state.old_acknowledgements.is_in_force(key, use.right.scope))
}

// Moves some of the old acknowledgements that are in force, and drops those that were recalled.
pub fn move_acknowledgements(edit state: State, count: Size) {
  // Each use stands as it did.
  claim every key: Key { is_answered(state, key) == is_answered(old state, key) }
  claim every key: Key {
    if (old state).acknowledgements.is_in_force(key) { state.acknowledgements.is_in_force(key) }
  }

  claim if (old state).is_sound() { state.is_sound() }
  claim identical(state.register, old state.register) and identical(state.atlas, old state.atlas)

  for key in state.old_acknowledgements.first_keys(count) { move(edit state, key) }

  state.old_acknowledgements.remove_spent_recalls(count)
}

fn move(edit state: State, key: Key) {
  use = state.register.use_scope(key.0, key.1)
  if state.old_acknowledgements.has(key, use) { state.acknowledgements.add(key) }
  state.old_acknowledgements.remove(key)
}
