// The stored data, and the rules that every change to it has to follow.
import server/saved_state
import server/store
import ./acknowledgements { Acknowledgements }
import ./atlas { Atlas }
import ./catalog { Catalog }
import ./register { Register }

pub data State {
  catalog: Catalog = Catalog(),
  atlas: Atlas = Atlas(),
  register: Register = Register(),
  acknowledgements: Acknowledgements = Acknowledgements(),
}

pub State is store.Tables

pub const database = saved_state.Database<State>.new()

pub State is saved_state.Stored {
  fn rules(before: State, after: State, edit _tx: saved_state.Tx) {
    // No command can make an exclusive use or deal overlap another customer's.
    proved require if before.register.honors_exclusives() { after.register.honors_exclusives() }

    // No command records a use that wasn't cleared, or records an order a second time.
    proved require after.register.adds_only_cleared_uses(before.register)
    proved require after.register.keeps_orders(before.register)

    // No command alters a right, or gives its number to another.
    proved require after.register.never_rewrites(before.register)

    // No command adds a grant that the picture has already, which would outlive a REVOKE of it.
    proved require after.register.repeats_no_grant(before.register)

    // No command puts another customer's use in an order, where ORDER would show it.
    proved require if before.register.has_sound_orders() { after.register.has_sound_orders() }

    // No command changes what a territory means, so none changes what a stored right covers.
    proved require if before.atlas.is_valid() {
      after.atlas.is_valid() and after.atlas.keeps_places(before.atlas)
    }
  }
}

// The rules above that begin with `if` hold from the start.
pub proof fn new_state_is_sound() {
  claim State {}.register.honors_exclusives()
  claim State {}.register.has_sound_orders()
  claim State {}.atlas.is_valid()
}
