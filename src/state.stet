// The stored data, and the rules that every change to it has to follow.
import server/saved_state
import server/store
import ./atlas { Atlas }
import ./catalog { Catalog }
import ./register { Register }

pub data State {
  catalog: Catalog = Catalog(),
  atlas: Atlas = Atlas(),
  register: Register = Register(),
}

pub State is store.Tables

pub const database = saved_state.Database<State>.new()

pub State is saved_state.Stored {
  fn rules(before: State, after: State, edit _tx: saved_state.Tx) {
    // No command can make an exclusive use or deal overlap another customer's.
    proved require if before.register.honors_exclusives() { after.register.honors_exclusives() }
  }
}

pub proof fn new_state_honors_exclusives() { claim State {}.register.honors_exclusives() }
