// The stored data, and the rules that every change to it has to follow.
import server/saved_state
import server/store
import ./acknowledgements { Acknowledgements }
import ./atlas { Atlas }
import ./catalog { Catalog }
import ./old_acknowledgements { OldAcknowledgements }
import ./register { Key, Register }
import ./rights
import ./scopes { Point }

pub data State {
  catalog: Catalog = Catalog(),
  atlas: Atlas = Atlas(),
  register: Register = Register(),
  acknowledgements: Acknowledgements = Acknowledgements(),
  old_acknowledgements: OldAcknowledgements = OldAcknowledgements(),
}

pub State is store.Tables {
  acknowledgements as "acknowledged"
  old_acknowledgements as "acknowledgements"
}

pub const database = saved_state.Database<State>.new()

pub State is saved_state.Stored {
  fn rules(before: State, after: State, edit _tx: saved_state.Tx) {
    // No command can make an exclusive use or deal overlap another customer's.
    proved require if before.register.honors_exclusives() { after.register.honors_exclusives() }

    // No command records a use that wasn't cleared, or records an order a second time.
    proved require after.register.adds_only_cleared_uses(before.register)
    proved require after.register.keeps_orders(before.register)

    // No command alters a right, apart from an embargo's period, or gives its number to another.
    proved require after.register.never_rewrites(before.register)

    // No command adds a grant that the picture has already, which would outlive a REVOKE of it.
    proved require after.register.repeats_no_grant(before.register)

    // No command puts another customer's use in an order, where ORDER would show it.
    proved require if before.register.has_sound_orders() { after.register.has_sound_orders() }

    // An acknowledgement is cancelled just when its use is pulled again, and never comes to stand
    // for more than was barred when it was given.
    proved require if before.is_sound() { after.is_sound() }
    proved require if before.is_sound() { after.cancels_just_the_pulled(before) }
    proved require if before.is_sound() { after.hides_nothing_new(before) }

    // No command changes what a territory means, so none changes what a stored right covers.
    proved require if before.atlas.is_valid() {
      after.atlas.is_valid() and after.atlas.keeps_places(before.atlas)
    }
  }
}

// What the proofs about notices take for granted.
pub spec fn State.is_sound(self) -> Bool {
  @register.has_unique_numbers() and @acknowledgements.is_sound(@register)
}

pub spec fn State.is_acknowledged(self, key: Key) -> Bool {
  @register.entry_at(key) is not none and @acknowledgements.is_in_force(key)
}

pub spec fn State.cancels_just_the_pulled(self, before: State) -> Bool {
  every key: Key {
    if @register.entry_at(key) is some(use) and before.is_acknowledged(key) {
      @is_acknowledged(key) == not @register.has_pulled(before.register, key.0, use.right.scope)
    }
  }
}

// Whether all that's barred of each acknowledged use was barred before.
pub spec fn State.hides_nothing_new(self, before: State) -> Bool {
  every key: Key, point: Point {
    if @is_acknowledged(key)
        and @register.entry_at(key) is some(use)
        and use.right.scope.has(point)
        and rights.is_barred(@register.held(key.0), point) {
      rights.is_barred(before.register.held(key.0), point)
    }
  }
}

// What a command other than ACK does to the acknowledgements.
pub spec fn State.acknowledges_nothing(self, before: State) -> Bool {
  if before.is_sound() {
    @is_sound()
      and @cancels_just_the_pulled(before)
      and @hides_nothing_new(before)
      and every key: Key {
        if @is_acknowledged(key) { before.is_acknowledged(key) }
      }
  }
}

// The rules above that begin with `if` hold from the start.
pub proof fn new_state_is_sound() {
  claim State {}.register.honors_exclusives()
  claim State {}.register.has_sound_orders()
  claim State {}.is_sound()
  claim State {}.atlas.is_valid()
}
