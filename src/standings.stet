// How a recorded use stands. That isn't saved, and goes by the rights as they are now.
import ./register { Entry }
import ./rights
import ./state { State }

pub type Standing = cleared | pulled | acknowledged

pub spec fn of(state: State, use: Entry) -> Standing {
  opaque

  if not rights.is_partly_barred(state.register.held(use.picture), use.right.scope) {
    return :cleared
  }

  if state.acknowledgements.is_in_force((use.picture, use.id)) { :acknowledged } else { :pulled }
}

pub fn judge(state: State, use: Entry) -> Standing {
  claim result == of(state, use)

  if not state.register.bars_part_of(use.picture, use.right.scope) { return :cleared }
  if state.acknowledgements.has((use.picture, use.id)) { :acknowledged } else { :pulled }
}
