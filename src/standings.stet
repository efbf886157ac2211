// How a recorded use stands. That isn't saved, and goes by the rights as they are now.
import ./register { Entry }
import ./rights { Right }
import ./state { State }

pub type Standing = cleared | pulled | acknowledged

pub spec fn of(state: State, use: Entry) -> Standing {
  if not rights.is_partly_barred(state.register.held(use.picture), use.right.scope) {
    return :cleared
  }

  if state.acknowledgements.stands((use.picture, use.id), use.right.scope) {
    :acknowledged
  } else {
    :pulled
  }
}

// The caller looks up the picture's grants and embargoes, since many uses may share them.
pub fn judge(state: State, use: Entry, permissions: [Right]) -> Standing {
  proved require permissions == state.register.permissions(use.picture)
  claim result == of(state, use)

  if not rights.bar_part_of(permissions, use.right.scope) { return :cleared }
  if state.acknowledgements.has((use.picture, use.id), use.right.scope) {
    :acknowledged
  } else {
    :pulled
  }
}
