// The commands with which staff change the data. Each one edits a draft of the State, which is
// discarded if the command is rejected.
import ./explain { Explanation }
import ./names { Name }
import ./notation { NamedScope }
import ./protocol { Edit }
import ./register { AlreadyGranted, Blocked, Key, RightId }
import ./reply { Reply }
import ./rights { Kind, Right }
import ./scopes { Scope }
import ./spans { Span }
import ./state { State }

pub fn run(edit state: State, command: Edit) -> Reply {
  // OK means that the right was stored as it was asked for, or that the grant was there already.
  claim if succeeds and result.status.starts_with("OK") {
    match command {
      :grant(picture, scope) => if is_granted(old state, picture, scope) {
        identical(state, old state)
      } else {
        has_stored(old state, state, picture, :grant, scope)
      }
      :embargo(picture, scope) => has_stored(old state, state, picture, :embargo, scope)
      :redate(picture, id, days) =>
        state.register.has_redated(old state.register, picture, id, days)
      :deal(picture, customer, scope) =>
        has_stored(old state, state, picture, :deal(customer), scope)
      :revoke(picture, id) => state.register.has_removed(old state.register, picture, id)
      :add_picture(_, _) | :correct_picture(_, _) | :divide(_, _) =>
        identical(state.register, old state.register)
    }
  }

  // A valid request about a right or a territory is accepted.
  claim match command {
    :grant(picture, scope) => (succeeds and result.status.starts_with("OK"))
      == (may_grant_or_deal(old state, picture, scope) or is_granted(old state, picture, scope))
    :embargo(picture, scope) =>
      (succeeds and result.status.starts_with("OK")) == may_embargo(old state, picture, scope)
    :redate(picture, id, _) => (succeeds and result.status.starts_with("OK"))
      == (old state.register).has_embargo(picture, id)
    :deal(picture, customer, named) => if may_grant_or_deal(old state, picture, named) {
      deal = Right { kind: :deal(customer), scope: named.resolve(old state.atlas) }
      succeeds and result.status.starts_with("OK") == (old state.register).admits(picture, deal)
    } else {
      fails
    }
    :revoke(picture, id) =>
      (succeeds and result.status == "OK") == (old state.register).has_right(picture, id)
    :divide(territory, parts) => if (old state.atlas).is_valid() {
      (succeeds and result.status == "OK") == (old state.atlas).can_divide(territory, parts)
        and (fails or state.atlas.is_split(territory, parts))
    }
    :add_picture(_, _) | :correct_picture(_, _) => true
  }

  claim if succeeds { state.acknowledges_nothing(old state) }

  // A blocked deal is a reply and not a failure, so its draft is saved.
  claim if succeeds and not result.status.starts_with("OK") { identical(state, old state) }

  match command {
    :add_picture(name, picture) => {
      state.catalog.add(name, picture)
      reply.ok()
    }
    :correct_picture(name, picture) => {
      state.catalog.correct(name, picture)
      reply.ok()
    }
    :divide(territory, parts) => {
      state.atlas.divide(territory, parts)
      reply.ok()
    }
    :grant(picture, scope) => grant(edit state, picture, scope.resolve(state.atlas))
    :embargo(picture, scope) => embargo(edit state, picture, scope.resolve(state.atlas))
    :redate(picture, id, days) => redate(edit state, picture, id, days)
    :deal(picture, customer, scope) =>
      deal(edit state, picture, customer, scope.resolve(state.atlas))
    :revoke(picture, id) => revoke(edit state, picture, id)
  }
}

spec fn knows(state: State, picture: Name, scope: NamedScope) -> Bool {
  state.catalog.entry(picture) is not none and scope.is_known(state.atlas)
}

spec fn may_grant_or_deal(state: State, picture: Name, scope: NamedScope) -> Bool {
  knows(state, picture, scope) and state.register.has_room_for_grant_or_deal(picture)
}

spec fn may_embargo(state: State, picture: Name, scope: NamedScope) -> Bool {
  knows(state, picture, scope) and state.register.has_room_for_embargo(picture)
}

spec fn is_granted(state: State, picture: Name, named: NamedScope) -> Bool {
  knows(state, picture, named) and any scope: Scope {
    named.means(state.atlas, scope) and state.register.has_grant_for(picture, scope)
  }
}

spec fn has_stored(
  before: State,
  after: State,
  picture: Name,
  kind: Kind,
  named: NamedScope,
) -> Bool {
  any id: RightId, scope: Scope {
    named.means(before.atlas, scope)
      and after.register.has_added_one(before.register, picture, id, Right { kind, scope })
  }
}

// Staff have to be able to pull a picture even when the store is full.
pub fn is_urgent(command: Edit) -> Bool {
  command is :embargo(_, _) | :redate(_, _, _) | :revoke(_, _)
}

fn grant(edit state: State, picture: Name, scope: Scope) -> Reply {
  claim if succeeds { state.acknowledges_nothing(old state) }

  state.catalog.check_exists(picture)
  id = state.register.grant(picture, scope) catch AlreadyGranted(repeat) {
    return reply.ok("{Int(repeat.id)} already granted")
  }

  reply.ok("{Int(id)}")
}

fn embargo(edit state: State, picture: Name, scope: Scope) -> Reply {
  claim if succeeds { state.acknowledges_nothing(old state) }

  state.catalog.check_exists(picture)
  id = state.register.embargo(picture, scope)
  state.acknowledgements.cancel_overlapping(state.register, picture, scope)
  embargo_reply(state, picture, id, scope)
}

// A customer who has answered has to answer again only if more of their use is barred.
fn redate(edit state: State, picture: Name, id: RightId, days: Span) -> Reply {
  claim if succeeds { state.acknowledges_nothing(old state) }

  was = state.register.embargo_scope(picture, id)
  periods = days.without([was.days])
  for at, added_days in periods {
    invariant if (old state).is_sound() {
      state.is_sound() and every key: Key {
        if state.register.entry_at(key) is some(use) {
          state.is_acknowledged(key)
            == ((old state).is_acknowledged(key)
              and not (key.0 == picture and any period in periods[..at] {
                state.register.would_bar_more(
                  picture,
                  Scope { ..was, days: period },
                  use.right.scope,
                )
              }))
        }
      }
    }

    state.acknowledgements.cancel_newly_barred(state.register, picture, was.on_days(added_days))
  }

  state.register.redate(picture, id, days)
  embargo_reply(state, picture, id, was.on_days(days))
}

// An embargo doesn't undo the uses that it covers, so staff are told how many there are.
fn embargo_reply(state: State, picture: Name, id: RightId, scope: Scope) -> Reply {
  uses = state.register.count_overlapping_uses(picture, scope)
  reply.ok(
    if uses == 0 { "{Int(id)}" } else { "{Int(id)} overlaps {uses.with_noun("use", "uses")}" }
  )
}

fn deal(edit state: State, picture: Name, customer: Name, scope: Scope) -> Reply {
  claim if succeeds { state.acknowledges_nothing(old state) }

  state.catalog.check_exists(picture)
  id = state.register.deal(picture, customer, scope) catch Blocked(_) {
    var explanation = Explanation()
    explanation.add_obstacles(picture, state.register.rivals(picture, customer, scope))
    return explanation.refusal(state.atlas)
  }

  reply.ok("{Int(id)}")
}

fn revoke(edit state: State, picture: Name, id: RightId) -> Reply {
  claim if succeeds { state.acknowledges_nothing(old state) }

  right = state.register.revoke(picture, id)
  match right.kind {
    :grant => state.acknowledgements.cancel_overlapping(state.register, picture, right.scope)
    :use(_, _, _) => state.acknowledgements.remove((picture, id))
    :embargo | :deal(_) => {}
  }

  reply.ok()
}
