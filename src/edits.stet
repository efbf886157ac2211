// The commands with which staff change the data. Each one edits a draft of the State, which is
// discarded if the command is rejected.
import ./explain { Explanation }
import ./names { Name }
import ./protocol { Edit }
import ./register { Blocked }
import ./reply { Reply }
import ./scopes { Scope }
import ./state { State }

pub fn run(edit state: State, command: Edit) -> Reply {
  match command {
    :add_picture(name, picture) => {
      state.catalog.add(name, picture)
      reply.ok()
    }
    :correct_picture(name, picture) => {
      state.catalog.correct(name, picture)
      reply.ok()
    }
    :divide(territory, parts) => {
      state.atlas.divide(territory, parts)
      reply.ok()
    }
    :grant(picture, scope) => {
      state.catalog.check_exists(picture)
      id = state.register.grant(picture, scope.resolve(state.atlas))
      reply.ok("{Int(id)}")
    }
    :embargo(picture, scope) => embargo(edit state, picture, scope.resolve(state.atlas))
    :deal(picture, customer, scope) =>
      deal(edit state, picture, customer, scope.resolve(state.atlas))
    :revoke(picture, id) => {
      state.register.revoke(picture, id)
      reply.ok()
    }
  }
}

// Staff have to be able to pull a picture even when the store is full.
pub fn is_urgent(command: Edit) -> Bool { command is :embargo(_, _) | :revoke(_, _) }

// An embargo doesn't undo the uses that it covers, so staff are told how many there are.
fn embargo(edit state: State, picture: Name, scope: Scope) -> Reply {
  state.catalog.check_exists(picture)
  id = state.register.embargo(picture, scope)
  uses = state.register.count_uses(picture, scope)
  reply.ok(
    if uses == 0 { "{Int(id)}" } else { "{Int(id)} overlaps {uses.with_noun("use", "uses")}" }
  )
}

fn deal(edit state: State, picture: Name, customer: Name, scope: Scope) -> Reply {
  state.catalog.check_exists(picture)
  id = state.register.deal(picture, customer, scope) catch Blocked(_) {
    var explanation = Explanation()
    explanation.add_obstacles(picture, state.register.rivals(picture, customer, scope))
    return explanation.refusal(state.atlas)
  }

  reply.ok("{Int(id)}")
}
