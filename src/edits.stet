// The commands with which staff change the data. Each one edits a draft of the State, which is
// discarded if the command is rejected.
import ./protocol { Edit }
import ./reply { Reply }
import ./state { State }

pub fn run(edit state: State, command: Edit) -> Reply {
  match command {
    :add_picture(name, picture) => {
      state.catalog.add(name, picture)
      reply.ok()
    }
    :correct_picture(name, picture) => {
      state.catalog.correct(name, picture)
      reply.ok()
    }
    :divide(territory, parts) => {
      state.atlas.divide(territory, parts)
      reply.ok()
    }
    :grant(picture, scope) => {
      state.catalog.check_exists(picture)
      id = state.register.grant(picture, scope.resolve(state.atlas))
      reply.ok("{Int(id)}")
    }
    :embargo(picture, scope) => {
      state.catalog.check_exists(picture)
      id = state.register.embargo(picture, scope.resolve(state.atlas))
      reply.ok("{Int(id)}")
    }
    :revoke(picture, id) => {
      state.register.revoke(picture, id)
      reply.ok()
    }
  }
}
