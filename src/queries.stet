// The commands that only read, and don't depend on the session.
import ./protocol { Query }
import ./reply { Reply }
import ./state { State }

pub fn run(state: State, query: Query) -> Reply {
  match query {
    :show(name) => {
      picture = state.catalog.picture(name)
      reply.ok("{picture.tags.join(",")} {picture.caption}")
    }
    :territories =>
      reply.ok(rows: state.atlas.divisions().map(((name, parts)) => "{name} {parts.join(",")}"))
  }
}
