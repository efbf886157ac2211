// The commands that only read, and don't depend on the session.
import ./listings
import ./names { Name }
import ./protocol { Query }
import ./register { RightId }
import ./reply { Reply }
import ./state { State }

pub fn run(state: State, query: Query) -> Reply {
  match query {
    :show(name) => {
      picture = state.catalog.picture(name)
      reply.ok("{picture.tags.join(",")} {picture.caption}")
    }
    :territories =>
      reply.ok(rows: state.atlas.divisions().map(((name, parts)) => "{name} {parts.join(",")}"))
  }
}

// This shows who uses the picture, so it's only for staff.
pub fn list_rights(state: State, picture: Name, after: RightId) -> Reply {
  state.catalog.check_exists(picture)
  entries = state.register.entries_of(picture, after, limit: listings.page_size + 1)
  listings.page_of_entries(state, entries)
}
