// Turns rights into the rows of a reply.
import ./atlas { Atlas }
import ./notation
import ./register { Entry }
import ./reply { Reply }
import ./rights { Kind }
import ./standings
import ./state { State }

pub const page_size = 100

// Give this one entry more than a page holds, if there is one, so that it can tell that there's
// another page.
pub fn page_of_entries(state: State, entries: [Entry]) -> Reply {
  rows = entries.first_items(page_size).map(entry => standing_row(state, entry))
  reply.ok(if entries.size > page_size { "more" } else { "end" }, rows)
}

// The row of a use that isn't cleared ends with how it stands.
pub fn standing_row(state: State, entry: Entry) -> Text {
  spec standing = standings.of(state, entry)
  claim result
    == if entry.right.kind is :use(_, _, _) and standing is not :cleared {
      "{entry_row(state.atlas, entry)} {standing.name}"
    } else {
      entry_row(state.atlas, entry)
    }

  row = entry_row(state.atlas, entry)
  if entry.right.kind is not :use(_, _, _) { return row }
  match standings.judge(state, entry) {
    :cleared => row
    other => "{row} {other.name}"
  }
}

// This names the customer, so it's only for staff and for that customer.
pub fn entry_row(atlas: Atlas, entry: Entry) -> Text {
  scope = notation.scope_text(atlas, entry.right.scope)
  "{Int(entry.id)} {entry.picture} {scope} {kind_text(entry.right.kind)}"
}

fn kind_text(kind: Kind) -> Text {
  match kind {
    :grant => "grant"
    :embargo => "embargo"
    :deal(customer) => "deal {customer}"
    :use(customer, true, order) => "exclusive-use {customer} {order}"
    :use(customer, false, order) => "shared-use {customer} {order}"
  }
}
