// Turns rights into the rows of a reply.
import ./atlas { Atlas }
import ./notation
import ./register { Entry }
import ./reply { Reply }
import ./rights { Kind }

pub const page_size = 100

// Give this one entry more than a page holds, if there is one, so that it can tell that there's
// another page.
pub fn page_of_entries(atlas: Atlas, entries: [Entry]) -> Reply {
  rows = entries.first_items(page_size).map(entry => entry_row(atlas, entry))
  reply.ok(if entries.size > page_size { "more" } else { "end" }, rows)
}

// This names the customer, so it's only for staff and for that customer.
pub fn entry_row(atlas: Atlas, entry: Entry) -> Text {
  scope = notation.scope_text(atlas, entry.right.scope)
  "{Int(entry.id)} {entry.picture} {scope} {kind_text(entry.right.kind)}"
}

fn kind_text(kind: Kind) -> Text {
  match kind {
    :grant => "grant"
    :embargo => "embargo"
    :deal(customer) => "deal {customer}"
    :use(customer, true, order) => "exclusive-use {customer} {order}"
    :use(customer, false, order) => "shared-use {customer} {order}"
  }
}
