// The commands that record a customer's selection, and look it up again.
import ./explain { Explanation }
import ./listings
import ./names { Name }
import ./register { Blocked, Pick }
import ./reply { Reply }
import ./state { State }
import ./rights

pub fn commit(edit state: State, customer: Name, order: Name, picks: [Pick]) -> Reply {
  state.register.commit(customer, order, picks) catch Blocked(_) {
    // This is in the same transaction, so it explains the very rights that refused the order.
    var explanation = Explanation()
    for pick in picks {
      if explanation.is_full() { break }
      held = state.register.rights_of(pick.picture)
      obstacles = rights.obstacles(held, pick.proposal(customer), explain.max_pieces)
      explanation.add_obstacles(pick.picture, obstacles)
    }

    return explanation.refusal(state.atlas)
  }

  show(state, customer, order)
}

pub fn show(state: State, customer: Name, order: Name) -> Reply {
  entries = state.register.entries_in_order(customer, order)
  reply.ok("{entries.size}", entries.map(entry => listings.entry_row(state.atlas, entry)))
}
