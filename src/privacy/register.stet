// For privacy.stet: registers that look alike to a customer give them the same rights and quotas.
part of register

// Whether the two differ at most in which other customers have which uses and deals, and in other
// customers' orders. That the viewer has as many orders in both is implied, but the prover has to
// be told.
pub spec fn Register.looks_like(self, other: Register, viewer: Name) -> Bool {
  @last_id == other.last_id
    and (every order: Name {
      @orders.row((viewer, order)) == other.orders.row((viewer, order))
    })
    and @orders.count_in(:under(viewer)) == other.orders.count_in(:under(viewer))
    and every key: Key {
      match (@rows.row(key), other.rows.row(key)) {
        (some(first), some(second)) => rights.look_alike(first, second, viewer)
        (none, none) => true
        else => false
      }
    }
}

pub proof fn held_look_alike(first: Register, second: Register, viewer: Name, picture: Name) {
  require first.looks_like(second, viewer)
  claim rights.all_look_alike(first.held(picture), second.held(picture), viewer)

  spec a = first.rows.entries().filter(row => row.0.0 == picture)
  spec b = second.rows.entries().filter(row => row.0.0 == picture)
  spec a_keys = a.map(row => row.0)
  spec b_keys = b.map(row => row.0)
  prove every j in 0..a.size {
    every i in 0..j { a[i].0.1 < a[j].0.1 }
  }

  prove every j in 0..b.size {
    every i in 0..j { b[i].0.1 < b[j].0.1 }
  }

  same_members_sorted(a_keys, b_keys, (x, y) => x.1 < y.1)

  // Both lists have the same keys, so their rights pair up.
  prove every i in 0..a.size {
    a[i].0 == b[i].0
      and first.rows.row(a[i].0) == some(a[i].1)
      and second.rows.row(a[i].0) == some(b[i].1)
  }
}

pub proof fn bearing_look_alike(
  first: Register,
  second: Register,
  picture: Name,
  proposal: Proposal,
) {
  require first.looks_like(second, proposal.customer)
  claim rights.all_look_alike(
    rights.bearing_on(first.held(picture), proposal),
    rights.bearing_on(second.held(picture), proposal),
    proposal.customer,
  )

  held_look_alike(first, second, proposal.customer, picture)
  rights.bear_alike(first.held(picture), second.held(picture), proposal)
}

pub proof fn use_counts_match(first: Register, second: Register, viewer: Name, picture: Name) {
  require first.looks_like(second, viewer)
  claim first.uses_of(viewer, picture) == second.uses_of(viewer, picture)

  prove first.rows.rows_with(it => it.uses_by_customer, (viewer, picture)).size()
    == second.rows.rows_with(it => it.uses_by_customer, (viewer, picture)).size()
}

pub proof fn decide_alike(
  first: Register,
  second: Register,
  viewer: Name,
  order: Name,
  picks: List<Pick>,
) {
  require first.looks_like(second, viewer)
  claim first.may_order(viewer, order, picks) == second.may_order(viewer, order, picks)
  claim first.clears(viewer, picks) == second.clears(viewer, picks)

  prove every pick in picks {
    first.uses_of(viewer, pick.picture) == second.uses_of(viewer, pick.picture)
  } by {
    use_counts_match(first, second, viewer, pick.picture)
  }

  prove every pick in picks {
    rights.is_all_usable(first.held(pick.picture), pick.proposal(viewer))
      == rights.is_all_usable(second.held(pick.picture), pick.proposal(viewer))
  } by {
    held_look_alike(first, second, viewer, pick.picture)
    rights.judge_alike(first.held(pick.picture), second.held(pick.picture), pick.proposal(viewer))
  }
}

pub proof fn refuse_alike(
  first: Register,
  second: Register,
  viewer: Name,
  order: Name,
  picks: List<Pick>,
) {
  require first.looks_like(second, viewer)
  claim first.refusal(viewer, order, picks) == second.refusal(viewer, order, picks)

  prove every pick in picks {
    first.uses_of(viewer, pick.picture) == second.uses_of(viewer, pick.picture)
  } by {
    use_counts_match(first, second, viewer, pick.picture)
  }
}

pub proof fn repeat_alike(
  first: Register,
  second: Register,
  viewer: Name,
  order: Name,
  picks: List<Pick>,
) {
  require first.looks_like(second, viewer)
  claim picks.filter(pick => first.order_holds(viewer, order, pick))
    == picks.filter(pick => second.order_holds(viewer, order, pick))

  prove every pick in picks {
    first.order_holds(viewer, order, pick) == second.order_holds(viewer, order, pick)
  }
}

pub proof fn permissions_match(first: Register, second: Register, viewer: Name, picture: Name) {
  require first.looks_like(second, viewer)
  claim first.permissions(picture) == second.permissions(picture)
  claim every point: Point {
    rights.is_barred(first.held(picture), point) == rights.is_barred(second.held(picture), point)
  }

  held_look_alike(first, second, viewer, picture)
}
