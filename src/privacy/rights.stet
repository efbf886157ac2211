// For privacy.stet: clearance doesn't depend on which other customer is in the way.
part of rights

// Whether the rights differ at most in which other customer has them, and under which order.
pub spec fn look_alike(first: Right, second: Right, viewer: Name) -> Bool {
  first.scope == second.scope and match (first.kind, second.kind) {
    (:deal(a), :deal(b)) if a != viewer and b != viewer => true
    (:use(a, a_is_exclusive, _), :use(b, b_is_exclusive, _)) if a != viewer and b != viewer =>
      a_is_exclusive == b_is_exclusive
    else => first.kind == second.kind
  }
}

pub spec fn all_look_alike(first: [Right], second: [Right], viewer: Name) -> Bool {
  first.size == second.size and every i in 0..first.size { look_alike(first[i], second[i], viewer) }
}

pub proof fn judge_alike(first: [Right], second: [Right], proposal: Proposal) {
  require all_look_alike(first, second, proposal.customer)
  claim true_verdict(first, proposal) == true_verdict(second, proposal)
}

pub proof fn bear_alike(first: [Right], second: [Right], proposal: Proposal) {
  require all_look_alike(first, second, proposal.customer)
  decreases first.size
  claim all_look_alike(bearing_on(first, proposal), bearing_on(second, proposal), proposal.customer)

  if first.size > 0 {
    spec last = first.size - 1
    bear_alike(first[..last], second[..last], proposal)
    prove bears_on(first[last], proposal) == bears_on(second[last], proposal)
    bearing_of_last(first, proposal)
  }
}

proof fn bearing_of_last(rights: [Right], proposal: Proposal) {
  require rights.size > 0

  spec last = rights.size - 1
  claim bearing_on(rights, proposal)
    == bearing_on(rights[..last], proposal)
      + if bears_on(rights[last], proposal) { [rights[last]] } else { [] }
}

// All that `obstacles` and `openings` read of the rights is these three.
pub proof fn restrict_alike(first: List<Right>, second: List<Right>, proposal: Proposal) {
  require all_look_alike(first, second, proposal.customer)
  claim restrictions(first, proposal) == restrictions(second, proposal)
  claim restricted(first, proposal) == restricted(second, proposal)
  claim granted(first) == granted(second)
}
