// For privacy.stet: a refusal is explained in the same way, whoever is in the way.
part of orders

// What `explain_refusal` returns, in a form that lets a proof compare two calls.
spec fn explained(state: State, customer: Name, picks: [Pick]) -> Explanation? {
  last = picks.last() else return Explanation()
  with_pick(try explained(state, customer, picks[..picks.size - 1]), state, customer, last)
}

fn with_pick(explanation: Explanation, state: State, customer: Name, pick: Pick) -> Explanation? {
  var next = copy explanation
  explain_pick(edit next, state, customer, pick)
  next
}

pub proof fn refusals_match(first: State, second: State, customer: Name, picks: [Pick]) {
  require first.register.looks_like(second.register, customer)
  decreases picks.size
  claim if explained(first, customer, picks) is some(a)
      and explained(second, customer, picks) is some(b) {
    a == b
  }

  if picks.last() is some(last) {
    refusals_match(first, second, customer, picks[..picks.size - 1])
    proposal = last.proposal(customer)
    register.bearing_look_alike(first.register, second.register, last.picture, proposal)
    if first.register.rights_for(last.picture, proposal) returns a
        and second.register.rights_for(last.picture, proposal) returns b {
      rights.restrict_alike(a, b, proposal)
    }
  }
}
