// The commands that work out what a customer wants, and judge pictures by it. They change nothing.
import ./explain
import ./names { Name }
import ./notation { NamedScope }
import ./register { Pick }
import ./reply { Reply }
import ./rights { Proposal }
import ./state { State }

// Returns the terms that a WANT asks for, and its reply.
pub fn want(
  state: State,
  customer: Name,
  scope: NamedScope,
  is_exclusive: Bool,
) -> (Proposal, Reply) {
  claim succeeds == scope.is_known(state.atlas)
  claim if succeeds {
    terms = result.0
    terms.customer == customer
      and terms.is_exclusive == is_exclusive
      and scope.means(state.atlas, terms.scope)
  }

  terms = Proposal { customer, scope: scope.resolve(state.atlas), is_exclusive }
  (terms, reply.ok(notation.terms_text(state.atlas, terms)))
}

// Says which parts of a proposal are open, and which are blocked.
pub fn check(state: State, picture: Name, proposal: Proposal) -> Reply {
  spec rights_held = state.register.held(picture)
  claim succeeds == (state.catalog.entry(picture) is not none)

  // **Clearance.** The reply says "cleared" only if all that's wanted is usable.
  claim if succeeds {
    result.status.starts_with("OK cleared") == rights.is_all_usable(rights_held, proposal)
  }

  claim if succeeds {
    explanation = explain.clearance(state.register.rights_for(picture, proposal), picture, proposal)
    verdict = rights.true_verdict(rights_held, proposal).name
    result.rows == explanation.rows(state.atlas)
      and result.status
        == if explanation.is_cut_short { "OK {verdict} more" } else { "OK {verdict}" }
  }

  state.catalog.check_exists(picture)
  held = state.register.rights_for(picture, proposal)
  verdict = rights.verdict(held, proposal)
  explanation = explain.clearance(held, picture, proposal)
  reply.ok(explanation.summary(verdict.name), explanation.rows(state.atlas))
}

// Lists the picks, each with the verdict that it has now.
pub fn review(state: State, customer: Name, selection: [Pick]) -> Reply {
  claim result.rows.size == selection.size
  claim every at, pick in selection {
    terms = pick.proposal(customer)
    verdict = rights.true_verdict(state.register.held(pick.picture), terms)
    result.rows[at] == "{pick.picture} {verdict.name} {notation.terms_text(state.atlas, terms)}"
  }

  rows = selection.map(pick => {
    proposal = pick.proposal(customer)
    verdict = rights.verdict(state.register.rights_for(pick.picture, proposal), proposal)
    "{pick.picture} {verdict.name} {notation.terms_text(state.atlas, proposal)}"
  })

  reply.ok("{selection.size}", rows)
}
