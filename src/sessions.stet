// What the server remembers of one customer's connection. None of it is saved, and none of it
// reserves anything.
import ./explain { Explanation }
import ./names { Name }
import ./notation { NamedScope }
import ./notices { Notice }
import ./register { Pick }
import ./rejection { Rejection }
import ./reply { Reply }
import ./rights { Proposal, Reason, Right }
import ./scopes { Point }
import ./search { Search }
import ./state { State }

const max_picks = 100

pub type Session {
  pub readonly customer: Name,
  pub readonly wanted: Proposal? = none,
  pub unfinished_search: Search? = none,
  pub readonly selection: List<Pick> = [],
  pub last_notice: Notice? = none,
}
  claim if @wanted is some(terms) { terms.customer == @customer }

pub fn Session.new(customer: Name) -> Session { Session { customer } }

// Roughly how much memory the selection takes.
pub fn Session.bytes_held(self) -> Int { @selection.sum(pick => pick.scope.bytes_held()) }

// Returns the terms that a WANT asks for, and its reply.
pub fn want(
  state: State,
  customer: Name,
  scope: NamedScope,
  is_exclusive: Bool,
) -> (Proposal, Reply) {
  claim succeeds == scope.is_known(state.atlas)
  claim if succeeds {
    terms = result.0
    terms.customer == customer
      and terms.is_exclusive == is_exclusive
      and scope.means(state.atlas, terms.scope)
  }

  terms = Proposal { customer, scope: scope.resolve(state.atlas), is_exclusive }
  (terms, reply.ok(notation.terms_text(state.atlas, terms)))
}

pub fn Session.set_terms(edit self, take terms: Proposal) {
  require terms.customer == @customer

  @wanted = terms
}

pub fn Session.clear_terms(edit self) { @wanted = none }

pub fn Session.proposal(self) -> Proposal {
  claim if @wanted is some(terms) { succeeds and result == terms } else { fails }

  @wanted else fail Rejection(:first, "say where, how and when with WANT")
}

// Says which parts of a proposal are open, and which are blocked.
pub fn check(state: State, picture: Name, proposal: Proposal) -> Reply {
  spec rights_held = state.register.held(picture)
  claim succeeds == (state.catalog.entry(picture) is not none)

  // **Clearance.** The reply says "cleared" only if all that's wanted is usable.
  claim if succeeds {
    result.status.starts_with("OK cleared") == rights.is_all_usable(rights_held, proposal)
  }

  claim if succeeds {
    explanation = explain_check(state.register.rights_for(picture, proposal), picture, proposal)
    verdict = rights.true_verdict(rights_held, proposal).name
    result.rows == explanation.rows(state.atlas)
      and result.status
        == if explanation.is_cut_short { "OK {verdict} more" } else { "OK {verdict}" }
  }

  state.catalog.check_exists(picture)
  held = state.register.rights_for(picture, proposal)
  verdict = rights.verdict(held, proposal)
  explanation = explain_check(held, picture, proposal)
  reply.ok(explanation.summary(verdict.name), explanation.rows(state.atlas))
}

pub fn explain_check(take held: List<Right>, picture: Name, proposal: Proposal) -> Explanation {
  // **Explanations.** All that it says is true, and it leaves nothing out unless it's cut short.
  claim every name: Name, point: Point, reason: Reason? {
    is_true = name == picture and rights.is_true_finding(old held, proposal, point, reason)
    if result.says(name, point, reason) { is_true } else { result.is_cut_short or not is_true }
  }

  claim if result.is_cut_short {
    result.findings.size == 1_000
      or rights.obstacles(old held, proposal, 20_000).size > 20_000
      or rights.openings(old held, proposal, 20_000).size > 20_000
  }

  // The openings are found first, so that the obstacles can take the rights' memory.
  openings = rights.openings(held, proposal, explain.max_pieces)
  var explanation = Explanation()
  explanation.add_obstacles(picture, rights.obstacles(held, proposal, explain.max_pieces))
  explanation.add_openings(picture, openings)
  explanation
}

// ## The selection

// Selects a picture on the current terms, which it keeps if the session then wants others.
pub fn Session.pick(edit self, state: State, picture: Name) -> Reply {
  claim if old @wanted is not none
      and state.catalog.entry(picture) is not none
      and old @selection.size < 100 {
    succeeds
  }

  claim if fails { identical(self, old self) }
  claim if succeeds {
    terms = old @proposal()
    picked = Pick { picture, scope: terms.scope, is_exclusive: terms.is_exclusive }
    @selection
      == if (old @selection).has(picked) { old @selection } else { old @selection + [picked] }
  }

  if @new_pick(state, picture) is some(pick) { @selection.push(pick) }
  reply.ok("{@selection.size}")
}

// Returns what a PICK would add, which is none if it's selected already. Fails if it's refused.
pub fn Session.new_pick(self, state: State, picture: Name) -> Pick? {
  proposal = @proposal()
  state.catalog.check_exists(picture)
  pick = Pick { picture, scope: proposal.scope, is_exclusive: proposal.is_exclusive }
  if @selection.has(pick) { return none }
  if @selection.size >= max_picks {
    fail Rejection(:full, "a selection has at most {max_picks} picks")
  }

  pick
}

pub fn Session.drop(edit self, picture: Name) -> Reply {
  if not @selection.any(pick => pick.picture == picture) {
    fail Rejection(:missing, "{picture} isn't selected")
  }

  @selection.retain(pick => pick.picture != picture)
  reply.ok("{@selection.size}")
}

pub fn Session.clear_selection(edit self) { @selection.clear() }

pub fn Session.unpick(edit self, picks: [Pick]) { @selection.retain(pick => not picks.has(pick)) }

// Lists the picks, each with the verdict that it has now.
pub fn review(state: State, customer: Name, selection: [Pick]) -> Reply {
  claim result.rows.size == selection.size
  claim every at, pick in selection {
    terms = pick.proposal(customer)
    verdict = rights.true_verdict(state.register.held(pick.picture), terms)
    result.rows[at] == "{pick.picture} {verdict.name} {notation.terms_text(state.atlas, terms)}"
  }

  rows = selection.map(pick => {
    proposal = pick.proposal(customer)
    verdict = rights.verdict(state.register.rights_for(pick.picture, proposal), proposal)
    "{pick.picture} {verdict.name} {notation.terms_text(state.atlas, proposal)}"
  })

  reply.ok("{selection.size}", rows)
}
