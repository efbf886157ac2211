// What the server remembers of one customer's connection. None of it is saved, and none of it
// reserves anything.
import ./names { Name }
import ./notices { Notice }
import ./register { Pick }
import ./rejection { Rejection }
import ./reply { Reply }
import ./rights { Proposal }
import ./search { Search }
import ./state { State }

const max_picks = 100

pub type Session {
  pub readonly customer: Name,
  pub readonly wanted: Proposal? = none,
  pub unfinished_search: Search? = none,
  pub readonly selection: List<Pick> = [],
  pub last_notice: Notice? = none,
}
  claim if @wanted is some(terms) { terms.customer == @customer }

pub fn Session.new(customer: Name) -> Session { Session { customer } }

// Roughly how much memory the selection takes.
pub fn Session.bytes_held(self) -> Int { @selection.sum(pick => pick.scope.bytes_held()) }

pub fn Session.set_terms(edit self, take terms: Proposal) {
  require terms.customer == @customer

  @wanted = terms
}

pub fn Session.clear_terms(edit self) { @wanted = none }

pub fn Session.proposal(self) -> Proposal {
  claim if @wanted is some(terms) { succeeds and result == terms } else { fails }

  @wanted else fail Rejection(:first, "say where, how and when with WANT")
}

// ## The selection

// Selects a picture on the current terms, which it keeps if the session then wants others.
pub fn Session.pick(edit self, state: State, picture: Name) -> Reply {
  claim if old @wanted is not none
      and state.catalog.entry(picture) is not none
      and old @selection.size < 100 {
    succeeds
  }

  claim if fails { identical(self, old self) }
  claim if succeeds {
    terms = old @proposal()
    picked = Pick { picture, scope: terms.scope, is_exclusive: terms.is_exclusive }
    @selection
      == if (old @selection).has(picked) { old @selection } else { old @selection + [picked] }
  }

  if @new_pick(state, picture) is some(pick) { @selection.push(pick) }
  reply.ok("{@selection.size}")
}

// Returns what a PICK would add, which is none if it's selected already. Fails if it's refused.
pub fn Session.new_pick(self, state: State, picture: Name) -> Pick? {
  proposal = @proposal()
  state.catalog.check_exists(picture)
  pick = Pick { picture, scope: proposal.scope, is_exclusive: proposal.is_exclusive }
  if @selection.has(pick) { return none }
  if @selection.size >= max_picks {
    fail Rejection(:full, "a selection has at most {max_picks} picks")
  }

  pick
}

pub fn Session.drop(edit self, picture: Name) -> Reply {
  if not @selection.any(pick => pick.picture == picture) {
    fail Rejection(:missing, "{picture} isn't selected")
  }

  @selection.retain(pick => pick.picture != picture)
  reply.ok("{@selection.size}")
}

pub fn Session.clear_selection(edit self) { @selection.clear() }

pub fn Session.unpick(edit self, picks: [Pick]) { @selection.retain(pick => not picks.has(pick)) }
