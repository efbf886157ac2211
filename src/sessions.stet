// What the server remembers of one customer's connection. None of it is saved, and none of it
// reserves anything.
import ./explain { Explanation }
import ./names { Name }
import ./notation { NamedScope }
import ./register { Pick }
import ./rejection { Rejection }
import ./reply { Reply }
import ./rights { Proposal }
import ./search { Search }
import ./state { State }

const max_picks = 100

pub type Session {
  pub readonly customer: Name,
  wanted: Proposal? = none,
  pub unfinished_search: Search? = none,
  pub readonly selection: List<Pick> = [],
}

pub fn Session.new(customer: Name) -> Session { Session { customer } }

pub fn Session.want(edit self, state: State, scope: NamedScope, is_exclusive: Bool) -> Reply {
  proposal = Proposal { customer: @customer, scope: scope.resolve(state.atlas), is_exclusive }
  @wanted = proposal
  reply.ok(notation.terms_text(state.atlas, proposal))
}

pub fn Session.proposal(self) -> Proposal {
  @wanted else fail Rejection(:first, "say where, how and when with WANT")
}

// Says which parts of a proposal are open, and which are blocked.
pub fn check(state: State, picture: Name, proposal: Proposal) -> Reply {
  state.catalog.check_exists(picture)
  held = state.register.rights_of(picture)

  var explanation = Explanation()
  explanation.add_obstacles(picture, rights.obstacles(held, proposal, explain.max_pieces))
  explanation.add_openings(picture, rights.openings(held, proposal, explain.max_pieces))
  reply.ok(explanation.summary(rights.verdict(held, proposal).name), explanation.rows(state.atlas))
}

// ## The selection

// Selects a picture on the current terms, which it keeps if the session then wants others.
pub fn Session.pick(edit self, state: State, picture: Name) -> Reply {
  proposal = @proposal()
  state.catalog.check_exists(picture)
  pick = Pick { picture, scope: proposal.scope, is_exclusive: proposal.is_exclusive }
  if not @selection.has(pick) {
    if @selection.size >= max_picks {
      fail Rejection(:full, "a selection has at most {max_picks} picks")
    }

    @selection.push(pick)
  }

  reply.ok("{@selection.size}")
}

pub fn Session.drop(edit self, picture: Name) -> Reply {
  if not @selection.any(pick => pick.picture == picture) {
    fail Rejection(:missing, "{picture} isn't selected")
  }

  @selection.retain(pick => pick.picture != picture)
  reply.ok("{@selection.size}")
}

pub fn Session.clear_selection(edit self) { @selection.clear() }

// Lists the picks, with how each stands now.
pub fn review(state: State, customer: Name, selection: [Pick]) -> Reply {
  rows = selection.map(pick => {
    proposal = pick.proposal(customer)
    verdict = rights.verdict(state.register.rights_of(pick.picture), proposal)
    "{pick.picture} {verdict.name} {notation.terms_text(state.atlas, proposal)}"
  })

  reply.ok("{selection.size}", rows)
}
