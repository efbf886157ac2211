// What the server remembers of one customer's connection. None of it is saved, and none of it
// reserves anything.
import ./explain { Explanation }
import ./names { Name }
import ./notation { NamedScope }
import ./rejection { Rejection }
import ./reply { Reply }
import ./rights { Proposal }
import ./search { Search }
import ./state { State }

pub type Session { customer: Name, wanted: Proposal? = none, pub unfinished_search: Search? = none }

pub fn Session.new(customer: Name) -> Session { Session { customer } }

pub fn Session.want(edit self, state: State, scope: NamedScope, is_exclusive: Bool) -> Reply {
  proposal = Proposal { customer: @customer, scope: scope.resolve(state.atlas), is_exclusive }
  @wanted = proposal
  reply.ok(notation.terms_text(state.atlas, proposal))
}

pub fn Session.proposal(self) -> Proposal {
  @wanted else fail Rejection(:first, "say where, how and when with WANT")
}

// Says which parts of a proposal are open, and which are blocked.
pub fn check(state: State, picture: Name, proposal: Proposal) -> Reply {
  state.catalog.check_exists(picture)
  held = state.register.rights_of(picture)

  var explanation = Explanation()
  explanation.add_obstacles(
    state.atlas,
    picture,
    rights.obstacles(held, proposal, explain.max_pieces),
  )
  explanation.add_openings(
    state.atlas,
    picture,
    rights.openings(held, proposal, explain.max_pieces),
  )
  reply.ok(explanation.summary(rights.verdict(held, proposal).name), explanation.rows)
}
