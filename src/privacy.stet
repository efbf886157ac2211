// Proves that no reply to a customer depends on who else uses a picture, on what their orders are
// called, or on what they've acknowledged. Each function here makes one reply from two states that
// differ only in that, and claims that the two are the same. Nothing calls them. Add one for each
// new command that lets a customer read the State. Their lemmas are in privacy/.
import ./names { Name }
import ./notation { NamedScope }
import ./notices { Notice }
import ./orders
import ./proposals
import ./protocol { Query }
import ./queries
import ./register { Entry, Key, Pick, RightId }
import ./rejection { Rejection }
import ./rights { Proposal }
import ./search { Page, Search }
import ./sessions { Session }
import ./standings
import ./state { State }

// A refusal could give a name away too, so it's compared like any other reply.
type Outcome<T> = replied(T) | refused(Rejection)

fn outcome<T>(respond: fn() -> T fails Rejection) -> Outcome<T> {
  :replied(respond() catch reason { return :refused(reason) })
}

spec fn look_alike(first: State, second: State, viewer: Name) -> Bool {
  identical(first.catalog, second.catalog)
    and identical(first.atlas, second.atlas)
    and first.register.looks_like(second.register, viewer)
    and every key: Key {
      is_rivals(first, key, viewer)
        or first.acknowledgements.is_in_force(key) == second.acknowledgements.is_in_force(key)
    }
}

spec fn is_rivals(state: State, key: Key, viewer: Name) -> Bool {
  state.register.entry_at(key) is some(entry)
    and entry.right.kind is :use(user, _, _)
    and user != viewer
}

pub fn want_keeps_secret(
  first: State,
  second: State,
  viewer: Name,
  scope: NamedScope,
  is_exclusive: Bool,
) -> ProofOnly<Bool> fails nothing {
  proved require look_alike(first, second, viewer)
  claim result

  a = outcome(() => proposals.want(first, viewer, scope, is_exclusive))
  b = outcome(() => proposals.want(second, viewer, scope, is_exclusive))
  proof_only(identical(a, b))
}

pub fn pick_keeps_secret(
  first: State,
  second: State,
  session: Session,
  picture: Name,
) -> ProofOnly<Bool> fails nothing {
  proved require look_alike(first, second, session.customer)
  claim result

  var one = copy session, other = copy session
  a = outcome(() => one.pick(first, picture))
  b = outcome(() => other.pick(second, picture))
  proof_only(identical(a, b) and identical(one, other))
}

// When memory is short, PICK's reply also goes by this.
pub fn new_pick_keeps_secret(
  first: State,
  second: State,
  session: Session,
  picture: Name,
) -> ProofOnly<Bool> fails nothing {
  proved require look_alike(first, second, session.customer)
  claim result

  a = outcome(() => session.new_pick(first, picture))
  b = outcome(() => session.new_pick(second, picture))
  proof_only(identical(a, b))
}

pub fn check_keeps_secret(
  first: State,
  second: State,
  picture: Name,
  proposal: Proposal,
) -> ProofOnly<Bool> fails nothing {
  proved require look_alike(first, second, proposal.customer)
  claim result

  a = outcome(() => proposals.check(first, picture, proposal))
  b = outcome(() => proposals.check(second, picture, proposal))
  proof register.bearing_look_alike(first.register, second.register, picture, proposal)
  held_a = first.register.rights_for(picture, proposal)
  held_b = second.register.rights_for(picture, proposal)
  proof rights.judge_alike(held_a, held_b, proposal)
  proof rights.restrict_alike(held_a, held_b, proposal)
  proof_only(identical(a, b))
}

pub fn review_keeps_secret(
  first: State,
  second: State,
  viewer: Name,
  picks: [Pick],
) -> ProofOnly<Bool> fails nothing {
  proved require look_alike(first, second, viewer)
  claim result

  a = outcome(() => proposals.review(first, viewer, picks))
  b = outcome(() => proposals.review(second, viewer, picks))
  proof verdicts_match(first, second, viewer)
  proof_only(identical(a, b))
}

pub fn search_keeps_secret(
  first: State,
  second: State,
  query: Search,
  proposal: Proposal,
) -> ProofOnly<Bool> fails nothing {
  proved require look_alike(first, second, proposal.customer)
  claim result

  a = outcome(() => query.page(first, proposal))
  b = outcome(() => query.page(second, proposal))
  proof verdicts_match(first, second, proposal.customer)
  proof search.hits_match(query, first, second, proposal)
  proof_only(identical(a, b))
}

pub fn order_keeps_secret(first: State, second: State, viewer: Name, order: Name) -> ProofOnly<Bool>
    fails nothing {
  proved require look_alike(first, second, viewer) and first.register.has_sound_orders()
  claim result

  a = outcome(() => orders.show(first, viewer, order))
  b = outcome(() => orders.show(second, viewer, order))
  proof standings_match(first, second, viewer)
  proof_only(identical(a, b))
}

pub fn commit_keeps_secret(
  edit first: State,
  edit second: State,
  viewer: Name,
  order: Name,
  picks: List<Pick>,
) -> ProofOnly<Bool> fails nothing {
  proved require look_alike(first, second, viewer)
  claim result

  proof register.decide_alike(first.register, second.register, viewer, order, picks)
  proof register.refuse_alike(first.register, second.register, viewer, order, picks)
  proof orders.refusals_match(first, second, viewer, picks)
  a = outcome(() => orders.commit(edit first, viewer, order, picks))
  b = outcome(() => orders.commit(edit second, viewer, order, picks))
  prove first.register.looks_like(second.register, viewer)
  prove if a is :replied(r) and r.status.starts_with("OK") { identical(a, b) }

  // They still look alike, so the next reply gives nothing away either.
  proof_only(identical(a, b) and look_alike(first, second, viewer))
}

// COMMIT also changes the selection by these.
pub fn repeats_keep_secret(
  first: State,
  second: State,
  viewer: Name,
  order: Name,
  picks: List<Pick>,
) -> ProofOnly<Bool> fails nothing {
  proved require look_alike(first, second, viewer)
  claim result

  a = outcome(() => first.register.repeats(viewer, order, picks))
  b = outcome(() => second.register.repeats(viewer, order, picks))
  proof register.repeat_alike(first.register, second.register, viewer, order, picks)
  proof_only(identical(a, b))
}

pub fn notices_keep_secret(
  first: State,
  second: State,
  viewer: Name,
  after: RightId,
) -> ProofOnly<Bool> fails nothing {
  proved require look_alike(first, second, viewer) and first.is_sound() and second.is_sound()
  claim result

  a = outcome(() => notices.list(first, :customer(viewer), after))
  b = outcome(() => notices.list(second, :customer(viewer), after))
  proof standings_match(first, second, viewer)
  proof notices.lists_match(first, second, :customer(viewer), after)
  proof_only(identical(a, b))
}

pub fn notice_keeps_secret(
  first: State,
  second: State,
  viewer: Name,
  picture: Name,
  id: RightId,
) -> ProofOnly<Bool> fails nothing {
  proved require look_alike(first, second, viewer)
  claim result

  a = outcome(() => notices.show(first, :customer(viewer), picture, id))
  b = outcome(() => notices.show(second, :customer(viewer), picture, id))
  proof standings_match(first, second, viewer)
  proof register.permissions_match(first.register, second.register, viewer, picture)
  proof_only(identical(a, b))
}

pub fn ack_keeps_secret(
  edit first: State,
  edit second: State,
  viewer: Name,
  picture: Name,
  id: RightId,
  last_notice: Notice?,
) -> ProofOnly<Bool> fails nothing {
  proved require look_alike(first, second, viewer) and first.is_sound() and second.is_sound()
  claim result

  proof standings_match(first, second, viewer)
  proof register.permissions_match(first.register, second.register, viewer, picture)
  a = outcome(() => notices.acknowledge(edit first, viewer, picture, id, last_notice))
  b = outcome(() => notices.acknowledge(edit second, viewer, picture, id, last_notice))
  proof_only(identical(a, b) and look_alike(first, second, viewer))
}

pub fn query_keeps_secret(
  first: State,
  second: State,
  viewer: Name,
  query: Query,
) -> ProofOnly<Bool> fails nothing {
  proved require look_alike(first, second, viewer)
  claim result

  a = outcome(() => queries.run(first, query))
  b = outcome(() => queries.run(second, query))
  proof_only(identical(a, b))
}

proof fn verdicts_match(first: State, second: State, viewer: Name) {
  require look_alike(first, second, viewer)
  claim every picture: Name, proposal: Proposal {
    if proposal.customer == viewer {
      rights.true_verdict(first.register.held(picture), proposal)
        == rights.true_verdict(second.register.held(picture), proposal)
    }
  } by {
    register.held_look_alike(first.register, second.register, viewer, picture)
    rights.judge_alike(first.register.held(picture), second.register.held(picture), proposal)
  }
}

proof fn standings_match(first: State, second: State, viewer: Name) {
  require look_alike(first, second, viewer)
  claim every use: Entry {
    if register.is_use_by(use.right, viewer) {
      first.register.has_entry(use) == second.register.has_entry(use)
        and if first.register.has_entry(use) {
          standings.of(first, use) == standings.of(second, use)
        }
    }
  } by {
    register.permissions_match(first.register, second.register, viewer, use.picture)
  }
}
