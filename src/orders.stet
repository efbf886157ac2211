// The commands that record a customer's selection, and look it up again.
part privacy/orders

import ./explain { Explanation }
import ./listings
import ./names { Name }
import ./register { Blocked, Pick }
import ./rejection { Rejection }
import ./reply { Reply }
import ./state { State }
import ./rights { Reason }
import ./scopes { Point }

// `repeats` has the picks that an earlier commit recorded under the same name.
pub data Outcome { reply: Reply, repeats: List<Pick> = [] }

// The repeats are found in the same transaction, since that commit may not have been saved yet.
pub fn submit(edit state: State, customer: Name, order: Name, picks: [Pick]) -> Outcome {
  spec was = old state.register
  claim if was.has_order(customer, order) {
    succeeds
      and result.reply.status.starts_with("ERR exists")
      and result.repeats == picks.filter(pick => was.order_holds(customer, order, pick))
      and identical(state, old state)
  } else {
    fails
      or (result.repeats.is_empty()
        and any commit(_, _, _, _) returned response { identical(result.reply, response) })
  }

  claim state.register.adds_only_cleared_uses(was)

  response = commit(edit state, customer, order, picks) catch reason {
    if reason.code is not :exists { fail reason }
    repeats = state.register.repeats(customer, order, picks)
    return Outcome { reply: reply.rejected(reason), repeats }
  }

  Outcome { reply: response }
}

pub fn commit(edit state: State, customer: Name, order: Name, picks: [Pick]) -> Reply {
  spec was = old state.register
  spec is_ok = succeeds and result.status.starts_with("OK")

  // **Clearance, and all or none.** The reply is OK just when all of the selection was recorded.
  claim is_ok == (was.may_order(customer, order, picks) and was.clears(customer, picks))
  claim if is_ok { state.register.has_recorded(was, customer, order, picks) }
  claim if not is_ok { identical(state, old state) }
  claim identical(state, State { ..old state, register: state.register })
  claim state.acknowledges_nothing(old state)

  // OK comes with the order's receipt. A taken name, an empty selection or a quota is a failure.
  claim if is_ok { identical(result, receipt(state, customer, order)) }
  claim succeeds == was.may_order(customer, order, picks)
  claim if fails Rejection(reason) { was.refusal(customer, order, picks) == some(reason) }

  // Any other reply explains the rights that refused it.
  claim if was.may_order(customer, order, picks) and not was.clears(customer, picks) {
    succeeds and identical(result, explain_refusal(state, customer, picks).refusal(state.atlas))
  }

  state.register.commit(customer, order, picks) catch Blocked(_) {
    // This is in the same transaction, so it explains the very rights that refused the order.
    return explain_refusal(state, customer, picks).refusal(state.atlas)
  }

  receipt(state, customer, order)
}

// A new order's uses are all cleared, so they aren't judged again while other writes wait.
fn receipt(state: State, customer: Name, order: Name) -> Reply {
  entries = state.register.entries_in_order(customer, order)
  reply.ok("{entries.size}", entries.map(entry => listings.entry_row(state.atlas, entry)))
}

fn explain_refusal(state: State, customer: Name, picks: [Pick]) -> Explanation {
  // **Explanations.** All that it says is true, and it leaves nothing out unless it's cut short.
  claim every picture: Name, point: Point, reason: Reason? {
    is_true = blocks(state, customer, picks, picture, point, reason)
    if result.says(picture, point, reason) { is_true } else { result.is_cut_short or not is_true }
  }

  claim if result.is_cut_short {
    result.findings.size == 1_000 or any pick in picks {
      terms = pick.proposal(customer)
      rights.obstacles(state.register.rights_for(pick.picture, terms), terms, 20_000).size > 20_000
    }
  }

  // This is for the proof of privacy.
  claim explained(state, customer, picks) == some(result)

  var explanation = Explanation()
  for at, pick in picks {
    invariant every picture: Name, point: Point, reason: Reason? {
      is_true = blocks(state, customer, picks[..at], picture, point, reason)
      if explanation.says(picture, point, reason) {
        is_true
      } else {
        explanation.is_cut_short or not is_true
      }
    }

    invariant explained(state, customer, picks[..at]) == some(explanation)

    explain_pick(edit explanation, state, customer, pick)
  }

  explanation
}

fn explain_pick(edit explanation: Explanation, state: State, customer: Name, pick: Pick) {
  if explanation.is_full() { return }
  proposal = pick.proposal(customer)
  held = state.register.rights_for(pick.picture, proposal)
  obstacles = rights.obstacles(held, proposal, explain.max_pieces)
  explanation.add_obstacles(pick.picture, obstacles)
}

// Whether some pick of the picture asks for this point, and it's blocked for this reason.
spec fn blocks(
  state: State,
  customer: Name,
  picks: [Pick],
  picture: Name,
  point: Point,
  reason: Reason?,
) -> Bool {
  reason is not none and any pick in picks {
    pick.picture == picture
      and rights.is_true_finding(
        state.register.held(picture),
        pick.proposal(customer),
        point,
        reason,
      )
  }
}

pub fn show(state: State, customer: Name, order: Name) -> Reply {
  entries = state.register.entries_in_order(customer, order)
  reply.ok("{entries.size}", entries.map(entry => listings.standing_row(state, entry)))
}
