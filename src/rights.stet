// What's known about one picture's rights, and what that means for a use that a customer wants.
part privacy/rights

import ./names { Name }
import ./scopes { covers, Point, Scope }
import ./subtraction { Piece }

pub type Kind =
  | grant                 // The agency may license the picture here.
  | embargo               // Nobody may use it here.
  | deal(customer: Name)  // Nobody else may use it here. The customer still needs a grant.
  | use(customer: Name, is_exclusive: Bool, order: Name)

pub data Right { kind: Kind, scope: Scope }

// A use that a customer would like.
pub data Proposal { customer: Name, scope: Scope, is_exclusive: Bool }

// A reason doesn't say which customer is in the way, so it's safe to show to any of them.
pub table Reason | word: Str {
  no_grant       | "no-grant"
  embargo        | "embargo"
  exclusive      | "exclusive"  // Another customer has an exclusive use or deal.
  in_use         | "in-use"     // Another customer has a use, so this one can't be exclusive.
}

pub data Obstacle { reason: Reason, scope: Scope }

pub type Verdict = cleared | partial | blocked

pub type Viewer = staff | customer(Name)

// Whether this is a use, and the viewer may see it.
pub spec fn Viewer.may_see(self, right: Right) -> Bool {
  right.kind is :use(user, _, _) and if self is :customer(name) { name == user }
}

// ## What the rules mean, one place, medium and day at a time

pub spec fn is_blocked(rights: [Right], proposal: Proposal, point: Point, reason: Reason) -> Bool {
  if reason is :no_grant {
    not any right in rights { right.kind is :grant and right.scope.has(point) }
  } else {
    any right in rights {
      restricts(right.kind, proposal, reason) and right.scope.has(point)
    }
  }
}

pub spec fn restricts(kind: Kind, proposal: Proposal, reason: Reason) -> Bool {
  match reason {
    :no_grant => false
    :embargo => kind is :embargo
    :exclusive => kind is :deal(other) | :use(other, true, _) and other != proposal.customer
    :in_use =>
      proposal.is_exclusive and kind is :use(other, false, _) and other != proposal.customer
  }
}

pub spec fn is_usable(rights: [Right], proposal: Proposal, point: Point) -> Bool {
  not is_blocked(rights, proposal, point, :no_grant)
    and not is_blocked(rights, proposal, point, :embargo)
    and not is_blocked(rights, proposal, point, :exclusive)
    and not is_blocked(rights, proposal, point, :in_use)
}

pub spec fn is_all_usable(rights: [Right], proposal: Proposal) -> Bool {
  every point: Point {
    if proposal.scope.has(point) { is_usable(rights, proposal, point) }
  }
}

// What `verdict` has to return.
pub spec fn true_verdict(rights: [Right], proposal: Proposal) -> Verdict {
  if is_all_usable(rights, proposal) { return :cleared }
  if any point: Point {
    proposal.scope.has(point) and is_usable(rights, proposal, point)
  } {
    return :partial
  }

  :blocked
}

// Whether the point was asked for, and is blocked for this reason or, given none, is usable.
pub spec fn is_true_finding(
  rights: [Right],
  proposal: Proposal,
  point: Point,
  reason: Reason?,
) -> Bool {
  proposal.scope.has(point) and match reason {
    some(why) => is_blocked(rights, proposal, point, why)
    none => is_usable(rights, proposal, point)
  }
}

// Whether a use that's recorded here is pulled.
pub spec fn is_barred(rights: [Right], point: Point) -> Bool {
  (any right in rights { right.kind is :embargo and right.scope.has(point) })
    or not any right in rights { right.kind is :grant and right.scope.has(point) }
}

pub spec fn is_partly_barred(rights: [Right], scope: Scope) -> Bool {
  any point: Point { scope.has(point) and is_barred(rights, point) }
}

pub spec fn is_partly_unbarred(rights: [Right], scope: Scope, use: Scope) -> Bool {
  any point: Point {
    scope.has(point) and use.has(point) and not is_barred(rights, point)
  }
}

pub spec fn reports(obstacles: [Obstacle], point: Point, reason: Reason) -> Bool {
  any obstacle in obstacles { obstacle.reason == reason and obstacle.scope.has(point) }
}

// ## Working it out a scope at a time

// Why this kind of right would stand in the proposal's way, wherever the two overlap.
fn objection(kind: Kind, proposal: Proposal) -> Reason? {
  claim every reason: Reason {
    (result == some(reason)) == restricts(kind, proposal, reason)
  }

  match kind {
    :grant => none
    :embargo => :embargo
    :deal(customer) | :use(customer, _, _) if customer == proposal.customer => none
    :deal(_) | :use(_, true, _) => :exclusive
    :use(_, false, _) => if proposal.is_exclusive { :in_use } else { none }
  }
}

// Whether the right is a grant or stands in the proposal's way, and overlaps it.
pub spec fn bears_on(right: Right, proposal: Proposal) -> Bool {
  (right.kind is :grant or any reason: Reason { restricts(right.kind, proposal, reason) })
    and scopes.share_a_point(right.scope, proposal.scope)
}

pub spec fn bearing_on(rights: [Right], proposal: Proposal) -> [Right] {
  opaque

  claim every point: Point, reason: Reason {
    if proposal.scope.has(point) {
      is_blocked(result, proposal, point, reason) == is_blocked(rights, proposal, point, reason)
    }
  }

  claim is_all_usable(result, proposal) == is_all_usable(rights, proposal)
  claim true_verdict(result, proposal) == true_verdict(rights, proposal)

  rights.filter(right => bears_on(right, proposal))
}

pub fn matters_to(right: Right, proposal: Proposal) -> Bool {
  claim result == bears_on(right, proposal)

  (right.kind is :grant or objection(right.kind, proposal) is not none)
    and right.scope.meets(proposal.scope)
}

pub fn granted(rights: [Right]) -> List<read Scope> {
  claim every point: Point {
    covers(result, point) == any right in rights { right.kind is :grant and right.scope.has(point) }
  }

  scopes_where(rights, kind => kind is :grant)
}

pub fn embargoed(rights: [Right]) -> List<read Scope> {
  claim every point: Point {
    covers(result, point)
      == any right in rights { right.kind is :embargo and right.scope.has(point) }
  }

  scopes_where(rights, kind => kind is :embargo)
}

fn restricted(rights: [Right], proposal: Proposal) -> List<read Scope> {
  from rights
  claim every point: Point {
    covers(result, point) == any reason: Reason {
      reason is not :no_grant and is_blocked(rights, proposal, point, reason)
    }
  }

  scopes_where(rights, kind => objection(kind, proposal) is not none)
}

inline fn scopes_where(rights: [Right], is_wanted: fn(Kind) -> Bool) -> List<read Scope> {
  from rights

  rights.filter_map(right => if is_wanted(right.kind) { some(right.scope) } else { none })
}

// Returns the parts of the proposal that embargoes and other customers stand in the way of. It
// frees each right as it goes.
pub fn restrictions(take rights: List<Right>, proposal: Proposal) -> List<Obstacle> {
  claim every point: Point, reason: Reason {
    reports(result, point, reason)
      == (proposal.scope.has(point)
        and reason is not :no_grant
        and is_blocked(old rights, proposal, point, reason))
  }

  // This is for the proof of privacy.
  claim result == (old rights).filter_map(right => restricted_part(right, proposal))

  var found = List<Obstacle>()
  for right in take rights {
    if restricted_part(right, proposal) is some(obstacle) { found.push(obstacle) }
  }

  found
}

fn restricted_part(right: Right, proposal: Proposal) -> Obstacle? {
  reason = try objection(right.kind, proposal)
  Obstacle { reason, scope: try proposal.scope.overlap(right.scope) }
}

// Returns the parts of the proposal that are blocked, and why. It may leave some out if it has more
// than `limit`.
pub fn obstacles(take rights: List<Right>, proposal: Proposal, limit: Size) -> List<Obstacle> {
  // **Explanations.** All that's reported is blocked for that reason, and nothing is left out.
  claim every point: Point, reason: Reason {
    if reports(result, point, reason) {
      proposal.scope.has(point) and is_blocked(old rights, proposal, point, reason)
    }
  }

  claim every point: Point, reason: Reason {
    if result.size <= limit
        and proposal.scope.has(point)
        and is_blocked(old rights, proposal, point, reason) {
      reports(result, point, reason)
    }
  }

  claim result.is_empty() == is_all_usable(old rights, proposal)

  wanted = proposal.scope
  gaps = subtraction.remainder(wanted, allowed: [wanted], blocked: granted(rights), limit: limit)
  var found = gaps.map(gap => Obstacle { reason: :no_grant, scope: gap.scope() })
  found.append(restrictions(rights, proposal))
  prove if found.size > 0 {
    reports(found, found[0].scope.first_point(), found[0].reason)
  }

  found
}

// Returns the parts of the proposal that could go ahead. It may leave some out if it has more than
// `limit`.
pub fn openings(rights: [Right], proposal: Proposal, limit: Size) -> List<Piece> {
  claim every point: Point {
    if subtraction.any_piece_has(result, point) {
      proposal.scope.has(point) and is_usable(rights, proposal, point)
    }
  }

  claim every point: Point {
    if result.size <= limit and proposal.scope.has(point) and is_usable(rights, proposal, point) {
      subtraction.any_piece_has(result, point)
    }
  }

  subtraction.remainder(proposal.scope, granted(rights), restricted(rights, proposal), limit)
}

pub fn clear(rights: [Right], proposal: Proposal) -> Bool {
  claim result == is_all_usable(rights, proposal)

  not restricted(rights, proposal).any(scope => scope.meets(proposal.scope))
    and subtraction.cover_all_of(granted(rights), proposal.scope)
}

pub fn verdict(rights: [Right], proposal: Proposal) -> Verdict {
  // **Clearance.** Cleared means every place, medium and day, and blocked means none of them.
  claim (result is :cleared) == is_all_usable(rights, proposal)
  claim (result is :blocked) == every point: Point {
    if proposal.scope.has(point) { not is_usable(rights, proposal, point) }
  }

  claim result == true_verdict(rights, proposal)

  prove proposal.scope.has(proposal.scope.first_point())
  if clear(rights, proposal) { return :cleared }
  is_open =
    subtraction.anything_remains(proposal.scope, granted(rights), restricted(rights, proposal))
  if is_open { :partial } else { :blocked }
}

pub spec fn covers_barred(rights: [Right], scope: Scope, shown: [Scope]) -> Bool {
  every point: Point {
    if scope.has(point) and is_barred(rights, point) { covers(shown, point) }
  }
}

// Whether all that's barred of the scope is in one of the `shown` ones.
pub fn bar_only(rights: [Right], scope: Scope, shown: [Scope]) -> Bool {
  claim result == covers_barred(rights, scope, shown)

  not subtraction.anything_remains(scope, allowed: embargoed(rights), blocked: scopes.lend(shown))
    and subtraction.cover_all_of(granted(rights) + scopes.lend(shown), scope)
}

// Says for each use whether it has a part in the scope that's granted and isn't embargoed.
pub fn which_are_partly_unbarred(rights: [Right], scope: Scope, uses: [Scope]) -> List<Bool> {
  claim result.size == uses.size
  claim every at, use in uses { result[at] == is_partly_unbarred(rights, scope, use) }

  subtraction.which_overlap_remainder(uses, scope, granted(rights), embargoed(rights))
}
