// The changes that staff make to a picture's rights.
part of register

const max_grants_and_deals = 200  // for each picture
const max_embargoes = 200         // for each picture

pub fn Register.grant(edit self, picture: Name, scope: Scope) -> RightId {
  claim if (old self).has_grant_for(picture, scope) {
    fails AlreadyGranted(repeat) and @is_first_grant_for(picture, repeat.id, scope)
  } else {
    if (old self).has_room_for_grant_or_deal(picture) { succeeds } else { fails Rejection(_) }
  }

  claim if succeeds {
    @has_added_one(old self, picture, result, Right { kind: :grant, scope })
  }

  claim if fails { identical(self, old self) }
  claim if old @honors_exclusives() { @honors_exclusives() }

  if @first_grant_for(picture, scope) is some(id) { fail AlreadyGranted { id } }
  @check_grant_and_deal_quota(picture)
  @add(picture, Right { kind: :grant, scope })
}

pub fn Register.embargo(edit self, picture: Name, scope: Scope) -> RightId {
  claim succeeds == (old self).has_room_for_embargo(picture)
  claim if succeeds {
    @has_added_one(old self, picture, result, Right { kind: :embargo, scope })
  }

  claim if fails { identical(self, old self) }
  claim if old @honors_exclusives() { @honors_exclusives() }

  if @count_embargoes(picture) >= max_embargoes {
    fail Rejection(:full, "a picture has at most {max_embargoes} embargoes")
  }

  @add(picture, Right { kind: :embargo, scope })
}

pub fn Register.redate(edit self, picture: Name, id: RightId, days: Span) {
  claim succeeds == (old self).has_embargo(picture, id)
  claim if succeeds { @has_redated(old self, picture, id, days) }
  claim if fails or (old self).embargo_scope(picture, id).days == days { identical(self, old self) }
  claim if old @honors_exclusives() { @honors_exclusives() }

  scope = @embargo_scope(picture, id)
  if scope.days == days { return }
  @rows.put((picture, id), Right { kind: :embargo, scope: scope.on_days(days) })
}

// A deal needs no grant and ignores embargoes, since it permits nothing.
pub fn Register.deal(edit self, picture: Name, customer: Name, scope: Scope) -> RightId {
  spec deal = Right { kind: :deal(customer), scope }
  claim succeeds
    == ((old self).has_room_for_grant_or_deal(picture) and (old self).admits(picture, deal))
  claim if fails Blocked(_) { not (old self).admits(picture, deal) }
  claim if succeeds { @has_added_one(old self, picture, result, deal) }
  claim if fails { identical(self, old self) }
  claim if old @honors_exclusives() { @honors_exclusives() }

  @check_grant_and_deal_quota(picture)
  if not @rivals(picture, customer, scope).is_empty() { fail Blocked {} }
  @add(picture, Right { kind: :deal(customer), scope })
}

// Returns the right that it has removed.
pub fn Register.revoke(edit self, picture: Name, id: RightId) -> Right {
  claim if succeeds { old @rows.row((picture, id)) == some(result) }
  claim succeeds == (old self).has_right(picture, id)
  claim @has_removed(old self, picture, id)
  claim if fails { identical(self, old self) }
  claim if old @honors_exclusives() { @honors_exclusives() }

  right = @rows.get((picture, id)) else fail Rejection(:missing, "{picture} has no right {Int(id)}")
  @rows.remove((picture, id))
  right
}

pub fn Register.embargo_scope(self, picture: Name, id: RightId) -> Scope {
  claim succeeds == @has_embargo(picture, id)
  claim if succeeds {
    @rows.row((picture, id)) == some(Right { kind: :embargo, scope: result })
  }

  some(Right { kind: :embargo, scope }) =
    @rows.get((picture, id)) else fail Rejection(:missing, "{picture} has no embargo {Int(id)}")
  scope
}

// ## What those claims say

pub spec fn Register.has_right(self, picture: Name, id: RightId) -> Bool {
  @rows.row((picture, id)) is not none
}

// Whether all that has changed is that the picture has no such right.
pub spec fn Register.has_removed(self, before: Register, picture: Name, id: RightId) -> Bool {
  @rows.row((picture, id)) is none
    and @rows.differs_only_at(before.rows, (picture, id))
    and identical(@orders, before.orders)
    and @last_id == before.last_id
}

pub spec fn Register.has_embargo(self, picture: Name, id: RightId) -> Bool {
  @rows.row((picture, id)) is some(right) and right.kind is :embargo
}

// Whether all that has changed is that this embargo has these days.
pub spec fn Register.has_redated(
  self,
  before: Register,
  picture: Name,
  id: RightId,
  days: Span,
) -> Bool {
  before.rows.row((picture, id)) is some(was)
    and @rows.row((picture, id)) is some(right)
    and is_redated(right, was, days)
    and (every key: Key {
      key == (picture, id) or @rows.row(key) == before.rows.row(key)
    })
    and identical(@orders, before.orders)
    and @last_id == before.last_id
}

// ## Quotas

// The quotas are those in NOTES.md, and are written out so that a slip in a constant is caught.
pub spec fn Register.has_room_for_grant_or_deal(self, picture: Name) -> Bool {
  @rows.rows_with(it => it.grants, picture).size() + @rows.rows_with(it => it.deals, picture).size()
    < 200
}

// This counts the rights themselves and not an index, so nothing else can take up the room.
pub spec fn Register.has_room_for_embargo(self, picture: Name) -> Bool {
  @held(picture).count(right => right.kind is :embargo) < 200
}

fn Register.check_grant_and_deal_quota(self, picture: Name) {
  count = @rows.count_by(it => it.grants, picture) + @rows.count_by(it => it.deals, picture)
  if count >= max_grants_and_deals {
    fail Rejection(:full, "a picture has at most {max_grants_and_deals} grants and deals")
  }
}

fn Register.count_embargoes(self, picture: Name) -> Int {
  claim result == @held(picture).count(right => right.kind is :embargo)

  found = @rows.all_with_key(it => it.embargoes, picture).keys()
  spec own = @rows.entries().filter(row => row.0.0 == picture)
  spec listed = own.filter(row => row.1.kind is :embargo)
  spec keys = listed.map(row => row.0)
  prove every key in found {
    key.0 == picture and @rows.row(key) is some(right) and right.kind is :embargo
  }

  prove every j in 0..found.size {
    every i in 0..j { found[i].1 < found[j].1 }
  }

  prove every j in 0..own.size {
    every i in 0..j { own[i].0.1 < own[j].0.1 }
  }

  prove every key in found { keys.has(key) }
  proof same_members_sorted(found, keys, (a, b) => a.1 < b.1)
  found.size
}

// ## Repeated grants

// The failure when the picture has a grant for just that scope.
pub data AlreadyGranted { id: RightId }

// Whether this right is a grant for just these places, media and days.
pub spec fn Register.is_grant_for(self, picture: Name, id: RightId, scope: Scope) -> Bool {
  @rows.row((picture, id)) is some(right)
    and right.kind is :grant
    and scopes.are_same(right.scope, scope)
}

pub spec fn Register.has_grant_for(self, picture: Name, scope: Scope) -> Bool {
  any id: RightId { @is_grant_for(picture, id, scope) }
}

// Data from earlier releases may have the same grant several times.
pub spec fn Register.is_first_grant_for(self, picture: Name, id: RightId, scope: Scope) -> Bool {
  @is_grant_for(picture, id, scope) and every other: RightId {
    if @is_grant_for(picture, other, scope) { id <= other }
  }
}

// This goes by the index, so it takes no longer for a picture that has many uses.
fn Register.first_grant_for(self, picture: Name, scope: Scope) -> RightId? {
  claim match result {
    some(id) => @is_first_grant_for(picture, id, scope)
    none => not @has_grant_for(picture, scope)
  }

  for row in @rows.all_with_key(it => it.grants, picture) {
    invariant every id: RightId {
      if @is_grant_for(picture, id, scope) { _rest.rows_left().has((picture, id)) }
    }

    right = row.value()
    if right.scope.is_same_as(scope) { return row.key().1 }
  }

  none
}

// ## What blocks a deal

// Returns where other customers' uses and deals would stand in the way of a deal.
pub fn Register.rivals(self, picture: Name, customer: Name, scope: Scope) -> List<Obstacle> {
  claim result.is_empty() == @admits(picture, Right { kind: :deal(customer), scope })
  claim every point: Point, reason: Reason {
    rights.reports(result, point, reason)
      == (scope.has(point)
        and reason is :exclusive | :in_use
        and rights.is_blocked(
          @held(picture),
          Proposal { customer, scope, is_exclusive: true },
          point,
          reason,
        ))
  }

  proposal = Proposal { customer, scope, is_exclusive: true }
  var found = rights.restrictions(@rights_for(picture, proposal), proposal)
  found.retain(obstacle => obstacle.reason is not :embargo)
  prove every point: Point, reason: Reason {
    rights.reports(found, point, reason)
      == (scope.has(point)
        and reason is :exclusive | :in_use
        and rights.is_blocked(@held(picture), proposal, point, reason))
  }

  proof admits_deal(self, picture, proposal)
  prove if found.size > 0 {
    rights.reports(found, found[0].scope.first_point(), found[0].reason)
  }

  found
}

proof fn admits_deal(register: Register, picture: Name, proposal: Proposal) {
  require proposal.is_exclusive
  claim register.admits(picture, Right { kind: :deal(proposal.customer), scope: proposal.scope })
    == every point: Point {
      if proposal.scope.has(point) {
        not rights.is_blocked(register.held(picture), proposal, point, :exclusive)
          and not rights.is_blocked(register.held(picture), proposal, point, :in_use)
      }
    }
}
