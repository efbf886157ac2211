// A customer's orders, each of which records a whole selection as uses.
part of register

const max_uses = 1_000        // for each customer and picture
const max_orders = 1_000_000  // for each customer

// One use in a customer's selection.
pub data Pick { picture: Name, scope: Scope, is_exclusive: Bool }

pub fn Pick.proposal(self, customer: Name) -> Proposal {
  // Claims about picks go through this, so it has one of its own.
  claim result.customer == customer and result.scope == @scope
  claim result.is_exclusive == @is_exclusive

  Proposal { customer, scope: @scope, is_exclusive: @is_exclusive }
}

fn Pick.to_use(self, customer: Name, order: Name) -> Right {
  Right { kind: :use(customer, @is_exclusive, order), scope: @scope }
}

// ## Committing

// Records a use for every pick, or fails and records nothing.
pub fn Register.commit(edit self, customer: Name, order: Name, picks: [Pick]) {
  // **Clearance.** Only a cleared selection is recorded, and a cleared one is never called blocked.
  claim if succeeds { (old self).clears(customer, picks) }
  claim if fails Blocked(_) { not (old self).clears(customer, picks) }

  // **All or none.** The order has a new use for each pick, and no other right has changed.
  claim if fails { identical(self, old self) }
  claim if succeeds { @has_recorded(old self, customer, order, picks) }

  // **No repeats.** No other order is touched, so none is forgotten.
  claim if old @orders.row((customer, order)) is not none { fails }
  claim @orders.differs_only_at(old @orders, (customer, order))

  // Nothing else gets an order refused.
  claim if (old self).may_order(customer, order, picks) {
    succeeds or fails Blocked(_)
  } else {
    fails Rejection(_)
  }

  claim if fails Rejection(reason) { (old self).refusal(customer, order, picks) == some(reason) }
  claim if old @honors_exclusives() { @honors_exclusives() }

  if @refusal(customer, order, picks) is some(reason) { fail reason }
  if not picks.all(pick => @is_cleared(customer, pick)) { fail Blocked {} }

  // A customer's uses never block each other, so the picks needn't be checked against each other.
  var keys = List<Key>()
  for at, pick in picks {
    invariant @has_added(old self, keys, customer, order, picks[..at])

    // The uses that were added so far have kept no other pick out.
    invariant every other in picks { @admits(other.picture, other.to_use(customer, order)) }

    keys.push((pick.picture, @add(pick.picture, pick.to_use(customer, order))))
  }

  @orders.insert((customer, order), Order { keys })
}

// Whether the order is new, has some picks and is within the customer's quotas.
pub spec fn Register.may_order(self, customer: Name, order: Name, picks: [Pick]) -> Bool {
  @orders.row((customer, order)) is none and picks.size > 0 and @has_room_for_order(customer, picks)
}

pub spec fn Register.clears(self, customer: Name, picks: [Pick]) -> Bool {
  every pick in picks {
    rights.is_all_usable(@held(pick.picture), pick.proposal(customer))
  }
}

pub spec fn Register.has_recorded(
  self,
  before: Register,
  customer: Name,
  order: Name,
  picks: [Pick],
) -> Bool {
  @orders.row((customer, order)) is some(recorded)
    and @has_added(before, recorded.keys, customer, order, picks)
}

spec fn Register.has_added(
  self,
  before: Register,
  keys: [Key],
  customer: Name,
  order: Name,
  picks: [Pick],
) -> Bool {
  keys.size == picks.size
    and @last_id == before.last_id + picks.size
    and (every i in 0..picks.size {
      keys[i].0 == picks[i].picture
        and Int(keys[i].1) == before.last_id + i + 1
        and (every earlier in 0..i { keys[earlier] != keys[i] })
        and before.rows.row(keys[i]) is none
        and @rows.row(keys[i]) is some(added)
        and added.kind == :use(customer, picks[i].is_exclusive, order)
        and added.scope == picks[i].scope
    })
    and every key: Key { keys.has(key) or @rows.row(key) == before.rows.row(key) }
}

fn Register.is_cleared(self, customer: Name, pick: Pick) -> Bool {
  claim result == rights.is_all_usable(@held(pick.picture), pick.proposal(customer))
  claim every order: Name {
    if result { @admits(pick.picture, pick.to_use(customer, order)) }
  }

  proposal = pick.proposal(customer)
  rights.clear(@rights_for(pick.picture, proposal), proposal)
}

// ## Quotas and other refusals

// The quotas are written out, so that a slip in a constant is caught.
spec fn Register.has_room_for_order(self, customer: Name, picks: [Pick]) -> Bool {
  @orders.count_in(:under(customer)) < 1_000_000 and every pick in picks {
    @uses_of(customer, pick.picture) + picks.count(other => other.picture == pick.picture) <= 1_000
  }
}

spec fn Register.uses_of(self, customer: Name, picture: Name) -> Int {
  @rows.rows_with(it => it.uses_by_customer, (customer, picture)).size()
}

// Why the order is refused, whatever rights there are.
pub fn Register.refusal(self, customer: Name, order: Name, picks: [Pick]) -> Rejection? {
  if @orders.has((customer, order)) {
    return Rejection(:exists, "order {order} is already recorded")
  }

  if picks.is_empty() { return Rejection(:first, "choose some pictures with PICK") }
  if @orders.count_under(customer) >= max_orders {
    return Rejection(:full, "a customer has at most {max_orders} orders")
  }

  recorded = picks.map(pick => @quota_used(customer, pick.picture))
  picture = try over_quota(picks, recorded)
  Rejection(:full, "a customer has at most {max_uses} uses of {picture}")
}

fn Register.quota_used(self, customer: Name, picture: Name) -> Int {
  claim result == min(@uses_of(customer, picture), 1 << 50)

  @rows.count_by(it => it.uses_by_customer, (customer, picture))
}

// Given how many uses each pick's picture has already, returns the first that would have too many.
fn over_quota(picks: [Pick], recorded: [Int]) -> Name? {
  for at, pick in picks {
    if recorded[at] + picks.count(other => other.picture == pick.picture) > max_uses {
      return pick.picture
    }
  }

  none
}

// ## Looking one up

// Returns the order's uses, apart from any that staff have revoked.
pub fn Register.entries_in_order(self, customer: Name, order: Name) -> List<Entry> {
  claim succeeds == (@orders.row((customer, order)) is not none)
  claim if succeeds and @orders.row((customer, order)) is some(found) {
    result == found.keys.filter_map(key => @entry_at(key))
  }

  // A customer is never shown another's use.
  claim if succeeds and @has_sound_orders() {
    every entry in result { is_use_by(entry.right, customer) }
  }

  found = @orders.get((customer, order)) else fail Rejection(:missing, "there's no order {order}")
  @rows.get_all(found.keys).map(to_entry)
}

pub spec fn Register.has_order(self, customer: Name, order: Name) -> Bool {
  @orders.row((customer, order)) is not none
}

// Whether the order has a use of just this picture on just these terms, and it isn't revoked.
pub spec fn Register.order_holds(self, customer: Name, order: Name, pick: Pick) -> Bool {
  @orders.row((customer, order)) is some(recorded) and any key in recorded.keys {
    key.0 == pick.picture
      and @rows.row(key) is some(use)
      and use.kind is :use(_, is_exclusive, _)
      and is_exclusive == pick.is_exclusive
      and scopes.are_same(use.scope, pick.scope)
  }
}

// Returns those of the picks that the order holds.
pub fn Register.repeats(self, customer: Name, order: Name, picks: [Pick]) -> List<Pick> {
  claim succeeds == @has_order(customer, order)
  claim if succeeds {
    result == picks.filter(pick => @order_holds(customer, order, pick))
  }

  uses = @entries_in_order(customer, order)
  picks.filter(pick => uses.any(use => pick.is_recorded_as(use)))
}

fn Pick.is_recorded_as(self, use: Entry) -> Bool {
  use.picture == @picture
    and use.right.kind is :use(_, is_exclusive, _)
    and is_exclusive == @is_exclusive
    and use.right.scope.is_same_as(@scope)
}

// ## What state.stet requires of every change

// Whether each order lists only its own customer's uses, and numbers that won't be given out again.
pub spec fn Register.has_sound_orders(self) -> Bool {
  every customer: Name, order: Name {
    if @orders.row((customer, order)) is some(recorded) {
      every key in recorded.keys {
        Int(key.1) <= @last_id and if @rows.row(key) is some(right) { is_use_by(right, customer) }
      }
    }
  }
}

pub spec fn is_use_by(right: Right, customer: Name) -> Bool {
  right.kind is :use(user, _, _) and user == customer
}

// Whether every order is still there, so that its name stays taken.
pub spec fn Register.keeps_orders(self, before: Register) -> Bool {
  every key: (Name, Name) {
    if before.orders.row(key) is some(order) { @orders.row(key) == some(order) }
  }
}

// Whether each new use was cleared, and belongs to an order that's new as well.
pub spec fn Register.adds_only_cleared_uses(self, before: Register) -> Bool {
  every key: Key {
    if before.rows.row(key) is none
        and @rows.row(key) is some(right)
        and right.kind is :use(customer, is_exclusive, order) {
      rights.is_all_usable(before.held(key.0), Proposal {
        customer,
        scope: right.scope,
        is_exclusive,
      })
        and before.orders.row((customer, order)) is none
        and @orders.row((customer, order)) is not none
    }
  }
}
