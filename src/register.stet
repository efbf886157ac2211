// Every picture's grants, embargoes, deals and uses. Other modules can't write the table, so each
// right that's added goes through the checks here.
import server/store
import ./names { Name }
import ./rejection { Rejection }
import ./rights { Obstacle, Proposal, Right }
import ./scopes { Scope }

const max_staff_rights = 500  // for each picture, counting grants, embargoes and deals
const max_uses = 1_000        // for each customer and picture
const max_orders = 1_000_000  // for each customer

// A right's number counts from 1 across all pictures, and is never used again.
pub type RightId = distinct Int

pub data Entry { picture: Name, id: RightId, right: Right }

// One use in a customer's selection.
pub data Pick { picture: Name, scope: Scope, is_exclusive: Bool }

pub fn Pick.proposal(self, customer: Name) -> Proposal {
  Proposal { customer, scope: @scope, is_exclusive: @is_exclusive }
}

// The failure when other rights stand in the way of a deal or an order.
pub data Blocked {}

type Key = (Name, RightId)

data RightIndexes { staff_rights: store.Index<Name>, uses_of_picture: store.Index<(Name, Name)> }

RightIndexes is store.Indexes<Key, Right> {
  fn add_keys(edit self, key: Key, right: Right) {
    match right.kind {
      :grant | :embargo | :deal(_) => @staff_rights.add(key.0)
      :use(customer, _, _) => @uses_of_picture.add((customer, key.0))
    }
  }
}

// An order outlives its uses, so that its name can never be committed a second time.
data Order { keys: List<Key> }

pub type Register {
  rows: store.Table<Key, Right, store.InMemory, RightIndexes> = store.Table(),
  orders: store.Table<(Name, Name), Order> = store.Table(),  // by customer and name
  last_id: Int = 0,
}

pub Register is store.Tables

pub fn Register.new() -> Register { Register {} }

// ## Reading

pub fn Register.rights_of(self, picture: Name) -> List<Right> {
  @rows.all().under(picture).values()
}

// Returns the first of a picture's rights that come after this one.
pub fn Register.entries_of(self, picture: Name, after: RightId, limit: Size) -> List<Entry> {
  @rows.all().under(picture).after((picture, after)).limit(limit).to_list().map(to_entry)
}

// Returns the order's uses, apart from any that staff have revoked.
pub fn Register.entries_in_order(self, customer: Name, order: Name) -> List<Entry> {
  found = @orders.get((customer, order)) else fail Rejection(:missing, "there's no order {order}")
  @rows.get_all(found.keys).map(to_entry)
}

// Returns where other customers' uses and deals would stand in the way of a deal.
pub fn Register.rivals(self, picture: Name, customer: Name, scope: Scope) -> List<Obstacle> {
  proposal = Proposal { customer, scope, is_exclusive: true }
  rights.restrictions(@rights_of(picture), proposal)
    .filter(obstacle => obstacle.reason is not :embargo)
}

pub fn Register.count_uses(self, picture: Name, scope: Scope) -> Size {
  @rights_of(picture)
    .count(right => right.kind is :use(_, _, _) and right.scope.overlap(scope) is not none)
}

fn to_entry(row: (Key, Right)) -> Entry { Entry { picture: row.0.0, id: row.0.1, right: row.1 } }

// ## Changing

pub fn Register.grant(edit self, picture: Name, scope: Scope) -> RightId {
  @check_staff_quota(picture)
  @add(picture, Right { kind: :grant, scope })
}

pub fn Register.embargo(edit self, picture: Name, scope: Scope) -> RightId {
  @check_staff_quota(picture)
  @add(picture, Right { kind: :embargo, scope })
}

// A deal needs no grant and ignores embargoes, since it permits nothing.
pub fn Register.deal(edit self, picture: Name, customer: Name, scope: Scope) -> RightId {
  @check_staff_quota(picture)
  if not @rivals(picture, customer, scope).is_empty() { fail Blocked {} }
  @add(picture, Right { kind: :deal(customer), scope })
}

// Records a use for every pick, or fails and records nothing.
pub fn Register.commit(edit self, customer: Name, order: Name, picks: [Pick]) {
  @check_order(customer, order, picks)
  for pick in picks {
    if not rights.obstacles(@rights_of(pick.picture), pick.proposal(customer), limit: 0)
        .is_empty() {
      fail Blocked {}
    }
  }

  // A customer's uses never block each other, so the picks needn't be checked against each other.
  var keys = List<Key>()
  for pick in picks {
    id = @add(pick.picture, Right {
      kind: :use(customer, pick.is_exclusive, order),
      scope: pick.scope,
    })

    keys.push((pick.picture, id))
  }

  @orders.insert((customer, order), Order { keys })
}

pub fn Register.revoke(edit self, picture: Name, id: RightId) {
  if not @rows.has((picture, id)) { fail Rejection(:missing, "{picture} has no right {Int(id)}") }
  @rows.remove((picture, id))
}

fn Register.check_staff_quota(self, picture: Name) {
  if @rows.count_by(it => it.staff_rights, picture) >= max_staff_rights {
    fail Rejection(:full, "a picture has at most {max_staff_rights} grants, embargoes and deals")
  }
}

fn Register.check_order(self, customer: Name, order: Name, picks: [Pick]) {
  if @orders.has((customer, order)) { fail Rejection(:exists, "order {order} is already recorded") }
  if picks.is_empty() { fail Rejection(:first, "choose some pictures with PICK") }
  if @orders.count_under(customer) >= max_orders {
    fail Rejection(:full, "a customer has at most {max_orders} orders")
  }

  for pick in picks {
    recorded = @rows.count_by(it => it.uses_of_picture, (customer, pick.picture))
    if recorded + picks.count(other => other.picture == pick.picture) > max_uses {
      fail Rejection(:full, "a customer has at most {max_uses} uses of {pick.picture}")
    }
  }
}

fn Register.add(edit self, picture: Name, take right: Right) -> RightId {
  @last_id += 1
  id = RightId(@last_id)
  @rows.insert((picture, id), right)
  id
}
