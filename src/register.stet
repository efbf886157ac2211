// Every picture's grants, embargoes, deals and uses. Other modules can't write the table, so each
// right that's added goes through the checks in this module's parts.
part register/reading, register/staff, register/orders, privacy/register

import server/store
import ./names { Name }
import ./rejection { Rejection }
import ./rights { Kind, Obstacle, Proposal, Reason, Right, Viewer }
import ./scopes { Point, Scope }
import ./spans { Span }
import ./subtraction

// A right's number counts from 1 across all pictures, and is never used again.
pub type RightId = distinct Int

pub data Entry { picture: Name, id: RightId, right: Right }

// The failure when other rights stand in the way of a deal or an order.
pub data Blocked {}

pub type Key = (Name, RightId)

data RightIndexes {
  grants: store.Index<Name>,
  deals: store.Index<Name>,
  embargoes: store.Index<Name>,
  uses_by_customer: store.Index<(Name, Name)>,  // and then by picture
}

RightIndexes is store.Indexes<Key, Right> {
  fn add_keys(edit self, key: Key, right: Right) {
    match right.kind {
      :grant => @grants.add(key.0)
      :deal(_) => @deals.add(key.0)
      :embargo => @embargoes.add(key.0)
      :use(customer, _, _) => @uses_by_customer.add((customer, key.0))
    }
  }
}

// An order outlives its uses, so that its name can never be committed a second time.
data Order { keys: List<Key> }

pub type Register {
  rows: store.Table<Key, Right, store.InMemory, RightIndexes> = store.Table(),
  orders: store.Table<(Name, Name), Order> = store.Table(),  // by customer and name
  last_id: Int = 0,
}

pub Register is store.Tables

pub fn Register.new() -> Register { Register {} }

// ## Exclusivity

// Whether the first right is exclusive to one customer, and the second lets another in there.
spec fn intrudes(exclusive: Right, other: Right, point: Point) -> Bool {
  exclusive.kind is :deal(holder) | :use(holder, true, _)
    and other.kind is :deal(rival) | :use(rival, _, _)
    and holder != rival
    and exclusive.scope.has(point)
    and other.scope.has(point)
}

pub spec fn Register.honors_exclusives(self) -> Bool {
  every picture: Name, a: RightId, b: RightId, point: Point {
    if @rows.row((picture, a)) is some(first) and @rows.row((picture, b)) is some(second) {
      not intrudes(first, second, point)
    }
  }
}

// Whether adding this right would leave every exclusive as it is.
pub spec fn Register.admits(self, picture: Name, right: Right) -> Bool {
  every id: RightId, point: Point {
    if @rows.row((picture, id)) is some(held) {
      not intrudes(held, right, point) and not intrudes(right, held, point)
    }
  }
}

// ## Numbers

// Whether each right's number has been given out, and to no other picture's right.
pub spec fn Register.has_unique_numbers(self) -> Bool {
  every key: Key, other: Name {
    if @rows.row(key) is not none {
      Int(key.1) <= @last_id and (other == key.0 or @rows.row((other, key.1)) is none)
    }
  }
}

// ## What any change may do

// Whether the picture has a new embargo that overlaps the scope, has lost a grant that does, or has
// an embargo that has moved onto a part of it that wasn't barred.
pub spec fn Register.has_pulled(self, before: Register, picture: Name, scope: Scope) -> Bool {
  any id: RightId {
    match (before.rows.row((picture, id)), @rows.row((picture, id))) {
      (none, some(added)) => added.kind is :embargo and scopes.share_a_point(added.scope, scope)
      (some(lost), none) => lost.kind is :grant and scopes.share_a_point(lost.scope, scope)
      (some(_), some(kept)) =>
        kept.kind is :embargo and before.would_bar_more(picture, kept.scope, scope)
      (none, none) => false
    }
  }
}

// Whether the embargo's scope has a part of the use's that isn't barred yet.
pub spec fn Register.would_bar_more(self, picture: Name, embargo: Scope, use: Scope) -> Bool {
  any point: Point {
    embargo.has(point) and use.has(point) and not rights.is_barred(@held(picture), point)
  }
}

// Whether each right is as it was, apart from an embargo's days, or else has a number that was
// never given out before.
pub spec fn Register.never_rewrites(self, before: Register) -> Bool {
  @last_id >= before.last_id and every key: Key {
    if @rows.row(key) is some(right) {
      before.rows.row(key) == some(right)
        or (before.rows.row(key) is some(was) and is_redated(right, was, right.scope.days))
        or before.last_id < Int(key.1) <= @last_id
    }
  }
}

// Whether both are embargoes with the same places and media, and the first has these days.
spec fn is_redated(right: Right, was: Right, days: Span) -> Bool {
  was.kind is :embargo
    and right.kind is :embargo
    and right.scope.places == was.scope.places
    and right.scope.media == was.scope.media
    and right.scope.days == days
}

// Whether each new grant is the only one that its picture has for just that scope.
pub spec fn Register.repeats_no_grant(self, before: Register) -> Bool {
  every key: Key, other: RightId {
    if before.rows.row(key) is none and @rows.row(key) is some(right) and right.kind is :grant {
      other == key.1 or not @is_grant_for(key.0, other, right.scope)
    }
  }
}

// ## Adding a right

// Whether all that has changed is that the picture has this right, under the next number.
pub spec fn Register.has_added_one(
  self,
  before: Register,
  picture: Name,
  id: RightId,
  right: Right,
) -> Bool {
  Int(id) == before.last_id + 1
    and @last_id == Int(id)
    and before.rows.row((picture, id)) is none
    and @rows.row((picture, id)) == some(right)
    and (every key: Key {
      key == (picture, id) or @rows.row(key) == before.rows.row(key)
    })
    and identical(@orders, before.orders)
}

fn Register.add(edit self, picture: Name, take right: Right) -> RightId {
  proved require @admits(picture, right)
  claim @has_added_one(old self, picture, result, right)
  claim if old @honors_exclusives() { @honors_exclusives() }

  @last_id += 1
  id = RightId(@last_id)
  @rows.insert((picture, id), right)
  id
}
