// Every picture's grants, embargoes, deals and uses. Other modules can't write the table, so each
// right that's added goes through the checks here.
part privacy/register

import server/store
import ./names { Name }
import ./rejection { Rejection }
import ./rights { Kind, Obstacle, Proposal, Reason, Right, Viewer }
import ./scopes { Point, Scope }
import ./spans { Span }
import ./subtraction

const max_grants_and_deals = 200  // for each picture
const max_embargoes = 200         // for each picture
const max_uses = 1_000            // for each customer and picture
const max_orders = 1_000_000      // for each customer

// A right's number counts from 1 across all pictures, and is never used again.
pub type RightId = distinct Int

pub data Entry { picture: Name, id: RightId, right: Right }

// One use in a customer's selection.
pub data Pick { picture: Name, scope: Scope, is_exclusive: Bool }

pub fn Pick.proposal(self, customer: Name) -> Proposal {
  // Claims about picks go through this, so it has one of its own.
  claim result.customer == customer and result.scope == @scope
  claim result.is_exclusive == @is_exclusive

  Proposal { customer, scope: @scope, is_exclusive: @is_exclusive }
}

fn Pick.to_use(self, customer: Name, order: Name) -> Right {
  Right { kind: :use(customer, @is_exclusive, order), scope: @scope }
}

// The failure when other rights stand in the way of a deal or an order.
pub data Blocked {}

// The failure when the picture has a grant for just that scope.
pub data AlreadyGranted { id: RightId }

pub type Key = (Name, RightId)

data RightIndexes {
  grants: store.Index<Name>,
  deals: store.Index<Name>,
  embargoes: store.Index<Name>,
  uses_of_picture: store.Index<(Name, Name)>,
}

RightIndexes is store.Indexes<Key, Right> {
  fn add_keys(edit self, key: Key, right: Right) {
    match right.kind {
      :grant => @grants.add(key.0)
      :deal(_) => @deals.add(key.0)
      :embargo => @embargoes.add(key.0)
      :use(customer, _, _) => @uses_of_picture.add((customer, key.0))
    }
  }
}

// An order outlives its uses, so that its name can never be committed a second time.
data Order { keys: List<Key> }

pub type Register {
  rows: store.Table<Key, Right, store.InMemory, RightIndexes> = store.Table(),
  orders: store.Table<(Name, Name), Order> = store.Table(),  // by customer and name
  last_id: Int = 0,
}

pub Register is store.Tables

pub fn Register.new() -> Register { Register {} }

// ## Exclusivity

// Whether the first right is exclusive to one customer, and the second lets another in there.
spec fn intrudes(exclusive: Right, other: Right, point: Point) -> Bool {
  exclusive.kind is :deal(holder) | :use(holder, true, _)
    and other.kind is :deal(rival) | :use(rival, _, _)
    and holder != rival
    and exclusive.scope.has(point)
    and other.scope.has(point)
}

pub spec fn Register.honors_exclusives(self) -> Bool {
  every picture: Name, a: RightId, b: RightId, point: Point {
    if @rows.row((picture, a)) is some(first) and @rows.row((picture, b)) is some(second) {
      not intrudes(first, second, point)
    }
  }
}

// Whether adding this right would leave every exclusive as it is.
pub spec fn Register.admits(self, picture: Name, right: Right) -> Bool {
  every id: RightId, point: Point {
    if @rows.row((picture, id)) is some(held) {
      not intrudes(held, right, point) and not intrudes(right, held, point)
    }
  }
}

// ## Orders

// Whether each order lists only its own customer's uses, and numbers that won't be given out again.
pub spec fn Register.has_sound_orders(self) -> Bool {
  every customer: Name, order: Name {
    if @orders.row((customer, order)) is some(recorded) {
      every key in recorded.keys {
        Int(key.1) <= @last_id and if @rows.row(key) is some(right) { is_use_by(right, customer) }
      }
    }
  }
}

pub spec fn is_use_by(right: Right, customer: Name) -> Bool {
  right.kind is :use(user, _, _) and user == customer
}

// ## Numbers

// Whether each right's number has been given out, and to no other picture's right.
pub spec fn Register.has_unique_numbers(self) -> Bool {
  every key: Key, other: Name {
    if @rows.row(key) is not none {
      Int(key.1) <= @last_id and (other == key.0 or @rows.row((other, key.1)) is none)
    }
  }
}

// ## What any change may do

// Whether the picture has a new embargo that overlaps the scope, has lost a grant that does, or has
// an embargo that has moved onto a part of it that wasn't barred.
pub spec fn Register.has_pulled(self, before: Register, picture: Name, scope: Scope) -> Bool {
  any id: RightId {
    match (before.rows.row((picture, id)), @rows.row((picture, id))) {
      (none, some(added)) => added.kind is :embargo and scopes.share_a_point(added.scope, scope)
      (some(lost), none) => lost.kind is :grant and scopes.share_a_point(lost.scope, scope)
      (some(_), some(kept)) =>
        kept.kind is :embargo and before.would_bar_more(picture, kept.scope, scope)
      (none, none) => false
    }
  }
}

// Whether the embargo's scope has a part of the use's that isn't barred yet.
pub spec fn Register.would_bar_more(self, picture: Name, embargo: Scope, use: Scope) -> Bool {
  any point: Point {
    embargo.has(point) and use.has(point) and not rights.is_barred(@held(picture), point)
  }
}

// Whether every order is still there, so that its name stays taken.
pub spec fn Register.keeps_orders(self, before: Register) -> Bool {
  every key: (Name, Name) {
    if before.orders.row(key) is some(order) { @orders.row(key) == some(order) }
  }
}

// Whether each right is as it was, apart from an embargo's days, or else has a number that was
// never given out before.
pub spec fn Register.never_rewrites(self, before: Register) -> Bool {
  @last_id >= before.last_id and every key: Key {
    if @rows.row(key) is some(right) {
      before.rows.row(key) == some(right)
        or (before.rows.row(key) is some(was) and is_redated(right, was, right.scope.days))
        or before.last_id < Int(key.1) <= @last_id
    }
  }
}

// Whether both are embargoes with the same places and media, and the first has these days.
spec fn is_redated(right: Right, was: Right, days: Span) -> Bool {
  was.kind is :embargo
    and right.kind is :embargo
    and right.scope.places == was.scope.places
    and right.scope.media == was.scope.media
    and right.scope.days == days
}

// Whether each new use was cleared, and belongs to an order that's new as well.
pub spec fn Register.adds_only_cleared_uses(self, before: Register) -> Bool {
  every key: Key {
    if before.rows.row(key) is none
        and @rows.row(key) is some(right)
        and right.kind is :use(customer, is_exclusive, order) {
      rights.is_all_usable(before.held(key.0), Proposal {
        customer,
        scope: right.scope,
        is_exclusive,
      })
        and before.orders.row((customer, order)) is none
        and @orders.row((customer, order)) is not none
    }
  }
}

// Whether each new grant is the only one that its picture has for just that scope.
pub spec fn Register.repeats_no_grant(self, before: Register) -> Bool {
  every key: Key, other: RightId {
    if before.rows.row(key) is none and @rows.row(key) is some(right) and right.kind is :grant {
      other == key.1 or not @is_grant_for(key.0, other, right.scope)
    }
  }
}

// ## Reading

// Whether this right is a grant for just these places, media and days.
pub spec fn Register.is_grant_for(self, picture: Name, id: RightId, scope: Scope) -> Bool {
  @rows.row((picture, id)) is some(right)
    and right.kind is :grant
    and scopes.are_same(right.scope, scope)
}

pub spec fn Register.has_grant_for(self, picture: Name, scope: Scope) -> Bool {
  any id: RightId { @is_grant_for(picture, id, scope) }
}

// Data from earlier releases may have the same grant several times.
pub spec fn Register.is_first_grant_for(self, picture: Name, id: RightId, scope: Scope) -> Bool {
  @is_grant_for(picture, id, scope) and every other: RightId {
    if @is_grant_for(picture, other, scope) { id <= other }
  }
}

// This goes by the index, so it takes no longer for a picture that has many uses.
fn Register.first_grant_for(self, picture: Name, scope: Scope) -> RightId? {
  claim match result {
    some(id) => @is_first_grant_for(picture, id, scope)
    none => not @has_grant_for(picture, scope)
  }

  for row in @rows.all_with_key(it => it.grants, picture) {
    invariant every id: RightId {
      if @is_grant_for(picture, id, scope) { _rest.rows_left().has((picture, id)) }
    }

    right = row.value()
    if right.scope.is_same_as(scope) { return row.key().1 }
  }

  none
}

// The picture's rights, in the order of their numbers.
pub spec fn Register.held(self, picture: Name) -> [Right] {
  claim every id: RightId {
    if @rows.row((picture, id)) is some(right) { result.has(right) }
  }

  claim every right in result {
    any id: RightId { @rows.row((picture, id)) == some(right) }
  }

  @rows.entries().filter(row => row.0.0 == picture).map(row => row.1)
}

// A picture can have any number of uses, so this copies only the rights that bear on the proposal.
pub fn Register.rights_for(self, picture: Name, proposal: Proposal) -> List<Right> {
  // Clearance sees all of the picture's rights that matter, and no other picture's.
  claim result == rights.bearing_on(@held(picture), proposal)
  claim rights.true_verdict(result, proposal) == rights.true_verdict(@held(picture), proposal)

  var found = List<Right>()
  spec var kept = List<(Key, Right)>()
  for row in @rows.all().under(picture) {
    invariant found == kept.map(pair => pair.1) and are_in_order(kept)
    invariant every pair in kept {
      pair.0.0 == picture
        and rights.bears_on(pair.1, proposal)
        and @rows.row(pair.0) == some(pair.1)
    }

    invariant every id: RightId {
      if _rest.rows_left().has((picture, id)) {
        every pair in kept { pair.0.1 < id }
      }
    }

    invariant every id: RightId {
      if @rows.row((picture, id)) is some(right) and rights.bears_on(right, proposal) {
        _rest.rows_left().has((picture, id)) or kept.has(((picture, id), right))
      }
    }

    right = row.value()
    if rights.matters_to(right, proposal) {
      spec kept += [(row.key(), right)]
      found.push(right)
    }
  }

  proof rows_where(self, picture, right => rights.bears_on(right, proposal), kept)
  found
}

// The picture's grants, and then its embargoes.
pub spec fn Register.permissions(self, picture: Name) -> [Right] {
  @held(picture).filter(right => right.kind == :grant)
    + @held(picture).filter(right => right.kind == :embargo)
}

// This goes by the indexes, so it takes no longer for a picture that has many uses.
pub fn Register.permissions_of(self, picture: Name) -> List<Right> {
  claim result == @permissions(picture)

  grants = @rows.all_with_key(it => it.grants, picture).to_list()
  embargoes = @rows.all_with_key(it => it.embargoes, picture).to_list()
  proof rows_where(self, picture, right => right.kind == :grant, grants)
  proof rows_where(self, picture, right => right.kind == :embargo, embargoes)
  var found = List<Right>()
  for (_, grant) in take grants { found.push(grant) }

  for (_, embargo) in take embargoes { found.push(embargo) }

  found
}

// Returns just the grants and embargoes that overlap the scope.
pub fn Register.permissions_in(self, picture: Name, scope: Scope) -> List<Right> {
  claim every point: Point {
    if scope.has(point) {
      rights.is_barred(result, point) == rights.is_barred(@held(picture), point)
    }
  }

  var found = @permissions_of(picture)
  found.retain(right => right.scope.meets(scope))
  found
}

spec fn are_in_order(rows: [(Key, Right)]) -> Bool {
  every j in 0..rows.size {
    every i in 0..j { rows[i].0.1 < rows[j].0.1 }
  }
}

// Rights that are found in the order of their numbers are in the order that `held` has them.
proof fn rows_where(
  register: Register,
  picture: Name,
  is_wanted: fn(Right) -> Bool,
  found: [(Key, Right)],
) {
  require every row in found {
    row.0.0 == picture and is_wanted(row.1) and register.rows.row(row.0) == some(row.1)
  }

  require every id: RightId {
    if register.rows.row((picture, id)) is some(right) and is_wanted(right) {
      found.has(((picture, id), right))
    }
  }

  require are_in_order(found)
  claim found.map(row => row.1) == register.held(picture).filter(is_wanted)

  spec own = register.rows.entries().filter(row => row.0.0 == picture)
  spec listed = own.filter(row => is_wanted(row.1))
  prove every j in 0..own.size {
    every i in 0..j { own[i].0.1 < own[j].0.1 }
  }

  prove every j in 0..listed.size {
    every i in 0..j { listed[i].0.1 < listed[j].0.1 }
  }

  prove every row in found { listed.has(row) }
  same_members_sorted(found, listed, (a, b) => a.0.1 < b.0.1)
}

// A page of notices may ask this of every use. `rights.obstacles` is too slow for that, since it
// takes each territory by itself. And RIGHTS has to work when memory is short, so this holds just
// one right at a time.
pub fn Register.bars_part_of(self, picture: Name, scope: Scope) -> Bool {
  claim result == rights.is_partly_barred(@held(picture), scope)

  @embargoes_part_of(picture, scope) or not @grants_all_of(picture, scope)
}

spec fn Register.is_embargo_in(self, picture: Name, id: RightId, scope: Scope) -> Bool {
  @rows.row((picture, id)) is some(right)
    and right.kind is :embargo
    and scopes.share_a_point(right.scope, scope)
}

spec fn Register.is_grant_of(self, picture: Name, id: RightId, point: Point) -> Bool {
  @rows.row((picture, id)) is some(right) and right.kind is :grant and right.scope.has(point)
}

fn Register.embargoes_part_of(self, picture: Name, scope: Scope) -> Bool {
  claim result == any id: RightId { @is_embargo_in(picture, id, scope) }

  for row in @rows.all_with_key(it => it.embargoes, picture) {
    if row.read(embargo => embargo.scope.meets(scope)) { return true }
  }

  false
}

fn Register.grants_all_of(self, picture: Name, scope: Scope) -> Bool {
  claim result == every point: Point {
    if scope.has(point) {
      any id: RightId { @is_grant_of(picture, id, point) }
    }
  }

  var ungranted: List<Scope> = [scope]
  for row in @rows.all_with_key(it => it.grants, picture) {
    invariant ungranted.size > 0 and every point: Point {
      scopes.covers(ungranted, point)
        == (scope.has(point) and every id: RightId {
          if @is_grant_of(picture, id, point) { _rest.rows_left().has((picture, id)) }
        })
    }

    ungranted = subtraction.cut_out(ungranted, row.value().scope)
    if ungranted.is_empty() { return true }

    if subtraction.are_tangled(ungranted) {
      return subtraction.cover_all_of(rights.granted(@permissions_of(picture)), scope)
    }
  }

  prove scopes.covers(ungranted, ungranted[0].first_point())
  false
}

// Returns the first of a picture's rights that come after this one.
pub fn Register.entries_of(self, picture: Name, after: RightId, limit: Size) -> List<Entry> {
  @rows.all().under(picture).after((picture, after)).limit(limit).to_list().map(to_entry)
}

pub fn Register.entry(self, picture: Name, id: RightId) -> Entry? {
  claim result == @entry_at((picture, id))

  Entry { picture, id, right: try @rows.get((picture, id)) }
}

pub fn Register.embargo_scope(self, picture: Name, id: RightId) -> Scope {
  claim succeeds == @has_embargo(picture, id)
  claim if succeeds {
    @rows.row((picture, id)) == some(Right { kind: :embargo, scope: result })
  }

  some(Right { kind: :embargo, scope }) =
    @rows.get((picture, id)) else fail Rejection(:missing, "{picture} has no embargo {Int(id)}")
  scope
}

// For a number that has been acknowledged.
pub fn Register.use_scope(self, picture: Name, id: RightId) -> Scope {
  claim @entry_at((picture, id)) is some(use)
    and use.right.kind is :use(_, _, _)
    and use.right.scope == result

  some(Right { kind: :use(_, _, _), scope }) =
    @rows.get((picture, id)) else panic("an acknowledgement is removed with its use")
  scope
}

pub spec fn Register.has_entry(self, entry: Entry) -> Bool {
  @rows.row((entry.picture, entry.id)) == some(entry.right)
}

pub type UseWalk = store.Iter<Key, Right, store.InMemory, store.ByIndex<(Name, Name)>>

// Walks the uses that the viewer may see.
pub inline fn Register.uses(self, viewer: Viewer) -> UseWalk {
  from self

  match viewer {
    :customer(name) => @rows.all_by(it => it.uses_of_picture).under(name)
    :staff => @rows.all_by(it => it.uses_of_picture)
  }
}

// Returns the order's uses, apart from any that staff have revoked.
pub fn Register.entries_in_order(self, customer: Name, order: Name) -> List<Entry> {
  claim succeeds == (@orders.row((customer, order)) is not none)
  claim if succeeds and @orders.row((customer, order)) is some(found) {
    result == found.keys.filter_map(key => @entry_at(key))
  }

  // A customer is never shown another's use.
  claim if succeeds and @has_sound_orders() {
    every entry in result { is_use_by(entry.right, customer) }
  }

  found = @orders.get((customer, order)) else fail Rejection(:missing, "there's no order {order}")
  @rows.get_all(found.keys).map(to_entry)
}

pub spec fn Register.has_order(self, customer: Name, order: Name) -> Bool {
  @orders.row((customer, order)) is not none
}

// Whether the order has a use of just this picture on just these terms, and it isn't revoked.
pub spec fn Register.order_holds(self, customer: Name, order: Name, pick: Pick) -> Bool {
  @orders.row((customer, order)) is some(recorded) and any key in recorded.keys {
    key.0 == pick.picture
      and @rows.row(key) is some(use)
      and use.kind is :use(_, is_exclusive, _)
      and is_exclusive == pick.is_exclusive
      and scopes.are_same(use.scope, pick.scope)
  }
}

// Returns those of the picks that the order holds.
pub fn Register.repeats(self, customer: Name, order: Name, picks: [Pick]) -> List<Pick> {
  claim succeeds == @has_order(customer, order)
  claim if succeeds {
    result == picks.filter(pick => @order_holds(customer, order, pick))
  }

  uses = @entries_in_order(customer, order)
  picks.filter(pick => uses.any(use => pick.is_recorded_as(use)))
}

fn Pick.is_recorded_as(self, use: Entry) -> Bool {
  use.picture == @picture
    and use.right.kind is :use(_, is_exclusive, _)
    and is_exclusive == @is_exclusive
    and use.right.scope.is_same_as(@scope)
}

pub spec fn Register.entry_at(self, key: Key) -> Entry? {
  Entry { picture: key.0, id: key.1, right: try @rows.row(key) }
}

// Returns where other customers' uses and deals would stand in the way of a deal.
pub fn Register.rivals(self, picture: Name, customer: Name, scope: Scope) -> List<Obstacle> {
  claim result.is_empty() == @admits(picture, Right { kind: :deal(customer), scope })
  claim every point: Point, reason: Reason {
    rights.reports(result, point, reason)
      == (scope.has(point)
        and reason is :exclusive | :in_use
        and rights.is_blocked(
          @held(picture),
          Proposal { customer, scope, is_exclusive: true },
          point,
          reason,
        ))
  }

  proposal = Proposal { customer, scope, is_exclusive: true }
  var found = rights.restrictions(@rights_for(picture, proposal), proposal)
  found.retain(obstacle => obstacle.reason is not :embargo)
  prove every point: Point, reason: Reason {
    rights.reports(found, point, reason)
      == (scope.has(point)
        and reason is :exclusive | :in_use
        and rights.is_blocked(@held(picture), proposal, point, reason))
  }

  proof admits_deal(self, picture, proposal)
  prove if found.size > 0 {
    rights.reports(found, found[0].scope.first_point(), found[0].reason)
  }

  found
}

proof fn admits_deal(register: Register, picture: Name, proposal: Proposal) {
  require proposal.is_exclusive
  claim register.admits(picture, Right { kind: :deal(proposal.customer), scope: proposal.scope })
    == every point: Point {
      if proposal.scope.has(point) {
        not rights.is_blocked(register.held(picture), proposal, point, :exclusive)
          and not rights.is_blocked(register.held(picture), proposal, point, :in_use)
      }
    }
}

// An embargo has to work when memory is short, so this holds just one right at a time.
pub fn Register.count_uses(self, picture: Name, scope: Scope) -> Size {
  var count: Size = 0
  for row in @rows.all().under(picture) {
    right = row.value()
    if right.kind is :use(_, _, _) and right.scope.overlap(scope) is not none { count += 1 }
  }

  count
}

fn to_entry(row: (Key, Right)) -> Entry { Entry { picture: row.0.0, id: row.0.1, right: row.1 } }

// ## Changing

// Whether all that has changed is that the picture has this right, under the next number.
pub spec fn Register.has_added_one(
  self,
  before: Register,
  picture: Name,
  id: RightId,
  right: Right,
) -> Bool {
  Int(id) == before.last_id + 1
    and @last_id == Int(id)
    and before.rows.row((picture, id)) is none
    and @rows.row((picture, id)) == some(right)
    and (every key: Key {
      key == (picture, id) or @rows.row(key) == before.rows.row(key)
    })
    and identical(@orders, before.orders)
}

pub spec fn Register.has_right(self, picture: Name, id: RightId) -> Bool {
  @rows.row((picture, id)) is not none
}

// Whether all that has changed is that the picture has no such right.
pub spec fn Register.has_removed(self, before: Register, picture: Name, id: RightId) -> Bool {
  @rows.row((picture, id)) is none
    and @rows.differs_only_at(before.rows, (picture, id))
    and identical(@orders, before.orders)
    and @last_id == before.last_id
}

pub spec fn Register.has_embargo(self, picture: Name, id: RightId) -> Bool {
  @rows.row((picture, id)) is some(right) and right.kind is :embargo
}

// Whether all that has changed is that this embargo has these days.
pub spec fn Register.has_redated(
  self,
  before: Register,
  picture: Name,
  id: RightId,
  days: Span,
) -> Bool {
  before.rows.row((picture, id)) is some(was)
    and @rows.row((picture, id)) is some(right)
    and is_redated(right, was, days)
    and (every key: Key {
      key == (picture, id) or @rows.row(key) == before.rows.row(key)
    })
    and identical(@orders, before.orders)
    and @last_id == before.last_id
}

// The quotas are those in NOTES.md, and are written out so that a slip in a constant is caught.
pub spec fn Register.has_room_for_grant_or_deal(self, picture: Name) -> Bool {
  @rows.rows_with(it => it.grants, picture).size() + @rows.rows_with(it => it.deals, picture).size()
    < 200
}

// This counts the rights themselves and not an index, so nothing else can take up the room.
pub spec fn Register.has_room_for_embargo(self, picture: Name) -> Bool {
  @held(picture).count(right => right.kind is :embargo) < 200
}

spec fn Register.uses_of(self, customer: Name, picture: Name) -> Int {
  @rows.rows_with(it => it.uses_of_picture, (customer, picture)).size()
}

spec fn Register.has_room_for_order(self, customer: Name, picks: [Pick]) -> Bool {
  @orders.count_in(:under(customer)) < 1_000_000 and every pick in picks {
    @uses_of(customer, pick.picture) + picks.count(other => other.picture == pick.picture) <= 1_000
  }
}

pub fn Register.grant(edit self, picture: Name, scope: Scope) -> RightId {
  claim if (old self).has_grant_for(picture, scope) {
    fails AlreadyGranted(repeat) and @is_first_grant_for(picture, repeat.id, scope)
  } else {
    if (old self).has_room_for_grant_or_deal(picture) { succeeds } else { fails Rejection(_) }
  }

  claim if succeeds {
    @has_added_one(old self, picture, result, Right { kind: :grant, scope })
  }

  claim if fails { identical(self, old self) }
  claim if old @honors_exclusives() { @honors_exclusives() }

  if @first_grant_for(picture, scope) is some(id) { fail AlreadyGranted { id } }
  @check_grant_and_deal_quota(picture)
  @add(picture, Right { kind: :grant, scope })
}

pub fn Register.embargo(edit self, picture: Name, scope: Scope) -> RightId {
  claim succeeds == (old self).has_room_for_embargo(picture)
  claim if succeeds {
    @has_added_one(old self, picture, result, Right { kind: :embargo, scope })
  }

  claim if fails { identical(self, old self) }
  claim if old @honors_exclusives() { @honors_exclusives() }

  if @count_embargoes(picture) >= max_embargoes {
    fail Rejection(:full, "a picture has at most {max_embargoes} embargoes")
  }

  @add(picture, Right { kind: :embargo, scope })
}

pub fn Register.redate(edit self, picture: Name, id: RightId, days: Span) {
  claim succeeds == (old self).has_embargo(picture, id)
  claim if succeeds { @has_redated(old self, picture, id, days) }
  claim if fails or (old self).embargo_scope(picture, id).days == days { identical(self, old self) }
  claim if old @honors_exclusives() { @honors_exclusives() }

  scope = @embargo_scope(picture, id)
  if scope.days == days { return }
  @rows.put((picture, id), Right { kind: :embargo, scope: scope.on_days(days) })
}

// A deal needs no grant and ignores embargoes, since it permits nothing.
pub fn Register.deal(edit self, picture: Name, customer: Name, scope: Scope) -> RightId {
  spec deal = Right { kind: :deal(customer), scope }
  claim succeeds
    == ((old self).has_room_for_grant_or_deal(picture) and (old self).admits(picture, deal))
  claim if fails Blocked(_) { not (old self).admits(picture, deal) }
  claim if succeeds { @has_added_one(old self, picture, result, deal) }
  claim if fails { identical(self, old self) }
  claim if old @honors_exclusives() { @honors_exclusives() }

  @check_grant_and_deal_quota(picture)
  if not @rivals(picture, customer, scope).is_empty() { fail Blocked {} }
  @add(picture, Right { kind: :deal(customer), scope })
}

// Records a use for every pick, or fails and records nothing.
pub fn Register.commit(edit self, customer: Name, order: Name, picks: [Pick]) {
  // **Clearance.** Only a cleared selection is recorded, and a cleared one is never called blocked.
  claim if succeeds { (old self).clears(customer, picks) }
  claim if fails Blocked(_) { not (old self).clears(customer, picks) }

  // **All or none.** The order has a new use for each pick, and no other right has changed.
  claim if fails { identical(self, old self) }
  claim if succeeds { @has_recorded(old self, customer, order, picks) }

  // **No repeats.** No other order is touched, so none is forgotten.
  claim if old @orders.row((customer, order)) is not none { fails }
  claim @orders.differs_only_at(old @orders, (customer, order))

  // Nothing else gets an order refused.
  claim if (old self).may_order(customer, order, picks) {
    succeeds or fails Blocked(_)
  } else {
    fails Rejection(_)
  }

  claim if fails Rejection(reason) { (old self).refusal(customer, order, picks) == some(reason) }
  claim if old @honors_exclusives() { @honors_exclusives() }

  if @refusal(customer, order, picks) is some(reason) { fail reason }
  if not picks.all(pick => @is_cleared(customer, pick)) { fail Blocked {} }

  // A customer's uses never block each other, so the picks needn't be checked against each other.
  var keys = List<Key>()
  for at, pick in picks {
    invariant @has_added(old self, keys, customer, order, picks[..at])

    // The uses that were added so far have kept no other pick out.
    invariant every other in picks { @admits(other.picture, other.to_use(customer, order)) }

    keys.push((pick.picture, @add(pick.picture, pick.to_use(customer, order))))
  }

  @orders.insert((customer, order), Order { keys })
}

// Whether the order is new, has some picks and is within the customer's quotas.
pub spec fn Register.may_order(self, customer: Name, order: Name, picks: [Pick]) -> Bool {
  @orders.row((customer, order)) is none and picks.size > 0 and @has_room_for_order(customer, picks)
}

pub spec fn Register.clears(self, customer: Name, picks: [Pick]) -> Bool {
  every pick in picks {
    rights.is_all_usable(@held(pick.picture), pick.proposal(customer))
  }
}

pub spec fn Register.has_recorded(
  self,
  before: Register,
  customer: Name,
  order: Name,
  picks: [Pick],
) -> Bool {
  @orders.row((customer, order)) is some(recorded)
    and @has_added(before, recorded.keys, customer, order, picks)
}

spec fn Register.has_added(
  self,
  before: Register,
  keys: [Key],
  customer: Name,
  order: Name,
  picks: [Pick],
) -> Bool {
  keys.size == picks.size
    and @last_id == before.last_id + picks.size
    and (every i in 0..picks.size {
      keys[i].0 == picks[i].picture
        and Int(keys[i].1) == before.last_id + i + 1
        and (every earlier in 0..i { keys[earlier] != keys[i] })
        and before.rows.row(keys[i]) is none
        and @rows.row(keys[i]) is some(added)
        and added.kind == :use(customer, picks[i].is_exclusive, order)
        and added.scope == picks[i].scope
    })
    and every key: Key { keys.has(key) or @rows.row(key) == before.rows.row(key) }
}

fn Register.is_cleared(self, customer: Name, pick: Pick) -> Bool {
  claim result == rights.is_all_usable(@held(pick.picture), pick.proposal(customer))
  claim every order: Name {
    if result { @admits(pick.picture, pick.to_use(customer, order)) }
  }

  proposal = pick.proposal(customer)
  rights.clear(@rights_for(pick.picture, proposal), proposal)
}

// Returns the right that it has removed.
pub fn Register.revoke(edit self, picture: Name, id: RightId) -> Right {
  claim if succeeds { old @rows.row((picture, id)) == some(result) }
  claim succeeds == (old self).has_right(picture, id)
  claim @has_removed(old self, picture, id)
  claim if fails { identical(self, old self) }
  claim if old @honors_exclusives() { @honors_exclusives() }

  right = @rows.get((picture, id)) else fail Rejection(:missing, "{picture} has no right {Int(id)}")
  @rows.remove((picture, id))
  right
}

fn Register.check_grant_and_deal_quota(self, picture: Name) {
  count = @rows.count_by(it => it.grants, picture) + @rows.count_by(it => it.deals, picture)
  if count >= max_grants_and_deals {
    fail Rejection(:full, "a picture has at most {max_grants_and_deals} grants and deals")
  }
}

fn Register.count_embargoes(self, picture: Name) -> Int {
  claim result == @held(picture).count(right => right.kind is :embargo)

  found = @rows.all_with_key(it => it.embargoes, picture).keys()
  spec own = @rows.entries().filter(row => row.0.0 == picture)
  spec listed = own.filter(row => row.1.kind is :embargo)
  spec keys = listed.map(row => row.0)
  prove every key in found {
    key.0 == picture and @rows.row(key) is some(right) and right.kind is :embargo
  }

  prove every j in 0..found.size {
    every i in 0..j { found[i].1 < found[j].1 }
  }

  prove every j in 0..own.size {
    every i in 0..j { own[i].0.1 < own[j].0.1 }
  }

  prove every key in found { keys.has(key) }
  proof same_members_sorted(found, keys, (a, b) => a.1 < b.1)
  found.size
}

// Why the order is refused, whatever rights there are.
pub fn Register.refusal(self, customer: Name, order: Name, picks: [Pick]) -> Rejection? {
  if @orders.has((customer, order)) {
    return Rejection(:exists, "order {order} is already recorded")
  }

  if picks.is_empty() { return Rejection(:first, "choose some pictures with PICK") }
  if @orders.count_under(customer) >= max_orders {
    return Rejection(:full, "a customer has at most {max_orders} orders")
  }

  recorded = picks.map(pick => @count_own_uses(customer, pick.picture))
  picture = try over_quota(picks, recorded)
  Rejection(:full, "a customer has at most {max_uses} uses of {picture}")
}

fn Register.count_own_uses(self, customer: Name, picture: Name) -> Int {
  claim result == min(@uses_of(customer, picture), 1 << 50)

  @rows.count_by(it => it.uses_of_picture, (customer, picture))
}

// Given how many uses each pick's picture has already, returns the first that would have too many.
fn over_quota(picks: [Pick], recorded: [Int]) -> Name? {
  for at, pick in picks {
    if recorded[at] + picks.count(other => other.picture == pick.picture) > max_uses {
      return pick.picture
    }
  }

  none
}

fn Register.add(edit self, picture: Name, take right: Right) -> RightId {
  proved require @admits(picture, right)
  claim @has_added_one(old self, picture, result, right)
  claim if old @honors_exclusives() { @honors_exclusives() }

  @last_id += 1
  id = RightId(@last_id)
  @rows.insert((picture, id), right)
  id
}
