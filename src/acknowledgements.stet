// Which uses their customers have acknowledged, since they were last pulled.
//
// A picture has to be pulled even when the store is full, so cancelling has to be a small change,
// however many acknowledgements there are. A few are removed. For the rest, one row is saved in
// their place, a recall, which cancels each earlier acknowledgement whose use it overlaps. A full
// store only takes a change that adds about a kilobyte more than it frees, so those removals also
// make room for the recall.
//
// A change may pull only what wasn't barred before it. That can be a great many pieces, so its
// recall is saved with the grants and embargoes that say what was, of which there are at most 400.
import server/store
import ./names { Name }
import ./register { Key, Register, RightId }
import ./rights { Right }
import ./scopes { Point, Scope }

// Recalls are never removed, and each has to be read. So they're kept for large cancellations.
const usual_removals = 100

data Acknowledgement { last_recall: Int }

pub type Acknowledgements {
  rows: store.Table<Key, Acknowledgement> = store.Table(),
  recalls: store.Table<(Name, Int), Scope> = store.Table(),               // by picture and number
  earlier_rights: store.Table<(Name, Int), List<Right>> = store.Table(),  // for some recalls
  last_recall: Int = 0,
}

pub Acknowledgements is store.Tables

pub fn Acknowledgements.new() -> Acknowledgements { Acknowledgements {} }

// Whether the scope overlaps the use, apart from what any earlier rights barred already.
pub spec fn pulls(scope: Scope, earlier: List<Right>?, use: Scope) -> Bool {
  match earlier {
    none => scopes.share_a_point(scope, use)
    some(held) => any point: Point {
      scope.has(point) and use.has(point) and not rights.is_barred(held, point)
    }
  }
}

fn bars_anew(scope: Scope, earlier: [Right], use: Scope) -> Bool {
  claim result == any point: Point {
    scope.has(point) and use.has(point) and not rights.is_barred(earlier, point)
  }

  rights.leave_part_of(earlier, scope, [use])[0]
}

// Whether the use with this key and scope has an acknowledgement that hasn't been cancelled.
pub spec fn Acknowledgements.stands(self, key: Key, scope: Scope) -> Bool {
  @rows.row(key) is some(given) and every number: Int {
    if number > given.last_recall and @recalls.row((key.0, number)) is some(recalled) {
      not pulls(recalled, @earlier_rights.row((key.0, number)), scope)
    }
  }
}

// Whether each acknowledgement has its use, and the recalls are numbered in order.
pub spec fn Acknowledgements.is_sound(self, register: Register) -> Bool {
  (every key: Key {
    if @rows.row(key) is some(given) {
      given.last_recall <= @last_recall
        and register.entry_at(key) is some(use)
        and use.right.kind is :use(_, _, _)
    }
  })
    and every key: (Name, Int) {
      if @recalls.row(key) is not none or @earlier_rights.row(key) is not none {
        key.1 <= @last_recall
      }
    }
}

pub fn Acknowledgements.has(self, key: Key, scope: Scope) -> Bool {
  claim result == @stands(key, scope)

  given = @rows.get(key) else return false
  for row in @recalls.all().under(key.0).after((key.0, given.last_recall)) {
    invariant every number: Int {
      if number > given.last_recall and @recalls.row((key.0, number)) is some(recalled) {
        _rest.rows_left().has((key.0, number))
          or not pulls(recalled, @earlier_rights.row((key.0, number)), scope)
      }
    }

    prove @recalls.row((key.0, row.key().1)) == some(row.value())
      and row.key().1 > given.last_recall
    recalled = row.value()
    if not recalled.meets(scope) { continue }
    is_spared = @earlier_rights.read(row.key(), earlier => not bars_anew(recalled, earlier, scope))
    if is_spared is not some(true) { return false }
  }

  true
}

pub fn Acknowledgements.add(edit self, key: Key) {
  @rows.put(key, Acknowledgement { last_recall: @last_recall })
}

pub fn Acknowledgements.remove(edit self, key: Key) { @rows.remove(key) }

// Cancels the acknowledgement of each of the picture's uses that the scope overlaps. Given earlier
// rights, it spares a use if they barred all of that overlap.
pub fn Acknowledgements.cancel(
  edit self,
  register: Register,
  picture: Name,
  scope: Scope,
  take earlier: List<Right>? = none,
) {
  claim every key: Key {
    if register.entry_at(key) is some(use) and (old self).is_sound(register) {
      @stands(key, use.right.scope)
        == ((old self).stands(key, use.right.scope)
          and not (key.0 == picture and pulls(scope, old earlier, use.right.scope)))
    }
  }

  claim if (old self).is_sound(register) { @is_sound(register) }

  limit = max_removals(picture, earlier)
  pulled = @pulled(register, picture, scope, earlier, limit)
  for at, id in pulled {
    invariant every key: Key {
      @rows.row(key)
        == if key.0 == picture and pulled[..at].has(key.1) { none } else { old @rows.row(key) }
    }

    @rows.remove((picture, id))
  }

  if pulled.size > limit {
    @last_recall += 1
    @recalls.insert((picture, @last_recall), scope)
    if take earlier is some(held) { @earlier_rights.insert((picture, @last_recall), held) }
  }
}

// Earlier rights take more room, so more is freed for them. The sizes were found by trial, and
// test/redate.py checks them.
fn max_removals(picture: Name, earlier: List<Right>?) -> Int {
  held = earlier else return usual_removals
  bytes_saved = held.sum(right => 100 + 25 * right.scope.places.size)
  bytes_freed_by_each = 24 + picture.size
  usual_removals + bytes_saved / bytes_freed_by_each
}

spec fn Acknowledgements.is_pulled(
  self,
  register: Register,
  key: Key,
  scope: Scope,
  earlier: List<Right>?,
) -> Bool {
  register.entry_at(key) is some(use)
    and pulls(scope, earlier, use.right.scope)
    and @stands(key, use.right.scope)
}

// Returns the acknowledged uses that the scope pulls, but stops once it has more than `limit`.
fn Acknowledgements.pulled(
  self,
  register: Register,
  picture: Name,
  scope: Scope,
  earlier: List<Right>?,
  limit: Int,
) -> List<RightId> {
  claim every id in result { @is_pulled(register, (picture, id), scope, earlier) }
  claim result.size > limit or every id: RightId {
    if @is_pulled(register, (picture, id), scope, earlier) { result.has(id) }
  }

  var found = List<RightId>()
  for row in @rows.all().under(picture) {
    invariant every id in found { @is_pulled(register, (picture, id), scope, earlier) }
    invariant every id: RightId {
      if @is_pulled(register, (picture, id), scope, earlier) {
        found.has(id) or _rest.rows_left().has((picture, id))
      }
    }

    key = row.key()
    use = register.entry(key.0, key.1) else panic("an acknowledgement is removed with its use")
    if not scope.meets(use.right.scope) { continue }
    if earlier is some(held) and not bars_anew(scope, held, use.right.scope) { continue }
    if @has(key, use.right.scope) { found.push(key.1) }
    if found.size > limit { break }
  }

  found
}
