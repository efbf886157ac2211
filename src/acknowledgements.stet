// Which uses their customers have acknowledged, since they were last pulled.
//
// A picture has to be pulled even when the store is full, so cancelling has to be a small change,
// however many acknowledgements there are. A few are removed. For more, one row is saved in their
// place, a recall, which cancels each earlier acknowledgement whose use it overlaps.
import server/store
import ./names { Name }
import ./register { Key, Register }
import ./scopes { Scope }

// Recalls are never removed, and each has to be read. So they're kept for large cancellations.
const max_removals = 100

data Acknowledgement { last_recall: Int }

pub type Acknowledgements {
  rows: store.Table<Key, Acknowledgement> = store.Table(),
  recalls: store.Table<(Name, Int), Scope> = store.Table(),  // by picture and number
  last_recall: Int = 0,
}

pub Acknowledgements is store.Tables

pub fn Acknowledgements.new() -> Acknowledgements { Acknowledgements {} }

// Whether the use with this key and scope has an acknowledgement that hasn't been cancelled.
pub spec fn Acknowledgements.stands(self, key: Key, scope: Scope) -> Bool {
  @rows.row(key) is some(given) and every number: Int {
    if number > given.last_recall and @recalls.row((key.0, number)) is some(recalled) {
      not scopes.share_a_point(recalled, scope)
    }
  }
}

// Whether each acknowledgement has its use, and the recalls are numbered in order.
pub spec fn Acknowledgements.is_sound(self, register: Register) -> Bool {
  (every key: Key {
    if @rows.row(key) is some(given) {
      given.last_recall <= @last_recall
        and register.entry_at(key) is some(use)
        and use.right.kind is :use(_, _, _)
    }
  })
    and every key: (Name, Int) {
      if @recalls.row(key) is not none { key.1 <= @last_recall }
    }
}

pub fn Acknowledgements.has(self, key: Key, scope: Scope) -> Bool {
  claim result == @stands(key, scope)

  given = @rows.get(key) else return false
  for row in @recalls.all().under(key.0).after((key.0, given.last_recall)) {
    invariant every number: Int {
      if number > given.last_recall and @recalls.row((key.0, number)) is some(recalled) {
        _rest.rows_left().has((key.0, number)) or not scopes.share_a_point(recalled, scope)
      }
    }

    prove @recalls.row((key.0, row.key().1)) == some(row.value())
      and row.key().1 > given.last_recall
    if row.value().meets(scope) { return false }
  }

  true
}

pub fn Acknowledgements.add(edit self, key: Key) {
  @rows.put(key, Acknowledgement { last_recall: @last_recall })
}

pub fn Acknowledgements.remove(edit self, key: Key) { @rows.remove(key) }

// Cancels the acknowledgement of each of the picture's uses that the scope overlaps.
pub fn Acknowledgements.cancel(edit self, register: Register, picture: Name, scope: Scope) {
  claim every key: Key {
    if register.entry_at(key) is some(use) and (old self).is_sound(register) {
      @stands(key, use.right.scope)
        == ((old self).stands(key, use.right.scope)
          and not (key.0 == picture and scopes.share_a_point(scope, use.right.scope)))
    }
  }

  claim if (old self).is_sound(register) { @is_sound(register) }

  overlapped = @overlapped(register, picture, scope)
  if overlapped.size <= max_removals {
    for at, key in overlapped {
      invariant every other: Key {
        @rows.row(other) == if overlapped[..at].has(other) { none } else { old @rows.row(other) }
      }

      @rows.remove(key)
    }
  } else {
    @last_recall += 1
    @recalls.insert((picture, @last_recall), scope)
  }
}

spec fn Acknowledgements.is_overlapped(self, register: Register, key: Key, scope: Scope) -> Bool {
  register.entry_at(key) is some(use)
    and scopes.share_a_point(scope, use.right.scope)
    and @stands(key, use.right.scope)
}

// Returns the acknowledged uses that the scope overlaps, but stops once they're too many to remove.
fn Acknowledgements.overlapped(self, register: Register, picture: Name, scope: Scope) -> List<Key> {
  claim every key in result { key.0 == picture and @is_overlapped(register, key, scope) }
  claim result.size > 100 or every key: Key {
    if key.0 == picture and @is_overlapped(register, key, scope) { result.has(key) }
  }

  var found = List<Key>()
  for row in @rows.all().under(picture) {
    invariant every key in found { key.0 == picture and @is_overlapped(register, key, scope) }
    invariant every key: Key {
      if key.0 == picture and @is_overlapped(register, key, scope) {
        found.has(key) or _rest.rows_left().has(key)
      }
    }

    key = row.key()
    use = register.entry(key.0, key.1) else panic("an acknowledgement is removed with its use")
    if scope.meets(use.right.scope) and @has(key, use.right.scope) { found.push(key) }
    if found.size > max_removals { break }
  }

  found
}
