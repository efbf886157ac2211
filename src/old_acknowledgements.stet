// Acknowledgements as earlier releases saved them. upgrade.stet empties these tables before the
// server listens, and nothing adds to them.
//
// Each acknowledgement had a row. When many were cancelled at once, a recall was saved in their
// place, which cancels each earlier acknowledgement whose use it overlaps. A REDATE's recall spares
// what the grants and embargoes that were saved with it barred already.
import server/store
import ./names { Name }
import ./register { Key }
import ./rights { Right }
import ./scopes { Scope }

data Acknowledgement { last_recall: Int }

pub type OldAcknowledgements {
  rows: store.Table<Key, Acknowledgement> = store.Table(),
  recalls: store.Table<(Name, Int), Scope> = store.Table(),               // by picture and number
  earlier_rights: store.Table<(Name, Int), List<Right>> = store.Table(),  // for some recalls
  last_recall: Int = 0,
}

pub OldAcknowledgements is store.Tables

pub fn OldAcknowledgements.new() -> OldAcknowledgements { OldAcknowledgements {} }

// Whether the recalled scope overlaps the use, apart from what any earlier rights barred already.
spec fn recall_cancels(recalled: Scope, earlier: List<Right>?, use: Scope) -> Bool {
  match earlier {
    none => scopes.share_a_point(recalled, use)
    some(held) => rights.is_partly_unbarred(held, recalled, use)
  }
}

// Whether the use with this key and scope has an acknowledgement that hasn't been cancelled.
pub spec fn OldAcknowledgements.is_in_force(self, key: Key, scope: Scope) -> Bool {
  @rows.row(key) is some(given) and every number: Int {
    if number > given.last_recall and @recalls.row((key.0, number)) is some(recalled) {
      not recall_cancels(recalled, @earlier_rights.row((key.0, number)), scope)
    }
  }
}

pub fn OldAcknowledgements.has(self, key: Key, scope: Scope) -> Bool {
  claim result == @is_in_force(key, scope)

  given = @rows.get(key) else return false
  for row in @recalls.all().under(key.0).after((key.0, given.last_recall)) {
    invariant every number: Int {
      if number > given.last_recall and @recalls.row((key.0, number)) is some(recalled) {
        _rest.rows_left().has((key.0, number))
          or not recall_cancels(recalled, @earlier_rights.row((key.0, number)), scope)
      }
    }

    prove @recalls.row((key.0, row.key().1)) == some(row.value())
      and row.key().1 > given.last_recall
    recalled = row.value()
    if not recalled.meets(scope) { continue }
    is_spared = @earlier_rights.read(row.key(), earlier => {
      not rights.which_are_partly_unbarred(earlier, recalled, [scope])[0]
    })

    if is_spared is not some(true) { return false }
  }

  true
}

pub fn OldAcknowledgements.is_empty(self) -> Bool {
  claim every key: Key, scope: Scope {
    if result { not @is_in_force(key, scope) }
  }

  @rows.size() == 0 and @recalls.size() == 0
}

pub fn OldAcknowledgements.first_keys(self, count: Size) -> List<Key> {
  @rows.all().limit(count).keys()
}

pub fn OldAcknowledgements.remove(edit self, key: Key) {
  claim every other: Key, scope: Scope {
    @is_in_force(other, scope) == (other != key and (old self).is_in_force(other, scope))
  }

  @rows.remove(key)
}

// Removes some recalls, if no acknowledgement is left for them to cancel.
pub fn OldAcknowledgements.remove_spent_recalls(edit self, count: Size) {
  claim every key: Key, scope: Scope {
    @is_in_force(key, scope) == (old self).is_in_force(key, scope)
  }

  if @rows.size() > 0 { return }
  for key in @recalls.all().limit(count).keys() {
    @recalls.remove(key)
    @earlier_rights.remove(key)
  }
}
