// Every picture's grants, embargoes, deals and uses. Other modules can't write the table, so each
// right that's added goes through the checks here.
import server/store
import ./names { Name }
import ./rejection { Rejection }
import ./rights { Proposal, Right }
import ./scopes { Scope }

const max_staff_rights = 500  // for each picture, counting grants, embargoes and deals

// A right's number counts from 1 across all pictures, and is never used again.
pub type RightId = distinct Int

pub data Entry { picture: Name, id: RightId, right: Right }

// One use in a customer's selection.
pub data Pick { picture: Name, scope: Scope, is_exclusive: Bool }

pub fn Pick.proposal(self, customer: Name) -> Proposal {
  Proposal { customer, scope: @scope, is_exclusive: @is_exclusive }
}

type Key = (Name, RightId)

data RightIndexes { staff_rights: store.Index<Name> }

RightIndexes is store.Indexes<Key, Right> {
  fn add_keys(edit self, key: Key, right: Right) {
    if right.kind is not :use(_, _, _) { @staff_rights.add(key.0) }
  }
}

pub type Register {
  rows: store.Table<Key, Right, store.InMemory, RightIndexes> = store.Table(),
  last_id: Int = 0,
}

pub Register is store.Tables

pub fn Register.new() -> Register { Register {} }

// ## Reading

pub fn Register.rights_of(self, picture: Name) -> List<Right> {
  @rows.all().under(picture).values()
}

// Returns the first of a picture's rights that come after this one.
pub fn Register.entries_of(self, picture: Name, after: RightId, limit: Size) -> List<Entry> {
  @rows.all().under(picture).after((picture, after)).limit(limit).to_list().map(to_entry)
}

fn to_entry(row: (Key, Right)) -> Entry { Entry { picture: row.0.0, id: row.0.1, right: row.1 } }

// ## Changing

pub fn Register.grant(edit self, picture: Name, scope: Scope) -> RightId {
  @check_staff_quota(picture)
  @add(picture, Right { kind: :grant, scope })
}

pub fn Register.embargo(edit self, picture: Name, scope: Scope) -> RightId {
  @check_staff_quota(picture)
  @add(picture, Right { kind: :embargo, scope })
}

pub fn Register.revoke(edit self, picture: Name, id: RightId) {
  if not @rows.has((picture, id)) { fail Rejection(:missing, "{picture} has no right {Int(id)}") }
  @rows.remove((picture, id))
}

fn Register.check_staff_quota(self, picture: Name) {
  if @rows.count_by(it => it.staff_rights, picture) >= max_staff_rights {
    fail Rejection(:full, "a picture has at most {max_staff_rights} grants, embargoes and deals")
  }
}

fn Register.add(edit self, picture: Name, take right: Right) -> RightId {
  @last_id += 1
  id = RightId(@last_id)
  @rows.insert((picture, id), right)
  id
}
