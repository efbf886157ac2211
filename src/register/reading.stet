// Finds a picture's rights, to judge by them or to list them.
part of register

// The picture's rights, in the order of their numbers.
pub spec fn Register.held(self, picture: Name) -> [Right] {
  claim every id: RightId {
    if @rows.row((picture, id)) is some(right) { result.has(right) }
  }

  claim every right in result {
    any id: RightId { @rows.row((picture, id)) == some(right) }
  }

  @rows.entries().filter(row => row.0.0 == picture).map(row => row.1)
}

// A picture can have any number of uses, so this copies only the rights that bear on the proposal.
pub fn Register.rights_for(self, picture: Name, proposal: Proposal) -> List<Right> {
  // Clearance sees all of the picture's rights that matter, and no other picture's.
  claim result == rights.bearing_on(@held(picture), proposal)
  claim rights.true_verdict(result, proposal) == rights.true_verdict(@held(picture), proposal)

  var found = List<Right>()
  spec var kept = List<(Key, Right)>()
  for row in @rows.all().under(picture) {
    invariant found == kept.map(pair => pair.1) and are_in_order(kept)
    invariant every pair in kept {
      pair.0.0 == picture
        and rights.bears_on(pair.1, proposal)
        and @rows.row(pair.0) == some(pair.1)
    }

    invariant every id: RightId {
      if _rest.rows_left().has((picture, id)) {
        every pair in kept { pair.0.1 < id }
      }
    }

    invariant every id: RightId {
      if @rows.row((picture, id)) is some(right) and rights.bears_on(right, proposal) {
        _rest.rows_left().has((picture, id)) or kept.has(((picture, id), right))
      }
    }

    right = row.value()
    if rights.matters_to(right, proposal) {
      spec kept += [(row.key(), right)]
      found.push(right)
    }
  }

  proof rows_where(self, picture, right => rights.bears_on(right, proposal), kept)
  found
}

// The picture's grants, and then its embargoes.
pub spec fn Register.permissions(self, picture: Name) -> [Right] {
  @held(picture).filter(right => right.kind == :grant)
    + @held(picture).filter(right => right.kind == :embargo)
}

// This goes by the indexes, so it takes no longer for a picture that has many uses.
pub fn Register.permissions_of(self, picture: Name) -> List<Right> {
  claim result == @permissions(picture)

  grants = @rows.all_with_key(it => it.grants, picture).to_list()
  embargoes = @rows.all_with_key(it => it.embargoes, picture).to_list()
  proof rows_where(self, picture, right => right.kind == :grant, grants)
  proof rows_where(self, picture, right => right.kind == :embargo, embargoes)
  var found = List<Right>()
  for (_, grant) in take grants { found.push(grant) }

  for (_, embargo) in take embargoes { found.push(embargo) }

  found
}

// Returns just the grants and embargoes that overlap the scope.
pub fn Register.permissions_in(self, picture: Name, scope: Scope) -> List<Right> {
  claim every point: Point {
    if scope.has(point) {
      rights.is_barred(result, point) == rights.is_barred(@held(picture), point)
    }
  }

  var found = @permissions_of(picture)
  found.retain(right => right.scope.meets(scope))
  found
}

spec fn are_in_order(rows: [(Key, Right)]) -> Bool {
  every j in 0..rows.size {
    every i in 0..j { rows[i].0.1 < rows[j].0.1 }
  }
}

// Rights that are found in the order of their numbers are in the order that `held` has them.
proof fn rows_where(
  register: Register,
  picture: Name,
  is_wanted: fn(Right) -> Bool,
  found: [(Key, Right)],
) {
  require every row in found {
    row.0.0 == picture and is_wanted(row.1) and register.rows.row(row.0) == some(row.1)
  }

  require every id: RightId {
    if register.rows.row((picture, id)) is some(right) and is_wanted(right) {
      found.has(((picture, id), right))
    }
  }

  require are_in_order(found)
  claim found.map(row => row.1) == register.held(picture).filter(is_wanted)

  spec own = register.rows.entries().filter(row => row.0.0 == picture)
  spec listed = own.filter(row => is_wanted(row.1))
  prove every j in 0..own.size {
    every i in 0..j { own[i].0.1 < own[j].0.1 }
  }

  prove every j in 0..listed.size {
    every i in 0..j { listed[i].0.1 < listed[j].0.1 }
  }

  prove every row in found { listed.has(row) }
  same_members_sorted(found, listed, (a, b) => a.0.1 < b.0.1)
}

// ## Whether a use is barred

// A page of notices may ask this of every use. `rights.obstacles` is too slow for that, since it
// takes each territory by itself. And RIGHTS has to work when memory is short, so this holds just
// one right at a time.
pub fn Register.bars_part_of(self, picture: Name, scope: Scope) -> Bool {
  claim result == rights.is_partly_barred(@held(picture), scope)

  @embargoes_part_of(picture, scope) or not @grants_all_of(picture, scope)
}

spec fn Register.is_embargo_in(self, picture: Name, id: RightId, scope: Scope) -> Bool {
  @rows.row((picture, id)) is some(right)
    and right.kind is :embargo
    and scopes.share_a_point(right.scope, scope)
}

spec fn Register.is_grant_of(self, picture: Name, id: RightId, point: Point) -> Bool {
  @rows.row((picture, id)) is some(right) and right.kind is :grant and right.scope.has(point)
}

fn Register.embargoes_part_of(self, picture: Name, scope: Scope) -> Bool {
  claim result == any id: RightId { @is_embargo_in(picture, id, scope) }

  for row in @rows.all_with_key(it => it.embargoes, picture) {
    if row.read(embargo => embargo.scope.meets(scope)) { return true }
  }

  false
}

fn Register.grants_all_of(self, picture: Name, scope: Scope) -> Bool {
  claim result == every point: Point {
    if scope.has(point) {
      any id: RightId { @is_grant_of(picture, id, point) }
    }
  }

  var ungranted: List<Scope> = [scope]
  for row in @rows.all_with_key(it => it.grants, picture) {
    invariant ungranted.size > 0 and every point: Point {
      scopes.covers(ungranted, point)
        == (scope.has(point) and every id: RightId {
          if @is_grant_of(picture, id, point) { _rest.rows_left().has((picture, id)) }
        })
    }

    ungranted = subtraction.cut_out(ungranted, row.value().scope)
    if ungranted.is_empty() { return true }

    if subtraction.are_tangled(ungranted) {
      return subtraction.cover_all_of(rights.granted(@permissions_of(picture)), scope)
    }
  }

  prove scopes.covers(ungranted, ungranted[0].first_point())
  false
}

// ## Entries

// Returns the first of a picture's rights that come after this one.
pub fn Register.entries_of(self, picture: Name, after: RightId, limit: Size) -> List<Entry> {
  @rows.all().under(picture).after((picture, after)).limit(limit).to_list().map(to_entry)
}

pub fn Register.entry(self, picture: Name, id: RightId) -> Entry? {
  claim result == @entry_at((picture, id))

  Entry { picture, id, right: try @rows.get((picture, id)) }
}

// For a number that has been acknowledged.
pub fn Register.use_scope(self, picture: Name, id: RightId) -> Scope {
  claim @entry_at((picture, id)) is some(use)
    and use.right.kind is :use(_, _, _)
    and use.right.scope == result

  some(Right { kind: :use(_, _, _), scope }) =
    @rows.get((picture, id)) else panic("an acknowledgement is removed with its use")
  scope
}

pub spec fn Register.has_entry(self, entry: Entry) -> Bool {
  @rows.row((entry.picture, entry.id)) == some(entry.right)
}

pub type UseWalk = store.Iter<Key, Right, store.InMemory, store.ByIndex<(Name, Name)>>

// Walks the uses that the viewer may see.
pub inline fn Register.uses(self, viewer: Viewer) -> UseWalk {
  from self

  match viewer {
    :customer(name) => @rows.all_by(it => it.uses_by_customer).under(name)
    :staff => @rows.all_by(it => it.uses_by_customer)
  }
}

pub spec fn Register.entry_at(self, key: Key) -> Entry? {
  Entry { picture: key.0, id: key.1, right: try @rows.row(key) }
}

// An embargo has to work when memory is short, so this holds just one right at a time.
pub fn Register.count_overlapping_uses(self, picture: Name, scope: Scope) -> Size {
  var count: Size = 0
  for row in @rows.all().under(picture) {
    right = row.value()
    if right.kind is :use(_, _, _) and right.scope.overlap(scope) is not none { count += 1 }
  }

  count
}

fn to_entry(row: (Key, Right)) -> Entry { Entry { picture: row.0.0, id: row.0.1, right: row.1 } }
