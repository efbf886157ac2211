// Which uses their customers have acknowledged, since they were last pulled.
//
// A picture has to be pulled even when the store is full, and a request then has less than 1 MB. So
// an acknowledgement is one bit, in a row that has thousands. Cancelling any number of them is a
// small change that adds no data, and it leaves nothing for later requests to work out.
import server/store
import ./names { Name }
import ./number_sets { Number, NumberSet }
import ./register { Key, Register, RightId }
import ./rights { Right }
import ./scopes { Point, Scope }

const batch_bytes = 100_000  // of the uses that are judged together

// A picture, and which run of `number_sets.limit` rights' numbers.
type Block = (Name, Int)

pub type Acknowledgements { blocks: store.Table<Block, NumberSet> = store.Table() }

pub Acknowledgements is store.Tables

pub fn Acknowledgements.new() -> Acknowledgements { Acknowledgements {} }

fn block_of(key: Key) -> Block { (key.0, Int(key.1).floor_div(number_sets.limit)) }

fn offset_of(key: Key) -> Number { Int(key.1).floor_mod(number_sets.limit) }

pub spec fn Acknowledgements.is_in_force(self, key: Key) -> Bool {
  @blocks.row(block_of(key)) is some(offsets) and offsets.has(offset_of(key))
}

// Whether each acknowledgement has its use.
pub spec fn Acknowledgements.is_sound(self, register: Register) -> Bool {
  every key: Key {
    if @is_in_force(key) {
      register.entry_at(key) is some(use) and use.right.kind is :use(_, _, _)
    }
  }
}

pub fn Acknowledgements.has(self, key: Key) -> Bool {
  claim result == @is_in_force(key)

  @blocks.get(block_of(key)) is some(offsets) and offsets.has(offset_of(key))
}

pub fn Acknowledgements.add(edit self, key: Key) {
  claim every other: Key {
    @is_in_force(other) == (other == key or (old self).is_in_force(other))
  }

  var offsets = @blocks.get(block_of(key)) else NumberSet()
  offsets.add(offset_of(key))
  @blocks.put(block_of(key), offsets)
}

pub fn Acknowledgements.remove(edit self, key: Key) {
  claim every other: Key {
    @is_in_force(other) == (other != key and (old self).is_in_force(other))
  }

  var offsets = @blocks.get(block_of(key)) else return
  offsets.remove(offset_of(key))
  if offsets.is_empty() {
    @blocks.remove(block_of(key))
  } else {
    @blocks.put(block_of(key), offsets)
  }
}

// ## Cancelling

// Cancels the acknowledgement of each of the picture's uses that the scope overlaps.
pub fn Acknowledgements.cancel_overlapping(
  edit self,
  register: Register,
  picture: Name,
  scope: Scope,
) {
  claim every key: Key {
    @is_in_force(key)
      == ((old self).is_in_force(key)
        and not (key.0 == picture
          and register.entry_at(key) is some(use)
          and scopes.share_a_point(scope, use.right.scope)))
  }

  blocks = @blocks_of(picture)
  for done, block in blocks {
    invariant every key: Key {
      @is_in_force(key)
        == ((old self).is_in_force(key)
          and not (blocks[..done].has(block_of(key))
            and register.entry_at(key) is some(use)
            and scopes.share_a_point(scope, use.right.scope)))
    }

    @remove_all(picture, overlapping(register, picture, @ids_in(block), scope))
  }
}

// Cancels the acknowledgement of each of the picture's uses that has a part in the scope which
// isn't barred yet. So call it before an embargo is moved there.
pub fn Acknowledgements.cancel_newly_barred(
  edit self,
  register: Register,
  picture: Name,
  scope: Scope,
) {
  claim every key: Key {
    @is_in_force(key)
      == ((old self).is_in_force(key)
        and not (key.0 == picture
          and register.entry_at(key) is some(use)
          and register.would_bar_more(picture, scope, use.right.scope)))
  }

  permissions = register.permissions_in(picture, scope)
  blocks = @blocks_of(picture)
  for done, block in blocks {
    invariant every key: Key {
      @is_in_force(key)
        == ((old self).is_in_force(key)
          and not (blocks[..done].has(block_of(key))
            and register.entry_at(key) is some(use)
            and rights.is_partly_unbarred(permissions, scope, use.right.scope)))
    }

    @remove_all(picture, partly_unbarred(register, picture, @ids_in(block), scope, permissions))
  }
}

fn Acknowledgements.blocks_of(self, picture: Name) -> List<Block> {
  claim every block in result { block.0 == picture }
  claim every key: Key {
    if key.0 == picture and @is_in_force(key) { result.has(block_of(key)) }
  }

  @blocks.all().under(picture).keys()
}

fn Acknowledgements.remove_all(edit self, picture: Name, ids: [RightId]) {
  claim every key: Key {
    @is_in_force(key) == ((old self).is_in_force(key) and not (key.0 == picture and ids.has(key.1)))
  }

  for id in ids { @remove((picture, id)) }
}

fn Acknowledgements.ids_in(self, block: Block) -> List<RightId> {
  claim every id: RightId {
    result.has(id) == (block_of((block.0, id)) == block and @is_in_force((block.0, id)))
  }

  offsets = @blocks.get(block) else return []
  offsets.members().map(offset => RightId(block.1 * number_sets.limit + offset))
}

// Returns those of the uses that the scope overlaps.
fn overlapping(register: Register, picture: Name, ids: [RightId], scope: Scope) -> List<RightId> {
  claim every id: RightId {
    result.has(id)
      == (ids.has(id)
        and register.entry_at((picture, id)) is some(use)
        and scopes.share_a_point(scope, use.right.scope))
  }

  ids.filter(id => scope.meets(register.use_scope(picture, id)))
}

// Returns those of the uses that have a part in the scope which the permissions don't bar.
fn partly_unbarred(
  register: Register,
  picture: Name,
  ids: [RightId],
  scope: Scope,
  permissions: [Right],
) -> List<RightId> {
  claim every id: RightId {
    result.has(id)
      == (ids.has(id)
        and register.entry_at((picture, id)) is some(use)
        and rights.is_partly_unbarred(permissions, scope, use.right.scope))
  }

  var found = List<RightId>(), done = 0
  while done < ids.size {
    uses = first_batch(register, picture, ids[done..])
    for at, is_unbarred in rights.which_are_partly_unbarred(permissions, scope, uses) {
      if is_unbarred { found.push(ids[done + at]) }
    }

    done += uses.size
  }

  found
}

// Returns the scopes of the first uses, as many as may be held at once.
fn first_batch(register: Register, picture: Name, ids: [RightId]) -> List<Scope> {
  claim result.size <= ids.size
    and every at, scope in result { register.entry_at((picture, ids[at]))?.right.scope == scope }

  var uses = List<Scope>(), bytes = 0
  for id in ids {
    use = register.use_scope(picture, id)
    bytes += use.bytes_held()
    uses.push(use)
    if bytes > batch_bytes { break }
  }

  uses
}
