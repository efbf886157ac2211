// The nested territories. The world is a long span of numbered places, and dividing a territory
// shares its span out among the parts. So one territory is inside another when its span is, and a
// later division never changes what a stored right covers.
import server/store
import ./names { Name }
import ./rejection { Rejection }
import ./spans { is_in, is_in_any, Span }

const max_territories = 2_000
const world: Name = "world"
const all_places = Span { start: 0, end: 1 << 62 }

data Territory { places: Span, parts: List<Name> = [] }

// The world has no row until it's divided.
pub type Atlas { territories: store.Table<Name, Territory> = store.Table() }

pub Atlas is store.Tables

pub fn Atlas.new() -> Atlas { Atlas {} }

// ## What the territories mean, one place at a time

spec fn Atlas.entry(self, name: Name) -> Territory? {
  @territories.row(name) else if name == world { Territory { places: all_places } } else { none }
}

pub spec fn Atlas.knows(self, name: Name) -> Bool { @entry(name) is not none }

pub spec fn Atlas.has_place(self, name: Name, place: Int) -> Bool {
  @entry(name) is some(territory) and is_in(place, territory.places)
}

pub spec fn Atlas.any_has_place(self, territories: [Name], place: Int) -> Bool {
  any name in territories { @has_place(name, place) }
}

spec fn Atlas.is_undivided(self, name: Name) -> Bool {
  @entry(name) is some(territory) and territory.parts.is_empty()
}

// Whether the parts are apart, and make up the whole and nothing more.
pub spec fn Atlas.is_split(self, whole: Name, parts: [Name]) -> Bool {
  (every part in parts { @knows(part) })
    and (every place: Int { @has_place(whole, place) == @any_has_place(parts, place) })
    and every i in 0..parts.size {
      every j in 0..i { @are_apart(parts[i], parts[j]) }
    }
}

spec fn Atlas.are_apart(self, first: Name, second: Name) -> Bool {
  every place: Int { not (@has_place(first, place) and @has_place(second, place)) }
}

pub spec fn Atlas.is_valid(self) -> Bool {
  @starts_at_world() and @parts_make_wholes() and @keeps_countries_apart()
}

// Every territory is in the world, which is the first to be divided.
spec fn Atlas.starts_at_world(self) -> Bool {
  every name: Name {
    if @territories.row(name) is some(territory) {
      @territories.row(world) is some(top)
        and top.places == all_places
        and all_places.start <= territory.places.start
        and territory.places.end <= all_places.end
    }
  }
}

spec fn Atlas.parts_make_wholes(self) -> Bool {
  every name: Name {
    if @entry(name) is some(territory) and territory.parts.size > 0 {
      @is_split(name, territory.parts)
    }
  }
}

// No two undivided territories share a place, so a right in one never reaches another.
spec fn Atlas.keeps_countries_apart(self) -> Bool {
  every first: Name, second: Name {
    if first != second and @is_undivided(first) and @is_undivided(second) {
      @are_apart(first, second)
    }
  }
}

// Whether every territory that there was has the places that it had.
pub spec fn Atlas.keeps_places(self, before: Atlas) -> Bool {
  every name: Name {
    if before.entry(name) is some(territory) { @entry(name)?.places == territory.places }
  }
}

// ## Dividing

fn Atlas.find(self, name: Name) -> Territory? {
  claim result == @entry(name)

  @territories.get(name) else if name == world { Territory { places: all_places } } else { none }
}

fn Atlas.territory(self, name: Name) -> Territory {
  @find(name) else fail Rejection(:missing, "there's no territory {name}")
}

fn Atlas.part(self, name: Name) -> Territory { @find(name) else panic("every part has a row") }

// The parts make up the whole territory, which is why it can be divided only once.
pub fn Atlas.divide(edit self, name: Name, parts: [Name]) {
  claim if succeeds and old @is_valid() {
    @is_split(name, parts) and @keeps_places(old self) and @is_valid()
  }

  // The parts are the only new territories.
  claim if succeeds { @entry(name)?.parts == parts }
  claim if succeeds {
    every other: Name {
      @knows(other) == ((old self).knows(other) or parts.has(other))
    }
  }

  claim if old @is_valid() { succeeds == (old self).can_divide(name, parts) }

  whole = @territory(name)
  if not whole.parts.is_empty() { fail Rejection(:exists, "{name} is already divided") }
  if parts.size < 2 {
    fail Rejection(:bad, "a territory is divided into at least two parts")
  }

  @territories.put(name, Territory { places: whole.places, parts })
  if @territories.size() + parts.size > max_territories {
    fail Rejection(:full, "there can be at most {max_territories} territories")
  }

  shares = share_out(whole.places, parts.size)
    else fail Rejection(:full, "{name} is nested too deeply to be divided")
  spec before = self
  for at, part in parts {
    invariant every i in 0..at {
      @territories.row(parts[i]) == Territory { places: shares[i] }
        and before.territories.row(parts[i]) is none
    }

    invariant every other: Name {
      parts[..at].has(other) or @territories.row(other) == before.territories.row(other)
    }

    if @territories.has(part) {
      fail Rejection(:exists, "there's already a territory {part}")
    }

    @territories.insert(part, Territory { places: shares[at] })
  }

  prove if (old self).is_valid() { @is_split(name, parts) }
  prove if (old self).is_valid() { @keeps_places(old self) }
  prove if (old self).is_valid() { @starts_at_world() }
  prove every other: Name {
    if (old self).is_valid() and other != name and not parts.has(other) {
      @entry(other) == (old self).entry(other)
    }
  }

  prove every other: Name, place: Int {
    if (old self).is_valid() and (old self).knows(other) {
      @has_place(other, place) == (old self).has_place(other, place)
    }
  }

  prove if (old self).is_valid() { @parts_make_wholes() }
  prove if (old self).is_valid() { @keeps_countries_apart() }
}

// The limits are those in NOTES.md. The world counts as a territory before it has a row.
pub spec fn Atlas.can_divide(self, name: Name, parts: [Name]) -> Bool {
  @entry(name) is some(whole)
    and whole.parts.is_empty()
    and 2 <= parts.size <= whole.places.end - whole.places.start
    and @territories.count_in(:all)
        + (if @territories.row(name) is none { 1 } else { 0 })
        + parts.size
      <= 2_000
    and every i in 0..parts.size {
      not @knows(parts[i]) and every j in 0..i { parts[i] != parts[j] }
    }
}

// Splits a span into `count` spans, or returns none if it's too short.
fn share_out(whole: Span, count: Size) -> List<Span>? {
  require count > 0

  // Each of the places goes to exactly one part.
  claim if result is some(shares) {
    shares.size == count
      and shares[0].start == whole.start
      and shares[count - 1].end == whole.end
      and every i in 1..count { shares[i - 1].end == shares[i].start }
  }

  claim if result is some(shares) {
    (every place: Int { is_in(place, whole) == is_in_any(place, shares) }) and every i in 0..count {
      every j in 0..i { shares[j].end <= shares[i].start }
    }
  }

  claim (result is none) == (whole.end - whole.start < count)

  width = (whole.end - whole.start) / count
  if width == 0 { return none }
  shares = List.filled_by(count, i => Span {
    start: whole.start + i * width,
    end: if i == count - 1 { whole.end } else { whole.start + (i + 1) * width },
  })

  prove every place: Int {
    if is_in(place, whole) {
      is_in(place, shares[min((place - whole.start) / width, count - 1)])
    }
  }

  shares
}

// ## Names and places

// Returns each divided territory with its parts, and a territory comes before those inside it.
pub fn Atlas.divisions(self, name: Name = world) -> List<(Name, List<Name>)> {
  parts = @part(name).parts
  if parts.is_empty() { return [] }

  // allow(may-not-terminate): a part has at most half of the places, so this goes 62 levels at most
  [(name, parts)] + parts.flat_map(part => @divisions(part))
}

pub fn Atlas.places_of(self, territories: [Name]) -> List<Span> {
  claim succeeds == every name in territories { @knows(name) }
  claim if succeeds {
    every place: Int {
      is_in_any(place, result) == @any_has_place(territories, place)
    }
  }

  spans.merged(territories.map(name => @territory(name).places))
}

// Returns the fewest territories that make up exactly these places.
pub fn Atlas.names_of(self, places: [Span]) -> List<Name> {
  claim if @is_valid() {
    every place: Int {
      @any_has_place(result, place) == (is_in_any(place, places) and @has_place(world, place))
    }
  }

  @names_within(world, spans.merged(places))
}

fn Atlas.names_within(self, name: Name, places: [Span]) -> List<Name> {
  claim if @is_valid() {
    every place: Int {
      @any_has_place(result, place) == (is_in_any(place, places) and @has_place(name, place))
    }
  }

  // A territory may have 2,000 parts, so its row isn't copied.
  @territories.read(name, territory => @names_in(name, territory, places))
    else @names_in(name, @part(name), places)
}

fn Atlas.names_in(self, name: Name, territory: Territory, places: [Span]) -> List<Name> {
  proved require @entry(name) == some(territory)
  claim if @is_valid() {
    every place: Int {
      @any_has_place(result, place) == (is_in_any(place, places) and @has_place(name, place))
    }
  }

  inside = spans.overlaps([territory.places], places)
  if inside.is_empty() { return [] }
  if inside == [territory.places] { return [name] }
  if territory.parts.is_empty() { panic("a span begins and ends where some territory does") }

  var found = List<Name>()
  for at, part in territory.parts {
    invariant if @is_valid() {
      every place: Int {
        @any_has_place(found, place)
          == (is_in_any(place, inside) and @any_has_place(territory.parts[..at], place))
      }
    }

    // allow(may-not-terminate): each level halves the places or better, so there are 62 at most
    found.append(@names_within(part, inside))
  }

  found
}
