// The nested territories. The world is a long span of numbered places, and dividing a territory
// shares its span out among the parts. So one territory is inside another when its span is, and a
// later division never changes what a stored right covers.
import server/store
import ./names { Name }
import ./rejection { Rejection }
import ./spans { is_in, is_in_any, Span }

const max_territories = 2_000
const world: Name = "world"
const all_places = Span { start: 0, end: 1 << 62 }

data Territory { places: Span, parts: List<Name> = [] }

// The world has no row until it's divided.
pub type Atlas { territories: store.Table<Name, Territory> = store.Table() }

pub Atlas is store.Tables

pub fn Atlas.new() -> Atlas { Atlas {} }

fn Atlas.find(self, name: Name) -> Territory? {
  @territories.get(name) else if name == world { Territory { places: all_places } } else { none }
}

fn Atlas.territory(self, name: Name) -> Territory {
  @find(name) else fail Rejection(:missing, "there's no territory {name}")
}

fn Atlas.part(self, name: Name) -> Territory { @find(name) else panic("every part has a row") }

// The parts make up the whole territory, which is why it can be divided only once.
pub fn Atlas.divide(edit self, name: Name, parts: [Name]) {
  whole = @territory(name)
  if not whole.parts.is_empty() { fail Rejection(:exists, "{name} is already divided") }
  if parts.size < 2 {
    fail Rejection(:bad, "a territory is divided into at least two parts")
  }

  @territories.put(name, Territory { places: whole.places, parts })
  if @territories.size() + parts.size > max_territories {
    fail Rejection(:full, "there can be at most {max_territories} territories")
  }

  shares = share_out(whole.places, parts.size)
    else fail Rejection(:full, "{name} is nested too deeply to be divided")
  for at, part in parts {
    if @territories.has(part) {
      fail Rejection(:exists, "there's already a territory {part}")
    }

    @territories.insert(part, Territory { places: shares[at] })
  }
}

// Splits a span into `count` spans, or returns none if it's too short.
fn share_out(whole: Span, count: Size) -> List<Span>? {
  require count > 0

  // Each of the places goes to exactly one part.
  claim if result is some(shares) {
    shares.size == count
      and shares[0].start == whole.start
      and shares[count - 1].end == whole.end
      and every i in 1..count { shares[i - 1].end == shares[i].start }
  }

  width = (whole.end - whole.start) / count
  if width == 0 { return none }
  List.filled_by(count, i => Span {
    start: whole.start + i * width,
    end: if i == count - 1 { whole.end } else { whole.start + (i + 1) * width },
  })
}

// Returns each divided territory with its parts, and a territory comes before those inside it.
pub fn Atlas.divisions(self, name: Name = world) -> List<(Name, List<Name>)> {
  parts = @part(name).parts
  if parts.is_empty() { return [] }

  // allow(may-not-terminate): a part has at most half of the places, so this goes 62 levels at most
  [(name, parts)] + parts.flat_map(part => @divisions(part))
}

pub fn Atlas.places_of(self, territories: [Name]) -> List<Span> {
  spans.merged(territories.map(name => @territory(name).places))
}

// Returns the fewest territories that make up exactly these places.
pub fn Atlas.names_of(self, places: [Span]) -> List<Name> {
  @names_within(world, spans.merged(places))
}

fn Atlas.names_within(self, name: Name, places: [Span]) -> List<Name> {
  territory = @part(name)
  inside = spans.overlaps([territory.places], places)
  if inside.is_empty() { return [] }
  if inside == [territory.places] { return [name] }
  if territory.parts.is_empty() { panic("a span begins and ends where some territory does") }

  // allow(may-not-terminate): a part has at most half of the places, so this goes 62 levels at most
  territory.parts.flat_map(part => @names_within(part, inside))
}
