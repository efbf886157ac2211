// Turns what is open and what is blocked into the rows of a reply.
import ./atlas { Atlas }
import ./names { Name }
import ./notation
import ./rejection { Rejection }
import ./reply { Reply }
import ./rights { Obstacle, Reason }
import ./scopes { Medium, Scope }
import ./spans { Span }

// Clearance yields small pieces, and many of them usually join into one row.
pub const max_pieces = 20_000
const max_rows = 1_000

// Every row is exact, but there may be too many to send them all.
pub type Explanation { pub readonly rows: List<Text> = [], is_cut_short: Bool = false }

pub fn Explanation.new() -> Explanation { Explanation {} }

// Marks a summary if some rows may be missing.
pub fn Explanation.summary(self, words: Str) -> Text {
  if @is_cut_short { "{words} more" } else { words }
}

pub fn Explanation.refusal(self) -> Reply {
  reply.rejected(Rejection(:blocked, @summary("nothing was recorded")), @rows)
}

// Whether it has begun to leave rows out, so that there's no point in working out more.
pub fn Explanation.is_full(self) -> Bool { @is_cut_short and @rows.size == max_rows }

// For both of these, the pieces are complete, or come from a call whose limit was `max_pieces`.
pub fn Explanation.add_openings(edit self, atlas: Atlas, picture: Name, openings: [Scope]) {
  if openings.size > max_pieces { @is_cut_short = true }
  @add_rows(atlas, "{picture} open", openings.first_items(max_pieces))
}

pub fn Explanation.add_obstacles(edit self, atlas: Atlas, picture: Name, obstacles: [Obstacle]) {
  if obstacles.size > max_pieces { @is_cut_short = true }
  for reason in Reason.all {
    pieces = obstacles.filter(obstacle => obstacle.reason == reason).map(obstacle => obstacle.scope)
    @add_rows(atlas, "{picture} {reason.word}", pieces.first_items(max_pieces))
  }
}

fn Explanation.add_rows(edit self, atlas: Atlas, label: Str, pieces: [Scope]) {
  for scope in joined(pieces) {
    if @rows.size == max_rows {
      @is_cut_short = true
      return
    }

    @rows.push("{label} {notation.scope_text(atlas, scope)}")
  }
}

// Joins the places that share a period and a medium, and then the media that share a period and
// places. The result is in order of time.
fn joined(pieces: [Scope]) -> List<Scope> {
  var places_by_period = Map<(Span, Medium), List<Span>>()
  for medium in Medium.all {
    for piece in pieces {
      if piece.media.has(medium) {
        places_by_period.get_or_insert((piece.days, medium), []).extend(piece.places)
      }
    }
  }

  var media_by_area = Map<(Span, List<Span>), List<Medium>>()
  for (days, medium), places in places_by_period {
    media_by_area.get_or_insert((days, spans.merged(places)), []).push(medium)
  }

  media_by_area
    .map(((days, places), media) => Scope { places, media, days })
    .sorted_by(scope => (scope.days.start, scope.days.end, scope.places[0].start))
}
