// Turns what is open and what is blocked into the rows of a reply.
import ./atlas { Atlas }
import ./names { Name }
import ./notation
import ./rejection { Rejection }
import ./reply { Reply }
import ./rights { Obstacle, Reason, reports }
import ./scopes { covers, Medium, Point, Scope }
import ./spans { is_in, is_in_any, Span }

// Clearance yields small pieces, and many of them usually join into one row.
pub const max_pieces = 20_000
const max_rows = 1_000

// What one row says. With no reason, the scope is open.
pub data Finding { picture: Name, reason: Reason?, scope: Scope }

// Every finding is exact, but there may be too many to send them all.
pub type Explanation {
  pub readonly findings: List<Finding> = [],
  pub readonly is_cut_short: Bool = false,
}
  claim @findings.size <= 1_000

pub fn Explanation.new() -> Explanation { Explanation {} }

pub spec fn Explanation.says(self, picture: Name, point: Point, reason: Reason?) -> Bool {
  any finding in @findings {
    finding.picture == picture and finding.reason == reason and finding.scope.has(point)
  }
}

pub fn Explanation.rows(self, atlas: Atlas) -> List<Text> {
  @findings.map(finding => {
    word = finding.reason?.word else "open"
    "{finding.picture} {word} {notation.scope_text(atlas, finding.scope)}"
  })
}

// Returns the scopes that it says are embargoed or have no grant.
pub fn Explanation.barred(self) -> List<Scope> {
  claim every point: Point {
    covers(result, point) == any picture: Name {
      @says(picture, point, :no_grant) or @says(picture, point, :embargo)
    }
  }

  @findings
    .filter(finding => finding.reason is some(:no_grant | :embargo))
    .map(finding => finding.scope)
}

// Marks a summary if some rows may be missing.
pub fn Explanation.summary(self, words: Str) -> Text {
  if @is_cut_short { "{words} more" } else { words }
}

pub fn Explanation.refusal(self, atlas: Atlas) -> Reply {
  claim result.rows == @rows(atlas)
  claim result.status
    == "ERR blocked nothing was recorded{if @is_cut_short { " more" } else { "" }}"

  reply.rejected(Rejection(:blocked, @summary("nothing was recorded")), @rows(atlas))
}

// Whether it has begun to leave rows out, so that there's no point in working out more.
pub fn Explanation.is_full(self) -> Bool { @is_cut_short and @findings.size == max_rows }

// For both of these, the pieces are complete, or come from a call whose limit was `max_pieces`.
pub fn Explanation.add_openings(edit self, picture: Name, openings: [Scope]) {
  claim every name: Name, point: Point, reason: Reason? {
    @adds(
      old self,
      name,
      point,
      reason,
      name == picture and reason is none and covers(openings, point),
    )
  }

  claim @counts(old self, openings.size)

  if openings.size > max_pieces { @is_cut_short = true }
  @add_findings(picture, none, openings.first_items(max_pieces))
}

pub fn Explanation.add_obstacles(edit self, picture: Name, obstacles: [Obstacle]) {
  claim every name: Name, point: Point, reason: Reason? {
    @adds(
      old self,
      name,
      point,
      reason,
      name == picture and reason is some(why) and reports(obstacles, point, why),
    )
  }

  claim @counts(old self, obstacles.size)

  if obstacles.size > max_pieces { @is_cut_short = true }
  for at, reason in Reason.all {
    invariant every name: Name, point: Point, shown: Reason? {
      @adds(
        old self,
        name,
        point,
        shown,
        name == picture
          and shown is some(why)
          and Reason.all[..at].has(why)
          and reports(obstacles, point, why),
      )
    }

    invariant @counts(old self, obstacles.size)

    pieces = obstacles.filter(obstacle => obstacle.reason == reason).map(obstacle => obstacle.scope)
    @add_findings(picture, reason, pieces.first_items(max_pieces))
  }
}

// It goes on saying what it did, and says more only if that's due. It says all that's due, unless
// it's cut short.
pub spec fn Explanation.adds(
  self,
  before: Explanation,
  picture: Name,
  point: Point,
  reason: Reason?,
  is_due: Bool,
) -> Bool {
  if before.says(picture, point, reason) or (is_due and not @is_cut_short) {
    @says(picture, point, reason)
  } else {
    is_due or not @says(picture, point, reason)
  }
}

// Whether it's cut short when it has to be, and otherwise only when it has no room for a row.
pub spec fn Explanation.counts(self, before: Explanation, pieces: Int) -> Bool {
  @findings.size >= before.findings.size
    and if before.is_cut_short or pieces > 20_000 {
      @is_cut_short
    } else {
      not @is_cut_short or @findings.size == 1_000
    }
}

fn Explanation.add_findings(edit self, picture: Name, reason: Reason?, pieces: [Scope]) {
  claim every name: Name, point: Point, shown: Reason? {
    @adds(
      old self,
      name,
      point,
      shown,
      name == picture and shown == reason and covers(pieces, point),
    )
  }

  claim @counts(old self, 0)

  scopes = joined(pieces)
  for scope in scopes {
    if @findings.size == max_rows {
      @is_cut_short = true
      return
    }

    @findings.push(Finding { picture, reason, scope })
  }
}

// Joins the places that share a period and a medium, and then the media that share a period and
// places. The result is in order of time.
fn joined(pieces: [Scope]) -> List<Scope> {
  claim every point: Point { covers(result, point) == covers(pieces, point) }

  join_media(join_places(pieces))
    .map(((days, places), media) => Scope { places, media, days })
    .sorted_by(scope => (scope.days.start, scope.days.end, scope.places[0].start))
}

type PlacesByPeriod = Map<(Span, Medium), List<Span>>
type MediaByArea = Map<(Span, List<Span>), List<Medium>>

spec fn has_place(by_period: PlacesByPeriod, point: Point) -> Bool {
  any days: Span {
    is_in(point.day, days)
      and by_period.get((days, point.medium)) is some(places)
      and is_in_any(point.place, places)
  }
}

spec fn has_medium(by_area: MediaByArea, point: Point) -> Bool {
  any area, media in by_area {
    is_in(point.day, area.0) and is_in_any(point.place, area.1) and media.has(point.medium)
  }
}

fn join_places(pieces: [Scope]) -> PlacesByPeriod {
  claim every point: Point { has_place(result, point) == covers(pieces, point) }

  var by_period: PlacesByPeriod = Map()
  for done, medium in Medium.all {
    for at, piece in pieces {
      invariant every point: Point {
        has_place(by_period, point)
          == ((Medium.all[..done].has(point.medium) and covers(pieces, point))
            or (point.medium == medium and covers(pieces[..at], point)))
      }

      if piece.media.has(medium) {
        by_period.get_or_insert((piece.days, medium), []).extend(piece.places)
      }
    }
  }

  by_period
}

fn join_media(by_period: PlacesByPeriod) -> MediaByArea {
  claim every point: Point { has_medium(result, point) == has_place(by_period, point) }

  var by_area: MediaByArea = Map()
  for (days, medium), places in by_period {
    invariant every point: Point {
      has_medium(by_area, point) == any key, held in by_period {
        not _rest.has(key)
          and is_in(point.day, key.0)
          and key.1 == point.medium
          and is_in_any(point.place, held)
      }
    }

    by_area.get_or_insert((days, spans.merged(places)), []).push(medium)
  }

  by_area
}
