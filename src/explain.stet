// Turns what is open and what is blocked into the rows of a reply.
import ./atlas { Atlas }
import ./names { Name }
import ./notation
import ./rejection { Rejection }
import ./reply { Reply }
import ./rights { Obstacle, Proposal, Reason, reports, Right }
import ./scopes { covers, Medium, Point, Scope }
import ./spans { is_in, is_in_any, Span }
import ./subtraction { Piece }

// Clearance yields small pieces, and many of them usually join into one row.
pub const max_pieces = 20_000
const max_rows = 1_000

// What one row says. With no reason, the scope is open.
pub data Finding { picture: Name, reason: Reason?, scope: Scope }

// Every finding is exact, but there may be too many to send them all.
pub type Explanation {
  pub readonly findings: List<Finding> = [],
  pub readonly is_cut_short: Bool = false,
}
  claim @findings.size <= 1_000

pub fn Explanation.new() -> Explanation { Explanation {} }

// Explains both what's blocked of a proposal and what's open.
pub fn clearance(take held: List<Right>, picture: Name, proposal: Proposal) -> Explanation {
  // **Explanations.** All that it says is true, and it leaves nothing out unless it's cut short.
  claim every name: Name, point: Point, reason: Reason? {
    is_true = name == picture and rights.is_true_finding(old held, proposal, point, reason)
    if result.says(name, point, reason) { is_true } else { result.is_cut_short or not is_true }
  }

  claim if result.is_cut_short {
    result.findings.size == 1_000
      or rights.obstacles(old held, proposal, 20_000).size > 20_000
      or rights.openings(old held, proposal, 20_000).size > 20_000
  }

  // The openings are found first, so that the obstacles can take the rights' memory.
  openings = rights.openings(held, proposal, max_pieces)
  var explanation = Explanation()
  explanation.add_obstacles(picture, rights.obstacles(held, proposal, max_pieces))
  explanation.add_openings(picture, openings)
  explanation
}

pub spec fn Explanation.says(self, picture: Name, point: Point, reason: Reason?) -> Bool {
  any finding in @findings {
    finding.picture == picture and finding.reason == reason and finding.scope.has(point)
  }
}

pub fn Explanation.rows(self, atlas: Atlas) -> List<Text> {
  @findings.map(finding => {
    word = finding.reason?.word else "open"
    "{finding.picture} {word} {notation.scope_text(atlas, finding.scope)}"
  })
}

// Returns the scopes that it says are embargoed or have no grant.
pub fn Explanation.barred(self) -> List<Scope> {
  claim every point: Point {
    covers(result, point) == any picture: Name {
      @says(picture, point, :no_grant) or @says(picture, point, :embargo)
    }
  }

  @findings
    .filter(finding => finding.reason is some(:no_grant | :embargo))
    .map(finding => finding.scope)
}

// Marks a summary if some rows may be missing.
pub fn Explanation.summary(self, words: Str) -> Text {
  if @is_cut_short { "{words} more" } else { words }
}

pub fn Explanation.refusal(self, atlas: Atlas) -> Reply {
  claim result.rows == @rows(atlas)
  claim result.status
    == "ERR blocked nothing was recorded{if @is_cut_short { " more" } else { "" }}"

  reply.rejected(Rejection(:blocked, @summary("nothing was recorded")), @rows(atlas))
}

// Whether it has begun to leave rows out, so that there's no point in working out more.
pub fn Explanation.is_full(self) -> Bool { @is_cut_short and @findings.size == max_rows }

// For both of these, the pieces are complete, or come from a call whose limit was `max_pieces`.
fn Explanation.add_openings(edit self, picture: Name, take openings: List<Piece>) {
  claim every name: Name, point: Point, reason: Reason? {
    @adds(
      old self,
      name,
      point,
      reason,
      name == picture and reason is none and subtraction.any_piece_has(old openings, point),
    )
  }

  claim @counts(old self, old openings.size)

  if openings.size > max_pieces { @is_cut_short = true }
  openings.truncate(max_pieces)
  pieces = subtraction.into_scopes(openings)
  @add_findings(picture, none, scopes.lend(pieces))
}

pub fn Explanation.add_obstacles(edit self, picture: Name, obstacles: [Obstacle]) {
  claim every name: Name, point: Point, reason: Reason? {
    @adds(
      old self,
      name,
      point,
      reason,
      name == picture and reason is some(why) and reports(obstacles, point, why),
    )
  }

  claim @counts(old self, obstacles.size)

  if obstacles.size > max_pieces { @is_cut_short = true }
  for at, reason in Reason.all {
    invariant every name: Name, point: Point, shown: Reason? {
      @adds(
        old self,
        name,
        point,
        shown,
        name == picture
          and shown is some(why)
          and Reason.all[..at].has(why)
          and reports(obstacles, point, why),
      )
    }

    invariant @counts(old self, obstacles.size)

    pieces = scopes_for(obstacles, reason)
    @add_findings(picture, reason, pieces.first_items(max_pieces))
  }
}

fn scopes_for(obstacles: [Obstacle], reason: Reason) -> List<read Scope> {
  claim result.size <= obstacles.size
  claim every point: Point { covers(result, point) == reports(obstacles, point, reason) }

  obstacles.filter_map(obstacle => if obstacle.reason == reason {
    some(obstacle.scope)
  } else {
    none
  })
}

// It goes on saying what it did, and says more only if that's due. It says all that's due, unless
// it's cut short.
pub spec fn Explanation.adds(
  self,
  before: Explanation,
  picture: Name,
  point: Point,
  reason: Reason?,
  is_due: Bool,
) -> Bool {
  if before.says(picture, point, reason) or (is_due and not @is_cut_short) {
    @says(picture, point, reason)
  } else {
    is_due or not @says(picture, point, reason)
  }
}

// Whether it's cut short when it has to be, and otherwise only when it has no room for a row.
pub spec fn Explanation.counts(self, before: Explanation, pieces: Int) -> Bool {
  @findings.size >= before.findings.size
    and if before.is_cut_short or pieces > 20_000 {
      @is_cut_short
    } else {
      not @is_cut_short or @findings.size == 1_000
    }
}

fn Explanation.add_findings(edit self, picture: Name, reason: Reason?, pieces: [read Scope]) {
  claim every name: Name, point: Point, shown: Reason? {
    @adds(
      old self,
      name,
      point,
      shown,
      name == picture and shown == reason and covers(pieces, point),
    )
  }

  claim @counts(old self, 0)

  // One period is joined at a time, which takes little memory, and stops at the last row.
  periods = periods_of(pieces)
  for at, days in periods {
    invariant every name: Name, point: Point, shown: Reason? {
      @says(name, point, shown)
        == ((old self).says(name, point, shown)
          or (name == picture
            and shown == reason
            and any piece in pieces { periods[..at].has(piece.days) and piece.has(point) }))
    }

    if not @add_rows(picture, reason, joined(pieces.filter(piece => piece.days == days), days)) {
      @is_cut_short = true
      return
    }
  }
}

fn periods_of(pieces: [read Scope]) -> List<Span> {
  claim every piece in pieces { result.has(piece.days) }

  var periods = pieces.map(piece => piece.days)
  periods.sort_by(days => (days.start, days.end))
  periods.dedup()
  periods
}

// Returns false if there's no room for them all.
fn Explanation.add_rows(edit self, picture: Name, reason: Reason?, take rows: List<Scope>) -> Bool {
  claim @is_cut_short == old @is_cut_short and @findings.size >= old @findings.size
  claim result or @findings.size == 1_000
  claim every name: Name, point: Point, shown: Reason? {
    is_due = name == picture and shown == reason and covers(old rows, point)
    if (old self).says(name, point, shown) or (is_due and result) {
      @says(name, point, shown)
    } else {
      is_due or not @says(name, point, shown)
    }
  }

  for scope in take rows {
    if @findings.size == max_rows { return false }
    @findings.push(Finding { picture, reason, scope })
  }

  true
}

// Joins the places that share a medium, and then the media that share places.
fn joined(pieces: [read Scope], days: Span) -> List<Scope> {
  proved require every piece in pieces { piece.days == days }
  claim every point: Point { covers(result, point) == covers(pieces, point) }

  var found = List<Scope>()
  for done, medium in Medium.all {
    invariant every point: Point {
      covers(found, point) == (Medium.all[..done].has(point.medium) and covers(pieces, point))
    }

    add_medium(edit found, places_in(pieces, medium), medium, days)
  }

  found.sort_by(scope => scope.places[0].start)
  found
}

fn add_medium(edit found: List<Scope>, take places: List<Span>, medium: Medium, days: Span) {
  proved require every scope in found { scope.days == days }
  claim every scope in found { scope.days == days }
  claim every point: Point {
    covers(found, point)
      == (covers(old found, point)
        or (is_in_any(point.place, old places)
          and point.medium == medium
          and is_in(point.day, days)))
  }

  if places.is_empty() { return }
  if found.find_where(scope => scope.places == places) is some(at) {
    found[at].media.push(medium)
  } else {
    found.push(Scope { places, media: [medium], days })
  }
}

fn places_in(pieces: [read Scope], medium: Medium) -> List<Span> {
  claim every place: Int {
    is_in_any(place, result)
      == any piece in pieces { piece.media.has(medium) and is_in_any(place, piece.places) }
  }

  var places = List<Span>()
  for piece in pieces {
    if piece.media.has(medium) { places.extend(piece.places) }
  }

  places = spans.merged(places)
  places.shrink_to_fit()
  places
}
