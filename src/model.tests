// Compares the replies with a slow, plain model, which is written from SPEC.md and calls none of
// the server's code. The model has no spans: it lists every country, medium and day.
import random
import ./edits
import ./names { Name }
import ./notices { Notice }
import ./orders
import ./proposals
import ./protocol
import ./queries
import ./register { RightId }
import ./reply { Reply }
import ./rights { Proposal }
import ./search { Search }
import ./sessions { Session }
import ./state { State }

// A country, a medium and a day in March, or `ever_after`.
type Cell = (Text, Text, Int)

// Periods are drawn to end before this day of March, or to have no end.
const last_day = 24
const ever_after = 99

data Fact {
  picture: Text,
  cells: Set<Cell>,
  is_grant: Bool = false,
  is_embargo: Bool = false,
  customer: Text? = none,
  is_exclusive: Bool = false,
  is_use: Bool = false,
}

// A run makes these divisions as it goes, so older rights are judged against newer territories.
const divisions: [(Str, Str)] = [
  ("world", "europe,us"),
  ("europe", "fr,de,uk"),
  ("uk", "england,wales"),
]

fn countries_in(territory: Str) -> List<Text> {
  match territory {
    "world" => ["fr", "de", "england", "wales", "us"]
    "europe" => ["fr", "de", "england", "wales"]
    "uk" => ["england", "wales"]
    else => [territory]
  }
}

fn days_in(period: Str) -> List<Int> {
  [first, last] = period.split_text("..") else panic("{period} isn't a period")
  start = day_of_march(first)
  end = if last == "" { last_day } else { day_of_march(last) }
  days = List.filled_by(end - start + 1, i => start + i)
  if last == "" { days + [ever_after] } else { days }
}

fn day_of_march(date: Str) -> Int {
  date.strip_prefix("2027-03-")?.to_int() else panic("{date} isn't in March")
}

// Expands a scope, as it's written in a request or a reply.
fn cells_in(scope: Str) -> Set<Cell> {
  [places, media, period] = scope.words().list() else panic("{scope} isn't a scope")
  var cells = Set<Cell>()
  for country in places.split(',').list().flat_map(countries_in) {
    for medium in media.split(',') {
      for day in days_in(period) { _ = cells.add((country, medium, day)) }
    }
  }

  cells
}

// Each is a picture, a word such as "embargo" or "open", and a cell.
type Findings = Set<(Text, Text, Cell)>

// Judges each cell of a wanted use or deal.
fn judge(facts: Map<Int, Fact>, wanted: Fact) -> Findings {
  var findings: Findings = Set()
  for cell in wanted.cells {
    here = facts.values().filter(fact => fact.picture == wanted.picture and fact.cells.has(cell))
    others = here.filter(fact => fact.customer is not none and fact.customer != wanted.customer)
    var words = List<Text>()
    if not here.any(fact => fact.is_grant) { words.push("no-grant") }
    if here.any(fact => fact.is_embargo) { words.push("embargo") }
    if others.any(fact => fact.is_exclusive) { words.push("exclusive") }
    if wanted.is_exclusive and others.any(fact => not fact.is_exclusive) { words.push("in-use") }
    if words.is_empty() { words.push("open") }
    for word in words { _ = findings.add((wanted.picture, word, cell)) }
  }

  findings
}

fn verdict_of(findings: Findings) -> Text {
  open = findings.count(finding => finding.1 == "open")
  if open == findings.size { "cleared" } else if open > 0 { "partial" } else { "blocked" }
}

fn findings_in(response: Reply) -> Findings {
  var findings: Findings = Set()
  for line in response.rows {
    [picture, word, places, media, period] = line.words().list() else continue
    for cell in cells_in("{places} {media} {period}") { _ = findings.add((picture, word, cell)) }
  }

  findings
}

// Reads the rows of a receipt or of a list of rights, by their numbers.
fn facts_in(response: Reply) -> Map<Int, Fact> {
  var facts = Map<Int, Fact>()
  for line in response.rows {
    words = line.words().list()
    [id, picture, places, media, period, kind, ..] = words else continue
    facts[id.to_int() else panic("{id} isn't a number")] = Fact {
      picture,
      cells: cells_in("{places} {media} {period}"),
      is_grant: kind == "grant",
      is_embargo: kind == "embargo",
      customer: words.get(6),
      is_exclusive: kind is "deal" | "exclusive-use",
      is_use: kind is "shared-use" | "exclusive-use",
    }
  }

  facts
}

fn status_of(response: Reply) -> Text { response.status }

// The server's state and the model's, side by side.
type Pair {
  rng: random.Rng,
  state: State = State {},
  facts: Map<Int, Fact> = Map(),
  last_id: Int = 0,
  territories: List<Text> = ["world"],
  divisions_made: Size = 0,
  sent_by_staff: List<Text> = [],  // scopes, including those of rights that are gone
  acknowledged: Set<Int> = Set(),
  last_shown: Map<Text, Shown> = Map(),  // by customer
  acks_saved: Int = 0,
}

// A customer's last notice, as the server and the model have it.
data Shown { notice: Notice, id: Int, barred: Set<Cell> }

fn Pair.one_of(edit self, choices: [Str]) -> Text { choices[@rng.below(choices.size)] }

fn Pair.any_scope(edit self, max_days: Int) -> Text {
  // The second territory is never one of the two largest, unless those are all that there is.
  count = @territories.size
  smaller = min(2, count - 1)
  places = "{@territories[@rng.below(count)]},{@territories[smaller + @rng.below(count - smaller)]}"
  period = @any_period(max_days)
  "{places} {@one_of(["print", "web", "web,print"])} {period}"
}

fn Pair.any_period(edit self, max_days: Int) -> Text {
  first = 10 + @rng.below(6)
  last = if @rng.below(8) == 0 { "" } else { "2027-03-{first + @rng.below(max_days)}" }
  "2027-03-{first}..{last}"
}

// Writes a scope backward, and with the parts in place of each territory that has been divided.
fn Pair.respell(self, scope: Str) -> Text {
  [places, media, period] = scope.words().list() else panic("{scope} isn't a scope")
  parts = places.split(',').map(name => {
    Text(divisions[..@divisions_made].first_where(division => division.0 == name)?.1 else name)
  })

  "{parts.reversed().join(",")} {media.split(',').list().reversed().join(",")} {period}"
}

// Staff often send a scope that they've sent before.
fn Pair.staff_scope(edit self, max_days: Int) -> Text {
  if @rng.below(4) == 0 and @rng.choice(@sent_by_staff) is some(earlier) {
    return @respell(earlier)
  }

  scope = @any_scope(max_days)
  @sent_by_staff.push(scope)
  scope
}

fn Pair.run_edit(edit self, line: Str) -> Reply {
  :for_staff(:edit_data(command)) = protocol.parse(line) else panic("{line} isn't an edit")
  edits.run(edit @state, command)
}

fn Pair.remember(edit self, take fact: Fact) {
  @last_id += 1
  @facts[@last_id] = fact
}

fn Pair.divide_step(edit self) {
  (territory, parts) = divisions.get(@divisions_made) else return
  expect @run_edit("DIVIDE {territory} {parts}").is_ok()
  @divisions_made += 1
  for part in parts.split(',') { @territories.push(part) }
}

fn Pair.staff_step(edit self, verb: Str) {
  picture = @one_of(["p1", "p2"])
  scope = @staff_scope(if verb == "GRANT" { 9 } else { 2 })
  fact = Fact {
    picture,
    cells: cells_in(scope),
    is_grant: verb == "GRANT",
    is_embargo: verb == "EMBARGO",
  }

  if verb == "GRANT" {
    status = status_of(@run_edit("GRANT {picture} {scope}"))
    if @facts.keys().filter(id => @facts[id] == fact).min() is some(id) {
      expect status == "OK {id} already granted"
      return
    }

    expect status == "OK {@last_id + 1}"
    return @remember(fact)
  }

  if verb == "EMBARGO" {
    expect @run_edit("EMBARGO {picture} {scope}").is_ok()
    @cancel_acknowledgements(fact)
    return @remember(fact)
  }

  customer = @one_of(["herald", "globe"])
  deal = Fact { ..fact, customer, is_exclusive: true }
  var expected = judge(@facts, deal)
  expected.retain(finding => finding.1 is "exclusive" | "in-use")
  response = @run_edit("DEAL {picture} {customer} {scope}")
  expect findings_in(response) == expected
  expect response.is_ok() == expected.is_empty()
  if expected.is_empty() { @remember(deal) }
}

fn Pair.revoke_step(edit self) {
  id = @rng.below(@last_id + 1)
  fact = @facts.swap_remove(id) else return
  expect @run_edit("REVOKE {fact.picture} {id}").is_ok()
  if fact.is_grant { @cancel_acknowledgements(fact) }
}

// An acknowledgement outlasts a REDATE, unless more of its use is barred than just before.
fn Pair.redate_step(edit self) {
  embargoes = @facts.keys().filter(id => @facts[id].is_embargo)
  id = @rng.choice(embargoes).map(id => id) else return
  period = @any_period(5)
  barred_before = @use_ids().map(use => (use, @barred(@facts[use])))

  var cells = Set<Cell>()
  for (country, medium, _) in @facts[id].cells {
    for day in days_in(period) { _ = cells.add((country, medium, day)) }
  }

  @facts[id].cells = cells
  picture = @facts[id].picture
  uses =
    @facts.count((_, fact) => fact.is_use and fact.picture == picture and fact.cells.has_any(cells))
  expect status_of(@run_edit("REDATE {picture} {id} {period}")) == match uses {
    0 => "OK {id}"
    1 => "OK {id} overlaps 1 use"
    else => "OK {id} overlaps {uses} uses"
  }

  for (use, barred) in barred_before {
    if not barred.has_all(@barred(@facts[use])) { _ = @acknowledged.swap_remove(use) }
  }
}

fn Pair.cancel_acknowledgements(edit self, cause: Fact) {
  for id, fact in @facts {
    if fact.picture == cause.picture and fact.cells.has_any(cause.cells) {
      _ = @acknowledged.swap_remove(id)
    }
  }
}

// Checks, searches for and picks one picture, and returns the use that's wanted.
fn Pair.pick_step(edit self, edit session: Session) -> Fact {
  picture = @one_of(["p1", "p2"])
  scope = @any_scope(3)
  terms = @one_of(["shared", "exclusive"])
  :for_customer(:want(named, is_exclusive)) =
    protocol.parse("WANT {scope} {terms}") else panic("WANT is malformed")
  session.set_terms(proposals.want(@state, session.customer, named, is_exclusive).0)
  wanted = Fact {
    picture,
    cells: cells_in(scope),
    customer: session.customer,
    is_exclusive: terms == "exclusive",
    is_use: true,
  }

  response = proposals.check(@state, picture, session.proposal())
  expected = judge(@facts, wanted)
  expect findings_in(response) == expected
  expect status_of(response) == "OK {verdict_of(expected)}"

  var hits = List<Text>()
  for name in ["p1", "p2"] {
    verdict = verdict_of(judge(@facts, Fact { ..wanted, picture: name }))
    if verdict != "blocked" { hits.push("{name} {verdict} Goal") }
  }

  page = Search { tags: ["sport"], only_cleared: false }.page(@state, session.proposal())
  expect page.reply.rows == hits and page.reply.status == "OK end"

  _ = session.pick(@state, picture)
  wanted
}

fn Pair.order_step(edit self, order: Name) {
  var session = Session(@one_of(["herald", "globe"]))
  var uses = List<Fact>()
  for _ in 0..=@rng.below(2) {
    _ = uses.push_unique(@pick_step(edit session))  // The same pick counts once.
  }

  // A pick reserves nothing, and keeps its meaning if its territory is divided.
  match @rng.below(20) {
    0 => @divide_step()
    1 => @revoke_step()
    else => {}
  }

  verdicts = proposals.review(@state, session.customer, session.selection).rows
    .filter_map(line => if line.words().list() is [picture, verdict, ..] {
      some("{picture} {verdict}")
    } else {
      none
    })

  expect verdicts == uses.map(wanted => "{wanted.picture} {verdict_of(judge(@facts, wanted))}")

  var expected: Findings = Set()
  for wanted in uses { expected.add_all(judge(@facts, wanted)) }

  expected.retain(finding => finding.1 != "open")
  response = orders.commit(edit @state, session.customer, order, session.selection)
  if expected.is_empty() {
    expect status_of(response) == "OK {uses.size}"
    for wanted in uses { @remember(wanted) }

    expect facts_in(response).values() == uses
  } else {
    expect status_of(response) == "ERR blocked nothing was recorded"
    expect findings_in(response) == expected
  }
}

test "checks, searches, deals and commits agree with the model" {
  var pair = Pair { rng: random.new(each(0..100)) }
  for picture in ["p1", "p2"] { expect pair.run_edit("PICTURE {picture} sport Goal").is_ok() }

  // Some runs begin with the whole world undivided, and some with all of its countries.
  for _ in 0..pair.rng.below(4) { pair.divide_step() }

  for step in 0..80 {
    match pair.rng.below(21) {
      0..=6 => pair.staff_step("GRANT")
      7 => pair.staff_step("EMBARGO")
      8 => pair.staff_step("DEAL")
      9 | 10 => pair.revoke_step()
      11 => pair.divide_step()
      else => pair.order_step("order-{step}")
    }

    if pair.rng.below(8) == 0 { pair.redate_step() }
  }

  // The register holds just what the model does.
  var stored = Map<Int, Fact>()
  for picture in ["p1", "p2"] {
    for id, fact in facts_in(queries.list_rights(pair.state, picture, RightId(0))) {
      stored[id] = fact
    }
  }

  expect stored == pair.facts

  // Each run gets far enough to record some uses.
  expect pair.facts.any((_, fact) => fact.customer is not none)
}

// ## Notices

fn Pair.barred(self, use: Fact) -> Set<Cell> {
  var barred = Set<Cell>()
  for cell in use.cells {
    is_granted = @facts.any((_, fact) => fact.is_grant and reaches(fact, use.picture, cell))
    is_embargoed = @facts.any((_, fact) => fact.is_embargo and reaches(fact, use.picture, cell))
    if is_embargoed or not is_granted { _ = barred.add(cell) }
  }

  barred
}

fn reaches(fact: Fact, picture: Str, cell: Cell) -> Bool {
  fact.picture == picture and fact.cells.has(cell)
}

fn Pair.standing(self, id: Int) -> Text {
  if @barred(@facts[id]).is_empty() { return "cleared" }
  if @acknowledged.has(id) { "acknowledged" } else { "pulled" }
}

fn Pair.use_ids(self) -> List<Int> { @facts.keys().filter(id => @facts[id].is_use).sorted() }

// Reads each row of a use as its number and how it stands.
fn standings_in(response: Reply) -> List<(Int, Text)> {
  response.rows.filter_map(row => {
    words = row.words().list()
    [id, _, _, _, _, "shared-use" | "exclusive-use", _, _, ..] = words else return none
    some((try id.to_int(), Text(words.get(8) else "cleared")))
  })
}

fn Pair.notice_step(edit self, id: Int) {
  use = @facts[id]
  (picture, customer) = (names.parse_name(use.picture), names.parse_name(use.customer else ""))
  (response, notice) = notices.show(@state, :customer(customer), picture, RightId(id))
  expect findings_in(response) == judge(@facts, use)
  expect status_of(response) == "OK {@standing(id)}"

  entry = @state.register.entry(picture, RightId(id)) else panic("{id} isn't stored")
  terms = Proposal { customer, scope: entry.right.scope, is_exclusive: use.is_exclusive }
  expect response.rows == proposals.check(@state, picture, terms).rows
  @last_shown[customer] = Shown { notice, id, barred: @barred(use) }
}

fn Pair.ack_step(edit self, id: Int) {
  use = @facts[id]
  (picture, customer) = (names.parse_name(use.picture), names.parse_name(use.customer else ""))
  last = @last_shown.get(customer)
  expected = match @standing(id) {
    "cleared" => "missing"
    "acknowledged" => "OK"
    else => if last is some(shown) and shown.id == id and shown.barred.has_all(@barred(use)) {
      "OK"
    } else {
      "first"
    }
  }

  answer = Text(
    notices.acknowledge(edit @state, customer, picture, RightId(id), last?.notice).status
  ) catch reason {
    Text(reason.code.name)
  }

  expect answer == expected
  if answer == "OK" and @acknowledged.add(id) { @acks_saved += 1 }
}

fn Pair.compare_standings(self, after: Int) {
  standings = @use_ids().map(id => (id, @standing(id)))
  pictures: List<Name> = ["p1", "p2"]
  listed = pictures.flat_map(name => standings_in(queries.list_rights(@state, name, RightId(0))))
  expect listed.sorted() == standings

  pulled = standings.filter(((id, word)) => id > after and word == "pulled")
  expect standings_in(notices.list(@state, :staff, RightId(after))) == pulled
  customers: List<Name> = ["herald", "globe"]
  for customer in customers {
    expect standings_in(notices.list(@state, :customer(customer), RightId(after)))
      == pulled.filter(((id, _)) => @facts[id].customer == Text(customer))
  }
}

test "notices and acknowledgements agree with the model" {
  var pair = Pair { rng: random.new(each(0..30)) }
  for picture in ["p1", "p2"] { expect pair.run_edit("PICTURE {picture} sport Goal").is_ok() }

  for _ in 0..pair.rng.below(4) { pair.divide_step() }

  for _ in 0..16 { pair.staff_step("GRANT") }

  for step in 0..20 { pair.order_step("order-{step}") }

  for _ in 0..100 {
    // Most ACKs follow their NOTICE, though staff may have acted in between.
    chosen = pair.rng.choice(pair.use_ids()).map(id => id)
    if chosen is some(id) and pair.rng.below(4) > 0 { pair.notice_step(id) }
    match pair.rng.below(16) {
      0..=2 => pair.staff_step("GRANT")
      3 | 4 => pair.staff_step("EMBARGO")
      5..=8 => pair.revoke_step()
      9 => pair.staff_step("DEAL")
      10 => pair.divide_step()
      11..=14 => pair.redate_step()
      else => {}
    }

    if chosen is some(id) and pair.facts.has(id) and pair.rng.below(2) == 0 { pair.ack_step(id) }
    pair.compare_standings(after: pair.rng.below(2) * pair.rng.below(pair.last_id))
  }

  // Each run gets far enough to save some.
  expect pair.acks_saved > 0
}
