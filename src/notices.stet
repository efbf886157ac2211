// The commands that tell customers of their pulled uses, and take their word that they've seen
// them.
import ./listings
import ./names { Name }
import ./register { Entry, RightId }
import ./rejection { Rejection }
import ./reply { Reply }
import ./rights { Proposal, Right }
import ./scopes { Scope }
import ./sessions
import ./standings
import ./state { State }

pub type Viewer = staff | customer(Name)

// Whether this is a use, and the viewer may see it.
pub spec fn Viewer.may_see(self, right: Right) -> Bool {
  right.kind is :use(user, _, _) and (self is :staff or self == :customer(user))
}

// ## Listing

pub fn list(state: State, viewer: Viewer, after: RightId) -> Reply {
  spec listed = pulled_uses(state, viewer, after)
  claim result.status == if listed.size > 100 { "OK more" } else { "OK end" }
  claim result.rows.size == min(listed.size, 100)
    and every at, row in result.rows { row == listings.standing_row(state, listed[at]) }

  listings.page_of_entries(state, pulled_uses(state, viewer, after))
}

// Whether the entry belongs on this page or a later one.
spec fn is_due(state: State, viewer: Viewer, after: RightId, entry: Entry) -> Bool {
  state.register.has_entry(entry)
    and viewer.may_see(entry.right)
    and entry.id > after
    and standings.of(state, entry) is :pulled
}

// Whether each of these is due, and they're in order.
spec fn are_due(state: State, viewer: Viewer, after: RightId, listed: [Entry]) -> Bool {
  listed.size <= 101
    and (every entry in listed { is_due(state, viewer, after, entry) })
    and every j in 0..listed.size {
      every i in 0..j { listed[i].id < listed[j].id }
    }
}

// Whether the number is listed, or comes after a full page.
spec fn reaches(listed: [Entry], id: RightId) -> Bool {
  (any entry in listed { entry.id == id }) or (listed.size == 101 and listed[100].id < id)
}

spec fn skips_none(state: State, viewer: Viewer, after: RightId, listed: [Entry]) -> Bool {
  every entry: Entry {
    if is_due(state, viewer, after, entry) { reaches(listed, entry.id) }
  }
}

// Returns a page of uses and one extra, which shows that there's another page. The uses come by
// customer and picture, and not by number, so it keeps the lowest that it has met.
fn pulled_uses(state: State, viewer: Viewer, after: RightId) -> List<Entry> {
  claim are_due(state, viewer, after, result) and skips_none(state, viewer, after, result)

  var lowest = List<Entry>()
  for row in state.register.uses(if viewer is :customer(name) { name } else { none }) {
    (picture, id) = row.key()
    if id <= after { continue }
    if lowest.get(listings.page_size) is some(extra) and extra.id < id { continue }
    entry = Entry { picture, id, right: row.value() }
    if standings.judge(state, entry) is :pulled { keep_if_low(edit lowest, entry) }
  }

  lowest
}

fn keep_if_low(edit lowest: List<Entry>, take entry: Entry) {
  at = lowest.partition_point(kept => kept.id < entry.id)
  lowest.insert(at, entry)
  lowest.truncate(listings.page_size + 1)
}

// ## Explaining

// What one reply to NOTICE showed as barred. Only `show` makes one.
pub type Notice { picture: Name, id: RightId, barred: List<Scope> }

// Returns the use, and the terms that it was recorded on. Someone else's use gets the same refusal
// as a number that was never given out.
fn find_use(state: State, viewer: Viewer, picture: Name, id: RightId) -> (Entry, Proposal) {
  if state.register.entry(picture, id) is some(entry)
      and entry.right.kind is :use(customer, is_exclusive, _)
      and (viewer is :staff or viewer == :customer(customer)) {
    return (entry, Proposal { customer, scope: entry.right.scope, is_exclusive })
  }

  fail Rejection(:missing, "{picture} has no use {Int(id)}")
}

// No other customer's use or deal can stand in a recorded use's way. So the grants and embargoes
// give the rows that CHECK would, and the picture's other uses needn't be read.
pub fn show(state: State, viewer: Viewer, picture: Name, id: RightId) -> (Reply, Notice) {
  (use, terms) = find_use(state, viewer, picture, id)
  explanation = sessions.explain_check(state.register.permissions_of(picture), picture, terms)
  standing = standings.judge(state, use)
  barred = explanation.findings
    .filter(finding => finding.reason is some(:no_grant | :embargo))
    .map(finding => finding.scope)
  response = reply.ok(explanation.summary(standing.name), explanation.rows(state.atlas))
  (response, Notice { picture, id, barred })
}

// ## Acknowledging

// Fails if the ACK is refused, and returns false if the use is acknowledged already.
pub fn judge_ack(
  state: State,
  customer: Name,
  picture: Name,
  id: RightId,
  last_notice: Notice?,
) -> Bool {
  (use, _) = find_use(state, :customer(customer), picture, id)
  match standings.judge(state, use) {
    :cleared =>
      fail Rejection(:missing, "use {Int(id)} is cleared, so there's nothing to acknowledge")
    :acknowledged => false
    :pulled => {
      if last_notice is some(notice)
          and notice.picture == picture
          and notice.id == id
          and rights.bar_only(
            state.register.permissions_of(picture),
            use.right.scope,
            notice.barred,
          ) {
        return true
      }

      fail Rejection(:first, "see all that's barred with NOTICE {picture} {Int(id)}")
    }
  }
}

pub fn acknowledge(
  edit state: State,
  customer: Name,
  picture: Name,
  id: RightId,
  last_notice: Notice?,
) -> Reply {
  if judge_ack(state, customer, picture, id, last_notice) {
    state.acknowledgements.add((picture, id))
  }

  reply.ok()
}
