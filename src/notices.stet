// The commands that tell customers of their pulled uses, and take their word that they've seen
// them.
part privacy/notices

import ./explain
import ./listings
import ./names { Name }
import ./register { Entry, Key, RightId }
import ./rejection { Code, Rejection }
import ./reply { Reply }
import ./rights { Proposal, Reason, Right, Viewer }
import ./scopes { Point, Scope }
import ./standings
import ./state { State }

// ## Listing

pub fn list(state: State, viewer: Viewer, after: RightId) -> Reply {
  spec listed = pulled_uses(state, viewer, after)
  claim result.status == if listed.size > 100 { "OK more" } else { "OK end" }
  claim result.rows.size == min(listed.size, 100)
    and every at, row in result.rows { row == listings.standing_row(state, listed[at]) }

  listings.page_of_entries(state, pulled_uses(state, viewer, after))
}

// Whether the entry belongs on this page or a later one.
spec fn is_due(state: State, viewer: Viewer, after: RightId, entry: Entry) -> Bool {
  state.register.has_entry(entry)
    and viewer.may_see(entry.right)
    and entry.id > after
    and standings.of(state, entry) is :pulled
}

// Whether each of these is due, and they're in order.
spec fn are_due(state: State, viewer: Viewer, after: RightId, listed: [Entry]) -> Bool {
  is_page(listed) and every entry in listed { is_due(state, viewer, after, entry) }
}

spec fn is_page(listed: [Entry]) -> Bool {
  listed.size <= 101 and every j in 0..listed.size {
    every i in 0..j { listed[i].id < listed[j].id }
  }
}

// Whether the number is listed, or comes after a full page.
spec fn reaches(listed: [Entry], id: RightId) -> Bool {
  (any entry in listed { entry.id == id }) or (listed.size == 101 and listed[100].id < id)
}

spec fn skips_none(state: State, viewer: Viewer, after: RightId, listed: [Entry]) -> Bool {
  every entry: Entry {
    if is_due(state, viewer, after, entry) { reaches(listed, entry.id) }
  }
}

// Returns a page of uses and one extra, which shows that there's another page. The uses come by
// customer and picture, and not by number, so it keeps the lowest that it has met.
fn pulled_uses(state: State, viewer: Viewer, after: RightId) -> List<Entry> {
  claim if state.is_sound() {
    are_due(state, viewer, after, result) and skips_none(state, viewer, after, result)
  }

  var lowest = List<Entry>()
  uses = state.register.uses(viewer)
  prove every entry: Entry {
    if state.register.has_entry(entry) and viewer.may_see(entry.right) {
      uses.rows_left().has((entry.picture, entry.id))
    }
  }

  for row in take uses {
    invariant if state.is_sound() { are_due(state, viewer, after, lowest) }
    invariant every entry: Entry {
      if state.is_sound() and is_due(state, viewer, after, entry) {
        _rest.rows_left().has((entry.picture, entry.id)) or reaches(lowest, entry.id)
      }
    }

    prove viewer.may_see(row.value())
    (picture, id) = row.key()
    if id <= after { continue }
    if lowest.get(listings.page_size) is some(extra) and extra.id < id { continue }
    if state.acknowledgements.has((picture, id)) { continue }  // That's quicker than judging it.
    entry = Entry { picture, id, right: row.value() }
    prove state.register.has_entry(entry) and viewer.may_see(entry.right)
    if standings.judge(state, entry) is :pulled { keep_if_low(edit lowest, entry) }
  }

  lowest
}

fn keep_if_low(edit lowest: List<Entry>, entry: Entry) {
  claim every kept in lowest { kept == entry or (old lowest).has(kept) }
  claim if is_page(old lowest) {
    is_page(lowest) and reaches(lowest, entry.id) and every id: RightId {
      if reaches(old lowest, id) { reaches(lowest, id) }
    }
  }

  at = lowest.partition_point(kept => kept.id < entry.id)
  if lowest.get(at)?.id == entry.id { return }  // A proof can't tell that no use comes twice.
  lowest.insert(at, entry)
  lowest.truncate(listings.page_size + 1)
}

// ## Explaining

// What one reply to NOTICE showed as barred. Only `show` makes one. It may take megabytes, and
// what's frozen doesn't count toward the memory that a connection may hold.
pub type Notice { picture: Name, id: RightId, pub readonly barred: Frozen<List<Scope>> }

spec fn terms_of(right: Right) -> Proposal? {
  :use(customer, is_exclusive, _) = right.kind else return none
  Proposal { customer, scope: right.scope, is_exclusive }
}

// Returns the use, and the terms that it was recorded on. Someone else's use gets the same refusal
// as a number that was never given out.
fn find_use(state: State, viewer: Viewer, picture: Name, id: RightId) -> (Entry, Proposal) {
  claim if state.register.entry_at((picture, id)) is some(entry) and viewer.may_see(entry.right) {
    succeeds and result.0 == entry and terms_of(entry.right) == some(result.1)
  } else {
    fails Rejection(reason) and reason == Rejection(:missing, "{picture} has no use {Int(id)}")
  }

  if state.register.entry(picture, id) is some(entry)
      and entry.right.kind is :use(customer, is_exclusive, _)
      and (viewer is :staff or viewer == :customer(customer)) {
    return (entry, Proposal { customer, scope: entry.right.scope, is_exclusive })
  }

  fail Rejection(:missing, "{picture} has no use {Int(id)}")
}

// No other customer's use or deal can stand in a recorded use's way. So the grants and embargoes
// give the rows that CHECK would, and the picture's other uses needn't be read.
pub fn show(state: State, viewer: Viewer, picture: Name, id: RightId) -> (Reply, Notice) {
  spec found = state.register.entry_at((picture, id))
  claim succeeds == (found is some(use) and viewer.may_see(use.right))

  claim if succeeds and found is some(use) and terms_of(use.right) is some(terms) {
    explanation = explain.clearance(state.register.permissions_of(picture), picture, terms)
    standing = standings.of(state, use).name
    (response, notice) = result
    response.rows == explanation.rows(state.atlas)
      and response.status
        == (if explanation.is_cut_short { "OK {standing} more" } else { "OK {standing}" })
      // The notice has just what those rows call barred.
      and notice.picture == picture
      and notice.id == id
      and every point: Point {
        scopes.covers(notice.barred.value, point)
          == (explanation.says(picture, point, :no_grant)
            or explanation.says(picture, point, :embargo))
      }
  }

  // Those rows say what all of the picture's rights do.
  claim if state.register.honors_exclusives()
      and found is some(use)
      and terms_of(use.right) is some(terms) {
    every point: Point, reason: Reason? {
      rights.is_true_finding(state.register.permissions(picture), terms, point, reason)
        == rights.is_true_finding(state.register.held(picture), terms, point, reason)
    }
  }

  (use, terms) = find_use(state, viewer, picture, id)
  explanation = explain.clearance(state.register.permissions_of(picture), picture, terms)
  standing = standings.judge(state, use)
  response = reply.ok(explanation.summary(standing.name), explanation.rows(state.atlas))
  (response, Notice { picture, id, barred: Frozen.of(explanation.barred()) })
}

// ## Acknowledging

type Ruling = refuse(Code) | repeat | save

spec fn ruling(state: State, customer: Name, key: Key, last_notice: Notice?) -> Ruling {
  use = state.register.entry_at(key) else return :refuse(:missing)
  if not register.is_use_by(use.right, customer) { return :refuse(:missing) }
  match standings.of(state, use) {
    :cleared => :refuse(:missing)
    :acknowledged => :repeat
    :pulled => if was_shown(state, use, last_notice) { :save } else { :refuse(:first) }
  }
}

spec fn was_shown(state: State, use: Entry, last_notice: Notice?) -> Bool {
  last_notice is some(notice)
    and notice.picture == use.picture
    and notice.id == use.id
    and rights.covers_barred(state.register.held(use.picture), use.right.scope, notice.barred.value)
}

// Fails if the ACK is refused, and returns false if the use is acknowledged already.
pub fn judge_ack(
  state: State,
  customer: Name,
  picture: Name,
  id: RightId,
  last_notice: Notice?,
) -> Bool {
  claim match ruling(state, customer, (picture, id), last_notice) {
    :refuse(code) => fails Rejection(reason) and reason.code == code
    :repeat => succeeds and not result
    :save => succeeds and result
  }

  (use, _) = find_use(state, :customer(customer), picture, id)
  match standings.judge(state, use) {
    :cleared =>
      fail Rejection(:missing, "use {Int(id)} is cleared, so there's nothing to acknowledge")
    :acknowledged => false
    :pulled => {
      if last_notice is some(notice)
          and notice.picture == picture
          and notice.id == id
          and rights.bar_only(
            state.register.permissions_of(picture),
            use.right.scope,
            notice.barred.value,
          ) {
        return true
      }

      fail Rejection(:first, "see all that's barred with NOTICE {picture} {Int(id)}")
    }
  }
}

pub fn acknowledge(
  edit state: State,
  customer: Name,
  picture: Name,
  id: RightId,
  last_notice: Notice?,
) -> Reply {
  spec key = (picture, id)
  claim match ruling(old state, customer, key, last_notice) {
    :refuse(code) => fails Rejection(reason) and reason.code == code and identical(state, old state)
    :repeat => succeeds and result.status == "OK" and identical(state, old state)
    :save => succeeds and result.status == "OK"
  }

  claim if (old state).is_sound() { state.is_sound() and (fails or state.is_acknowledged(key)) }

  // It permits nothing, and only acknowledges a use of the customer's that they were shown.
  claim identical(state, State { ..old state, acknowledgements: state.acknowledgements })
  claim every other: Key {
    if state.is_acknowledged(other) != (old state).is_acknowledged(other) {
      other == key
        and state.register.entry_at(key) is some(use)
        and register.is_use_by(use.right, customer)
        and was_shown(state, use, last_notice)
    }
  }

  if judge_ack(state, customer, picture, id, last_notice) {
    state.acknowledgements.add((picture, id))
  }

  reply.ok()
}
