// Handles one connection. A write gets its reply only once it's safely on disk, and a read sees
// only what's on disk.
import cores
import error
import net
import runtime
import serving
import tasks
import server/listener
import server/rules
import ./access { Accounts, User }
import ./edits
import ./names { Name }
import ./notices { Notice }
import ./orders { Outcome }
import ./protocol { CustomerRequest, Edit, StaffRequest, ViewerRequest }
import ./queries
import ./register { Pick, RightId }
import ./rejection { Rejection }
import ./reply { Reply }
import ./rights { Viewer }
import ./search { Search }
import ./sessions { Session }
import ./state { database, State }

const max_login_size = 1_024
const max_line_size = 16_384
const max_read_time = 30s
const max_wait_for_memory = 60s  // longer than any read may take
const send_size = 8_192

// An editor may think for a while, and a selection ends with its connection.
const session_idle_timeout = 30m

pub const options: listener.Options = listener.Options {
  request_read_timeout: 30s,
  shutdown_timeout: 4s,
  memory_per_connection: 128 << 10,  // enough for the longest line and the largest selection
}

type Client = staff | customer(Session)

spec fn Client.is_seen_as(self, viewer: Viewer) -> Bool {
  match self {
    :staff => viewer is :staff
    :customer(session) => viewer is :customer(name) and name == session.customer
  }
}

pub fn handle_connection(edit connection: listener.Connection, accounts: Accounts) {
  connection.mark_idle()  // A shutdown doesn't wait for a connection that is between requests.
  first_line = connection.read_line(max_login_size)

  // A stranger may be speaking another protocol, so their later lines mustn't run as commands.
  user = accounts.identify(connection.socket, protocol.parse_login(first_line)) catch reason {
    return send(edit connection, reply.rejected(reason))
  }

  send(edit connection, greeting(user))
  connection.idle_timeout = session_idle_timeout
  var client: Client = if user is :customer(name) { :customer(Session(name)) } else { :staff }
  loop {
    connection.mark_idle()
    line = connection.read_line(max_line_size)
    connection.flush()  // Earlier replies are held back if this line came with their requests.
    response = respond(edit client, accounts, line) catch reason { reply.rejected(reason) }
    send(edit connection, response)
    if response.is_last { return }
  }
}

// A reply may be megabytes long, and there may be no memory for a copy of it.
fn send(edit connection: listener.Connection, response: Reply) {
  var text = ""
  for row in response.rows {
    text.add("* {row}\n")
    if text.size >= send_size {
      connection.send(text)
      text.clear()
    }
  }

  text.add("{response.status}\n")
  connection.send(text)
}

pub fn send_goodbye(socket: net.Conn, reason: listener.EndReason) {
  match reason {
    :full => _ = Net.write(socket, "ERR full the server has no room for this connection\n")
    :too_long => _ = Net.write(socket, "ERR bad that line is too long\n")
    :draining | :idle | :stopped(_) | :closed | :aborted => {}
  }
}

fn greeting(user: User) -> Reply {
  match user {
    :staff(name) => reply.ok("staff {name}")
    :customer(name) => reply.ok("customer {name}")
  }
}

fn respond(edit client: Client, accounts: Accounts, line: [u8]) -> Reply {
  // **Staff only.** main.stet has the claims that there's no other way to these commands.
  claim before respond_to_staff(_, _) { old client is :staff }

  // No request changes who the client is.
  claim (client is :staff) == (old client is :staff)
  claim if old client is :customer(was) {
    client is :customer(now) and now.customer == was.customer
  }

  // **Terms.** They come from the last WANT, so there are none if it was refused. No other line
  // touches them.
  claim if old client is :customer(was) and client is :customer(now) {
    if protocol.verb_of(line) is not some(:want) {
      now.wanted == was.wanted
    } else if succeeds {
      now.wanted is some(terms) and any sessions.want(state, _, scope, is_exclusive) returned _ {
        scope.means(state.atlas, terms.scope) and terms.is_exclusive == is_exclusive
      }
    } else {
      now.wanted is none
    }
  }

  // A WANT keeps the selection and the search, even if it's refused.
  claim if old client is :customer(was) and protocol.verb_of(line) is some(:want) {
    client is :customer(now)
      and now.selection == was.selection
      and now.unfinished_search == was.unfinished_search
  }

  // **Notices.** The session has what the last NOTICE that succeeded showed.
  claim if old client is :customer(was) and client is :customer(now) {
    if succeeds and protocol.verb_of(line) is some(:notice) {
      any notices.show(_, _, _, _) returned shown {
        identical(result, shown.0) and now.last_notice == some(shown.1)
      }
    } else {
      now.last_notice == was.last_notice
    }
  }

  // This comes before anything that could refuse the line.
  if protocol.verb_of(line) is some(:want) and edit client is :customer(session) {
    session.clear_terms()
  }

  match protocol.parse(line) {
    :query(query) => contain(() => queries.run(database.state(), query))
    :for_staff(request) => {
      if client is not :staff { fail Rejection(:denied, "that's for staff") }
      respond_to_staff(accounts, request)
    }
    :for_customer(request) => {
      if edit client is :customer(session) { return respond_to_customer(edit session, request) }
      fail Rejection(:denied, "that's for customers")
    }
    :for_viewer(request) => respond_to_viewer(edit client, request)
    :quit => reply.goodbye()
  }
}

fn respond_to_viewer(edit client: Client, request: ViewerRequest) -> Reply {
  // A customer asks only as themselves.
  claim before notices.list(_, asker, after) {
    (old client).is_seen_as(asker) and request == :list_notices(after)
  }

  claim before notices.show(_, asker, picture, id) {
    (old client).is_seen_as(asker) and request == :show_notice(picture, id)
  }

  // The terms, the search and the selection are left alone.
  claim if old client is :customer(was) {
    client is :customer(now)
      and now.wanted == was.wanted
      and now.unfinished_search == was.unfinished_search
      and now.selection == was.selection
  }

  viewer: Viewer = if client is :customer(session) { :customer(session.customer) } else { :staff }
  match request {
    :list_notices(after) => long_read(state => notices.list(state, viewer, after))
    :show_notice(picture, id) => {
      (response, notice) = read(state => notices.show(state, viewer, picture, id))
      if edit client is :customer(session) { session.last_notice = notice }
      response
    }
  }
}

fn respond_to_staff(accounts: Accounts, request: StaffRequest) -> Reply {
  claim before edits.run(_, command) { request == :edit_data(command) }

  match request {
    :list_rights(picture, after) => read(state => queries.list_rights(state, picture, after))
    :edit_data(command) => {
      // A deal for a misspelled customer would shut out the very one that it was meant for.
      if command is :deal(_, customer, _) { accounts.check_customer_exists(customer) }
      run_edit(command)
    }
  }
}

// Other clients' reads may have the memory that an urgent change needs, but not for long.
fn run_edit(command: Edit) -> Reply {
  is_urgent = edits.is_urgent(command)
  deadline = Clock.monotonic() + max_wait_for_memory
  loop {
    return change(state => edits.run(edit state, command), is_urgent) catch reason {
      may_wait = is_urgent and reason.code is :busy and Clock.monotonic() < deadline
      if not may_wait or tasks.sleep(20ms) is not :woke { fail reason }
      continue
    }
  }
}

fn respond_to_customer(edit session: Session, request: CustomerRequest) -> Reply {
  // A customer commits their own selection, and reads only their own orders.
  claim before orders.commit(_, customer, _, picks) {
    customer == old session.customer and picks == old session.selection
  }

  // A commit that's refused keeps the selection, in order, apart from what its order holds already.
  claim if request is :commit(_) {
    if fails {
      identical(session, old session)
    } else {
      any commit(_, _, _) returned outcome {
        identical(result, outcome.reply)
          and session.selection
            == if result.is_ok() {
              []
            } else {
              (old session.selection).filter(pick => not outcome.repeats.has(pick))
            }
      }
    }
  }

  claim before orders.show(_, customer, _) { customer == old session.customer }
  claim before sessions.review(_, customer, picks) {
    customer == old session.customer and picks == old session.selection
  }

  // A customer acknowledges only as themselves, and only by this connection's notice.
  claim before acknowledge(customer, picture, id, notice) {
    customer == old session.customer
      and notice == old session.last_notice
      and request == :acknowledge(picture, id)
  }

  claim if request is :acknowledge(_, _) { identical(session, old session) }

  // Checks and pages are judged by the terms that are in force.
  claim before sessions.check(_, _, terms) { terms == (old session).proposal() }
  claim before Search.page(_, _, terms) { terms == (old session).proposal() }

  // Each command is given what the request named.
  claim before sessions.want(_, _, scope, is_exclusive) { request == :want(scope, is_exclusive) }
  claim before sessions.check(_, picture, _) { request == :check(picture) }
  claim before Session.pick(_, _, picture, _) { request == :pick(picture) }
  claim before orders.commit(_, _, order, _) { request == :commit(order) }
  claim before orders.show(_, _, order) { request == :show_order(order) }

  claim before Search.page(search, _, _) {
    request == :search(search)
      or (request is :next_page and old session.unfinished_search == search)
  }

  match request {
    :want(scope, is_exclusive) => {
      (terms, response) =
        contain(() => sessions.want(database.state(), session.customer, scope, is_exclusive))
      session.set_terms(terms)
      response
    }
    :search(search) => turn_page(edit session, search)
    :next_page => {
      search = session.unfinished_search else fail Rejection(:first, "no SEARCH has pages left")
      turn_page(edit session, search)
    }
    :check(picture) => {
      proposal = session.proposal()
      long_read(state => sessions.check(state, picture, proposal))
    }
    :pick(picture) => session.pick(database.state(), picture, may_grow(session))
    :drop(picture) => session.drop(picture)
    :review => long_read(state => sessions.review(state, session.customer, session.selection))
    :commit(order) => {
      outcome = commit(session.customer, order, session.selection)
      if outcome.reply.is_ok() {
        session.clear_selection()
      } else {
        session.unpick(outcome.repeats)
      }

      outcome.reply
    }
    :show_order(order) => read(state => orders.show(state, session.customer, order))
    :acknowledge(picture, id) => acknowledge(session.customer, picture, id, session.last_notice)
  }
}

// Explaining a refusal can take long, and a customer may ask again and again. So the order is first
// tried on a copy of the data, where it holds nobody up. The change then judges it afresh.
fn commit(customer: Name, order: Name, picks: [Pick]) -> Outcome {
  claim before orders.submit(_, who, name, selection) {
    who == customer and name == order and selection == picks
  }

  claim if succeeds {
    any orders.submit(_, _, _, _) returned outcome { identical(outcome, result) }
  }

  // The trial saves nothing, so only the change may say OK.
  claim if succeeds and result.reply.is_ok() {
    any change<Outcome>(_, _) returned saved { identical(saved, result) }
  }

  trial = long_read(state => {
    var draft = copy state

    // allow(lost-edit): this is a dry run
    orders.submit(edit draft, customer, order, picks)
  })

  if not trial.reply.is_ok() { return trial }
  change(state => orders.submit(edit state, customer, order, picks))
}

// Like a commit, an ACK is judged before it takes its turn, and again in it. One that has nothing
// to save holds nobody up, and works when the store is full.
fn acknowledge(customer: Name, picture: Name, id: RightId, last_notice: Notice?) -> Reply {
  claim before notices.acknowledge(_, who, name, number, notice) {
    who == customer and name == picture and number == id and notice == last_notice
  }

  // OK means that the change was saved, or that the saved data had the acknowledgement already.
  claim if succeeds {
    change returned _ or notices.judge_ack(_, customer, picture, id, _) returned false
  }

  is_new = read(state => notices.judge_ack(state, customer, picture, id, last_notice))
  if not is_new { return reply.ok() }

  // The store takes so small a change even when it's full, but its reserve is for urgent ones.
  if is_store_full() { fail no_room() }
  change(state => notices.acknowledge(edit state, customer, picture, id, last_notice))
}

fn turn_page(edit session: Session, search: Search) -> Reply {
  proposal = session.proposal()
  page = long_read(state => search.page(state, proposal))
  session.unfinished_search = page.rest
  page.reply
}

// ## Reading and changing the data

// Runs `work` in a task of its own, so that running out of memory doesn't end the connection.
fn contain<T: Copy + Owned>(work: concurrent fn() -> T fails Rejection) -> T {
  tasks.isolated(work) catch tasks.StopReport(report) {
    if report.reason is :panic | :cpu { panic("a request was stopped: {report}") }
    if report.had_side_effect { fail unsure() }
    fail if report.reason is :memory { rejection.short_of_memory() } else { out_of_time() }
  }
}

// A session is in its connection's own task, which would be stopped if it outgrew its share of
// memory. Any task may have 64 KB, but its buffers can take most of that. The share is only an
// estimate, so this leaves a wide margin.
fn may_grow(session: Session) -> Bool {
  in_use = runtime.read(:memory) else return true
  limit = runtime.read(:memory_limit) else return true
  bytes = session.bytes_held()
  bytes < 8 << 10 or serving.may_hold(in_use, limit) >= (128 << 10) + 2 * bytes
}

// The store stops growing when the data and the code have three quarters of the memory.
fn is_store_full() -> Bool {
  in_data = runtime.read(:memory_long_lived) else return false
  in_code = runtime.read(:code_memory) else 0
  limit = runtime.read(:memory_limit) else return false
  in_data + in_code >= limit / 4 * 3
}

fn no_room() -> Rejection { Rejection(:full, "the server has no room to save it") }

fn out_of_time() -> Rejection {
  Rejection(:busy, "that took too long, so try again or ask for less")
}

fn unsure() -> Rejection { Rejection(:unsure, "it may or may not have been saved") }

// Runs `look` on the data as it is now, while other clients go on being served.
fn read<T: Copy + Owned>(look: pure fn(State) -> T fails Rejection uses nothing) -> T {
  state = database.state()
  contain(() => cores.compute(() => look(state)) else fail out_of_time())
}

// For a read whose work grows with the number of pictures or uses.
fn long_read<T: Copy + Owned>(look: pure fn(State) -> T fails Rejection uses nothing) -> T {
  tasks.limit_waits(max_read_time, () => read(look))
}

// Runs `apply` as one transaction, and waits until its edits are on disk. If it fails, they're
// discarded. An urgent change may use the room that the store keeps in reserve.
fn change<T: Copy + Owned>(
  apply: pure fn(edit State) -> T fails Rejection uses nothing,
  is_urgent: Bool = false,
) -> T {
  contain(
    () => database.change(rules.no_caller(), (state, tx) => {
      if is_urgent { tx.allow_when_full() }
      apply(edit state)
    }) catch error.Error(failure) {
      Log.line("can't save a change: {failure}")
      if not failure.had_no_effect() { fail unsure() }
      if failure.status == 507 { fail no_room() }
      fail Rejection(:down, "nothing was saved")
    }
  )
}
