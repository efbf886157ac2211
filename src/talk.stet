// Handles one connection: it reads each line, passes it to its command and sends the reply.
import net
import server/listener
import ./access { Accounts, User }
import ./edits
import ./memory
import ./names { Name }
import ./notices { Notice }
import ./orders { Outcome }
import ./proposals
import ./protocol { CustomerRequest, Edit, StaffRequest, ViewerRequest }
import ./queries
import ./register { Pick, RightId }
import ./rejection { Rejection }
import ./reply { Reply }
import ./rights { Viewer }
import ./search { Search }
import ./sessions { Session }
import ./state { database }
import ./transactions { change, long_read, read, urgent_change }

const max_login_size = 1_024
const max_line_size = 16_384
const send_size = 8_192

// An editor may think for a while, and a selection ends with its connection.
const session_idle_timeout = 30m

pub const options: listener.Options = listener.Options {
  request_read_timeout: 30s,
  shutdown_timeout: 4s,
  memory_per_connection: memory.bytes_per_connection,
}

type Client = staff | customer(Session)

spec fn Client.is_seen_as(self, viewer: Viewer) -> Bool {
  match self {
    :staff => viewer is :staff
    :customer(session) => viewer is :customer(name) and name == session.customer
  }
}

pub fn handle_connection(edit connection: listener.Connection, accounts: Accounts) {
  connection.mark_idle()  // A shutdown doesn't wait for a connection that is between requests.
  first_line = connection.read_line(max_login_size)

  // A stranger may be speaking another protocol, so their later lines mustn't run as commands.
  user = accounts.identify(connection.socket, protocol.parse_login(first_line)) catch reason {
    return send(edit connection, reply.rejected(reason))
  }

  send(edit connection, greeting(user))
  connection.idle_timeout = session_idle_timeout
  var client: Client = if user is :customer(name) { :customer(Session(name)) } else { :staff }
  loop {
    connection.mark_idle()
    line = connection.read_line(max_line_size)
    connection.flush()  // Earlier replies are held back if this line came with their requests.
    response = respond(edit client, accounts, line) catch reason { reply.rejected(reason) }
    send(edit connection, response)
    if response.is_last { return }
  }
}

// A reply may be megabytes long, and there may be no memory for a copy of it.
fn send(edit connection: listener.Connection, response: Reply) {
  var text = ""
  for row in response.rows {
    text.add("* {row}\n")
    if text.size >= send_size {
      connection.send(text)
      text.clear()
    }
  }

  text.add("{response.status}\n")
  connection.send(text)
}

pub fn send_goodbye(socket: net.Conn, reason: listener.EndReason) {
  match reason {
    :full => _ = Net.write(socket, "ERR full the server has no room for this connection\n")
    :too_long => _ = Net.write(socket, "ERR bad that line is too long\n")
    :draining | :idle | :stopped(_) | :closed | :aborted => {}
  }
}

fn greeting(user: User) -> Reply {
  match user {
    :staff(name) => reply.ok("staff {name}")
    :customer(name) => reply.ok("customer {name}")
  }
}

fn respond(edit client: Client, accounts: Accounts, line: [u8]) -> Reply {
  // **Staff only.** main.stet has the claims that there's no other way to these commands.
  claim before respond_to_staff(_, _) { old client is :staff }

  // No request changes who the client is.
  claim (client is :staff) == (old client is :staff)
  claim if old client is :customer(was) {
    client is :customer(now) and now.customer == was.customer
  }

  // **Terms.** They come from the last WANT, so there are none if it was refused. No other line
  // touches them.
  claim if old client is :customer(was) and client is :customer(now) {
    if protocol.verb_of(line) is not some(:want) {
      now.wanted == was.wanted
    } else if succeeds {
      now.wanted is some(terms) and any proposals.want(state, _, scope, is_exclusive) returned _ {
        scope.means(state.atlas, terms.scope) and terms.is_exclusive == is_exclusive
      }
    } else {
      now.wanted is none
    }
  }

  // A WANT keeps the selection and the search, even if it's refused.
  claim if old client is :customer(was) and protocol.verb_of(line) is some(:want) {
    client is :customer(now)
      and now.selection == was.selection
      and now.unfinished_search == was.unfinished_search
  }

  // **Notices.** The session has what the last NOTICE that succeeded showed.
  claim if old client is :customer(was) and client is :customer(now) {
    if succeeds and protocol.verb_of(line) is some(:notice) {
      any notices.show(_, _, _, _) returned shown {
        identical(result, shown.0) and now.last_notice == some(shown.1)
      }
    } else {
      now.last_notice == was.last_notice
    }
  }

  // This comes before anything that could refuse the line.
  if protocol.verb_of(line) is some(:want) and edit client is :customer(session) {
    session.clear_terms()
  }

  match protocol.parse(line) {
    :query(query) => memory.contain(() => queries.run(database.state(), query))
    :for_staff(request) => {
      if client is not :staff { fail Rejection(:denied, "that's for staff") }
      respond_to_staff(accounts, request)
    }
    :for_customer(request) => {
      if edit client is :customer(session) { return respond_to_customer(edit session, request) }
      fail Rejection(:denied, "that's for customers")
    }
    :for_viewer(request) => respond_to_viewer(edit client, request)
    :quit => reply.goodbye()
  }
}

fn respond_to_viewer(edit client: Client, request: ViewerRequest) -> Reply {
  // A customer asks only as themselves.
  claim before notices.list(_, asker, after) {
    (old client).is_seen_as(asker) and request == :list_notices(after)
  }

  claim before notices.show(_, asker, picture, id) {
    (old client).is_seen_as(asker) and request == :show_notice(picture, id)
  }

  // The terms, the search and the selection are left alone.
  claim if old client is :customer(was) {
    client is :customer(now)
      and now.wanted == was.wanted
      and now.unfinished_search == was.unfinished_search
      and now.selection == was.selection
  }

  viewer: Viewer = if client is :customer(session) { :customer(session.customer) } else { :staff }
  match request {
    :list_notices(after) => long_read(state => notices.list(state, viewer, after))
    :show_notice(picture, id) => {
      (response, notice) = read(state => notices.show(state, viewer, picture, id))
      if edit client is :customer(session) { session.last_notice = notice }
      response
    }
  }
}

fn respond_to_staff(accounts: Accounts, request: StaffRequest) -> Reply {
  claim before edits.run(_, command) { request == :edit_data(command) }

  match request {
    :list_rights(picture, after) => read(state => queries.list_rights(state, picture, after))
    :edit_data(command) => {
      // A deal for a misspelled customer would shut out the very one that it was meant for.
      if command is :deal(_, customer, _) { accounts.check_customer_exists(customer) }
      if edits.is_urgent(command) {
        urgent_change(state => edits.run(edit state, command))
      } else {
        change(state => edits.run(edit state, command))
      }
    }
  }
}

fn respond_to_customer(edit session: Session, request: CustomerRequest) -> Reply {
  // A customer commits their own selection, and reads only their own orders.
  claim before orders.commit(_, customer, _, picks) {
    customer == old session.customer and picks == old session.selection
  }

  // A commit that's refused keeps the selection, in order, apart from what its order holds already.
  claim if request is :commit(_) {
    if fails {
      identical(session, old session)
    } else {
      any commit(_, _, _) returned outcome {
        identical(result, outcome.reply)
          and session.selection
            == if result.is_ok() {
              []
            } else {
              (old session.selection).filter(pick => not outcome.repeats.has(pick))
            }
      }
    }
  }

  claim before orders.show(_, customer, _) { customer == old session.customer }
  claim before proposals.review(_, customer, picks) {
    customer == old session.customer and picks == old session.selection
  }

  // A customer acknowledges only as themselves, and only by this connection's notice.
  claim before acknowledge(customer, picture, id, notice) {
    customer == old session.customer
      and notice == old session.last_notice
      and request == :acknowledge(picture, id)
  }

  claim if request is :acknowledge(_, _) { identical(session, old session) }

  // Checks and pages are judged by the terms that are in force.
  claim before proposals.check(_, _, terms) { terms == (old session).proposal() }
  claim before Search.page(_, _, terms) { terms == (old session).proposal() }

  // Each command is given what the request named.
  claim before proposals.want(_, _, scope, is_exclusive) { request == :want(scope, is_exclusive) }
  claim before proposals.check(_, picture, _) { request == :check(picture) }
  claim before Session.pick(_, _, picture) { request == :pick(picture) }
  claim before orders.commit(_, _, order, _) { request == :commit(order) }
  claim before orders.show(_, _, order) { request == :show_order(order) }

  claim before Search.page(search, _, _) {
    request == :search(search)
      or (request is :next_page and old session.unfinished_search == search)
  }

  match request {
    :want(scope, is_exclusive) => {
      (terms, response) = memory.contain(
        () => proposals.want(database.state(), session.customer, scope, is_exclusive)
      )
      session.set_terms(terms)
      response
    }
    :search(search) => turn_page(edit session, search)
    :next_page => {
      search = session.unfinished_search else fail Rejection(:first, "no SEARCH has pages left")
      turn_page(edit session, search)
    }
    :check(picture) => {
      proposal = session.proposal()
      long_read(state => proposals.check(state, picture, proposal))
    }
    :pick(picture) => add_pick(edit session, picture)
    :drop(picture) => session.drop(picture)
    :review => long_read(state => proposals.review(state, session.customer, session.selection))
    :commit(order) => {
      outcome = commit(session.customer, order, session.selection)
      if outcome.reply.is_ok() {
        session.clear_selection()
      } else {
        session.unpick(outcome.repeats)
      }

      outcome.reply
    }
    :show_order(order) => read(state => orders.show(state, session.customer, order))
    :acknowledge(picture, id) => acknowledge(session.customer, picture, id, session.last_notice)
  }
}

// Memory is the last reason to refuse a PICK, and no reason to refuse one that adds nothing.
fn add_pick(edit session: Session, picture: Name) -> Reply {
  claim if fails { identical(session, old session) }
  claim after memory.may_selection_grow(_) returned true { Session.pick called }

  state = database.state()
  has_memory = memory.may_selection_grow(session.bytes_held())
  if not has_memory and session.new_pick(state, picture) is not none {
    fail rejection.short_of_memory()
  }

  session.pick(state, picture)
}

// Explaining a refusal can take long, and a customer may ask again and again. So the order is first
// tried on a copy of the data, where it holds nobody up. The change then judges it afresh.
fn commit(customer: Name, order: Name, picks: [Pick]) -> Outcome {
  claim before orders.submit(_, who, name, selection) {
    who == customer and name == order and selection == picks
  }

  claim if succeeds {
    any orders.submit(_, _, _, _) returned outcome { identical(outcome, result) }
  }

  // The trial saves nothing, so only the change may say OK.
  claim if succeeds and result.reply.is_ok() {
    any change<Outcome>(_) returned saved { identical(saved, result) }
  }

  trial = long_read(state => {
    var draft = copy state

    // allow(lost-edit): this is a dry run
    orders.submit(edit draft, customer, order, picks)
  })

  if not trial.reply.is_ok() { return trial }
  change(state => orders.submit(edit state, customer, order, picks))
}

// Like a commit, an ACK is judged before it takes its turn, and again in it. One that has nothing
// to save holds nobody up, and works when the store is full.
fn acknowledge(customer: Name, picture: Name, id: RightId, last_notice: Notice?) -> Reply {
  claim before notices.acknowledge(_, who, name, number, notice) {
    who == customer and name == picture and number == id and notice == last_notice
  }

  // OK means that the change was saved, or that the saved data had the acknowledgement already.
  claim if succeeds {
    change returned _ or notices.judge_ack(_, customer, picture, id, _) returned false
  }

  is_new = read(state => notices.judge_ack(state, customer, picture, id, last_notice))
  if not is_new { return reply.ok() }

  // The store takes so small a change even when it's full, but its reserve is for urgent ones.
  if memory.is_store_full() { fail rejection.no_room() }
  change(state => notices.acknowledge(edit state, customer, picture, id, last_notice))
}

fn turn_page(edit session: Session, search: Search) -> Reply {
  proposal = session.proposal()
  page = long_read(state => search.page(state, proposal))
  session.unfinished_search = page.rest
  page.reply
}
