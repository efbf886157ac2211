// Handles one connection. A write gets its reply only once it's safely on disk, and a read sees
// only what's on disk.
import error
import net
import server/listener
import server/rules
import ./access { Accounts, User }
import ./edits
import ./protocol
import ./queries
import ./rejection { Rejection }
import ./reply { Reply }
import ./state { database, State }

const max_login_size = 1_024
const max_line_size = 16_384

// An editor may think for a while, and a selection ends with its connection.
const session_idle_timeout = 30m

pub const options: listener.Options = listener.Options {
  request_read_timeout: 30s,
  shutdown_timeout: 4s,
}

pub fn handle_connection(edit connection: listener.Connection, accounts: Accounts) {
  connection.mark_idle()  // A shutdown doesn't wait for a connection that is between requests.
  first_line = connection.read_line(max_login_size)

  // A stranger may be speaking another protocol, so their later lines mustn't run as commands.
  user = accounts.identify(connection.socket, protocol.parse_login(first_line)) catch reason {
    return connection.send(reply.rejected(reason).to_text())
  }

  connection.send(greeting(user).to_text())
  connection.idle_timeout = session_idle_timeout
  loop {
    connection.mark_idle()
    line = connection.read_line(max_line_size)
    response = respond(user, line) catch reason { reply.rejected(reason) }
    connection.send(response.to_text())
    if response.is_last { return }
  }
}

pub fn send_goodbye(socket: net.Conn, reason: listener.EndReason) {
  match reason {
    :full => _ = Net.write(socket, "ERR full the server has no room for this connection\n")
    :too_long => _ = Net.write(socket, "ERR bad that line is too long\n")
    :draining | :idle | :stopped(_) | :closed | :aborted => {}
  }
}

fn greeting(user: User) -> Reply {
  match user {
    :staff(name) => reply.ok("staff {name}")
    :customer(name) => reply.ok("customer {name}")
  }
}

fn respond(user: User, line: [u8]) -> Reply {
  match protocol.parse(line) {
    :query(query) => queries.run(database.state(), query)
    :list_rights(picture, after) => {
      user.check_is_staff()
      queries.list_rights(database.state(), picture, after)
    }
    :edit_data(command) => {
      user.check_is_staff()
      change(state => edits.run(edit state, command))
    }
    :quit => reply.goodbye()
  }
}

// Runs `apply` as one transaction, and waits until its edits are on disk. If it fails, they're
// discarded.
fn change(apply: pure fn(edit State) -> Reply fails Rejection uses nothing) -> Reply {
  database.change(rules.no_caller(), (state, _) => apply(edit state)) catch error.Error(failure) {
    Log.line("can't save a change: {failure}")
    if not failure.had_no_effect() { fail Rejection(:unsure, "it may or may not have been saved") }
    if failure.status == 507 { fail Rejection(:full, "the server has no room to save it") }
    fail Rejection(:down, "nothing was saved")
  }
}
