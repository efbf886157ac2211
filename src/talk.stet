// Handles one connection. A write gets its reply only once it's safely on disk, and a read sees
// only what's on disk.
import error
import net
import server/listener
import server/rules
import ./edits
import ./protocol
import ./queries
import ./rejection { Rejection }
import ./reply { Reply }
import ./state { database, State }

const max_line_size = 16_384

pub const options: listener.Options = listener.Options {
  idle_timeout: 30m,  // An editor may think for a while, and a selection ends with its connection.
  request_read_timeout: 30s,
  shutdown_timeout: 4s,
}

pub fn handle_connection(edit connection: listener.Connection) {
  loop {
    connection.mark_idle()  // A shutdown doesn't wait for a connection that is between requests.
    line = connection.read_line(max_line_size)
    response = respond(line) catch reason { reply.rejected(reason) }
    connection.send(response.to_text())
  }
}

pub fn send_goodbye(socket: net.Conn, reason: listener.EndReason) {
  match reason {
    :full => _ = Net.write(socket, "ERR full the server has no room for this connection\n")
    :too_long => _ = Net.write(socket, "ERR bad a line has at most {max_line_size} bytes\n")
    :draining | :idle | :stopped(_) | :closed | :aborted => {}
  }
}

fn respond(line: [u8]) -> Reply {
  match protocol.parse(line) {
    :query(query) => queries.run(database.state(), query)
    :edit_data(command) => change(state => edits.run(edit state, command))
  }
}

// Runs `apply` as one transaction, and waits until its edits are on disk. If it fails, they're
// discarded.
fn change(apply: pure fn(edit State) -> Reply fails Rejection uses nothing) -> Reply {
  database.change(rules.no_caller(), (state, _) => apply(edit state)) catch error.Error(failure) {
    Log.line("can't save a change: {failure}")
    if not failure.had_no_effect() { fail Rejection(:unsure, "it may or may not have been saved") }
    if failure.status == 507 { fail Rejection(:full, "the server has no room to save it") }
    fail Rejection(:down, "nothing was saved")
  }
}
