// clearance --listen HOST:PORT [--data DIR]
//
// Searches a news agency's pictures by where, when and how they may be used, and records their
// uses. STAFF_TOKENS and CUSTOMER_TOKENS hold name:token pairs. README.md describes the protocol.
import cli
import net
import system
import tasks
import server/listener
import server/saved_state
import ./access { Accounts }
import ./acknowledgements { Acknowledgements }
import ./atlas { Atlas }
import ./catalog { Catalog }
import ./notices
import ./privacy  // so that its claims are proved
import ./register { Register }
import ./state { database }
import ./talk
import ./upgrade

// Only the staff's commands change pictures, territories and rights, or list who uses a picture.
claim never uses Catalog.add except [talk.respond_to_staff]
claim never uses Catalog.correct except [talk.respond_to_staff]
claim never uses Atlas.divide except [talk.respond_to_staff]
claim never uses Register.grant except [talk.respond_to_staff]
claim never uses Register.embargo except [talk.respond_to_staff]
claim never uses Register.redate except [talk.respond_to_staff]
claim never uses Register.deal except [talk.respond_to_staff]
claim never uses Register.revoke except [talk.respond_to_staff]
claim never uses Register.entries_of except [talk.respond_to_staff]
claim never uses talk.respond_to_staff except [talk.respond]

// Uses are otherwise listed only as notices, and only to those who may see them.
claim never uses Register.uses except [notices.list]
claim never uses notices.list except [talk.respond_to_viewer]
claim never uses notices.show except [talk.respond_to_viewer]

// Only ACK acknowledges a use. The upgrade just moves what an earlier release saved.
claim never uses Acknowledgements.add except [notices.acknowledge, upgrade.move]
claim never uses upgrade.move except [upgrade.run]
claim never uses notices.acknowledge except [talk.respond_to_customer]

data Options is cli.Cli {
  listen: net.Address,  // where clients connect
  data: cli.File?,      // the folder that holds the pictures and their rights (data by default)
}

fn serve(address: net.Address, accounts: Accounts) {
  has_listened = listener.serve(
    address.host,
    address.port,
    talk.options,
    port => Console.line("listening on {address.line_with_port(port)}"),
    connection => talk.handle_connection(edit connection, accounts),
    talk.send_goodbye,
  )
  if not has_listened { tasks.quit(1) }
}

// The exit code is 2 for a bad setting, 3 if the data is in use, 4 if it's damaged, and 1 for any
// other failure.
fn main() {
  system.private_file_modes()  // so that this machine's other users can't read what it saves
  options = cli.read<Options>("clearance")
  accounts = access.read_accounts()
  data: Path = options.data?.path() else "data"
  with saved_state.Store = database.open_in(data, saved_state.Options {}) {
    upgrade.run()
    database.upkeep().run(() => serve(options.listen, accounts))
  }
}
