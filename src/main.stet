// COMMITTEE=name:token,… [USHERS=name:token,…] seating --listen HOST:PORT [--data DIR]
//
// A wedding's seating server, with a line-based protocol. README.md lists the commands.
import cli
import net
import system
import tasks
import server/listener
import server/saved_state
import ./privacy
import ./session
import ./sign_in { Roster }
import ./state { database }
import ./talk

// Every change to the stored data is one of `commands.run`'s, so its claims cover them all.
claim never uses saved_state.Database.change except [session.save]

data Options is cli.Cli {
  listen: net.Address,  // where clients connect
  data: cli.File?,      // the folder that holds the plan and the drafts (data by default)
}

fn run_listener(address: net.Address, roster: Roster) {
  has_listened = listener.serve(
    address.host,
    address.port,
    talk.options,
    port => Console.line("listening on {address.line_with_port(port)}"),
    connection => talk.handle_connection(edit connection, roster),
    talk.send_goodbye,
  )
  if not has_listened { tasks.quit(1) }
}

// The exit code is 2 for a bad setting, 3 if the data is in use, 4 if it's damaged, and 1 for any
// other failure.
fn main() {
  system.private_file_modes()  // so that this machine's other users can't read the guest list
  options = cli.read<Options>("seating")
  roster = sign_in.roster_from_env()
  data: Path = options.data?.path() else "data"
  with saved_state.Store = database.open_in(data, saved_state.Options {}) {
    database.upkeep().run(() => run_listener(options.listen, roster))
  }
}
