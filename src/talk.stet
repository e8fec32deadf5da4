// Handles one connection. A write gets its reply only once it's safely on disk.
import error
import net
import server/listener
import server/rules
import ./commands
import ./protocol
import ./queries
import ./rejection { Rejection }
import ./replies
import ./sign_in { Member, Roster }
import ./state { database }

const max_login_size = 1_024
const max_line_size = 16_384

pub const options: listener.Options = listener.Options {
  idle_timeout: 1h,  // Committees talk things over.
  request_read_timeout: 30s,
  shutdown_timeout: 4s,
}

pub fn handle_connection(edit connection: listener.Connection, roster: Roster) {
  // A stranger gets one line, since it may be guessing tokens or speaking another protocol.
  greeting = connection.read_line(max_login_size)
  member = roster.admit(connection.socket, greeting) catch refusal {
    return connection.send("ERR {refusal.name}\n")
  }

  connection.send("OK {member.name}\n")
  loop {
    connection.mark_idle()  // A shutdown doesn't wait for a connection that is between requests.
    line = connection.read_line(max_line_size)
    reply = respond(member, line) catch e {
      match e {
        Rejection(reason) => replies.rejected(reason)
        error.Error(failure) => {
          Log.line("can't save a change: {failure}")
          return connection.send("ERR down\n")
        }
      }
    }

    connection.send("{reply}\n")
  }
}

fn respond(member: Member, line: [u8]) -> Text {
  match protocol.parse(line) {
    :query(query) => queries.run(database.state(), member.name, query)
    :command(command) => database.change(
      rules.no_caller(),
      (state, _) => commands.run(edit state, member.name, command),
    )
  }
}

// The listener calls this whenever a connection ends, unless handle_connection returned normally.
pub fn send_goodbye(socket: net.Conn, reason: listener.EndReason) {
  match reason {
    :full => _ = Net.write(socket, "ERR busy\n")
    :too_long => _ = Net.write(socket, "ERR too_long\n")
    :draining | :idle | :stopped(_) | :closed | :aborted => {}
  }
}
