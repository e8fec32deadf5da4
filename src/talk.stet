// Handles one connection: it signs the client in, and then reads lines and sends the replies.
import error
import net
import tasks
import server/listener
import ./rejection { Rejection }
import ./replies
import ./session { Session }
import ./sign_in { Roster }

const login_timeout = 1m
const max_login_size = 1_024
const max_line_size = 16_384

pub const options: listener.Options = listener.Options {
  idle_timeout: 1h,  // Committees talk things over.
  request_read_timeout: 1m,
  memory_per_connection: 4 << 20,  // Eight cursors over the largest plan take 2.6 MB.
  shutdown_timeout: 4s,
}

pub fn handle_connection(edit connection: listener.Connection, roster: Roster) {
  // A stranger gets one line, since it may be guessing tokens or speaking another protocol.
  greeting = tasks.limit_waits(login_timeout, () => connection.read_line(max_login_size))
  caller = roster.admit(connection.socket, greeting) catch refusal {
    return connection.send("ERR {refusal.name}\n")
  }

  connection.send("OK {caller.name()}\n")
  var session = Session(caller)
  while not session.has_quit {
    connection.mark_idle()  // A shutdown doesn't wait for a connection that is between requests.
    line = connection.read_line(max_line_size)
    reply = session.respond(line) catch e {
      match e {
        Rejection(reason) => replies.rejected(reason)
        error.Error(failure) => {
          Log.line("can't save a change: {failure}")
          return connection.send("ERR down\n")
        }
      }
    }

    connection.send("{reply}\n")
  }
}

// The listener calls this whenever a connection ends, unless handle_connection returned normally.
pub fn send_goodbye(socket: net.Conn, reason: listener.EndReason) {
  match reason {
    :full => _ = Net.write(socket, "ERR busy\n")
    :too_long => _ = Net.write(socket, "ERR too_long\n")
    :draining | :idle | :stopped(_) | :closed | :aborted => {}
  }
}
