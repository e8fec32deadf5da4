// Runs commands as talk.stet does, but without a network or a disk.
import ./commands
import ./protocol
import ./queries
import ./replies
import ./state { State }

// A rejected request's edits are discarded, as they are by the store.
pub fn send_as(edit state: State, member: Str, line: Str) -> Text {
  var edited = copy state
  reply = respond(edit edited, member, line) catch e { return replies.rejected(e) }
  state = edited
  reply
}

pub fn send(edit state: State, line: Str) -> Text { send_as(edit state, "ada", line) }

fn respond(edit state: State, member: Str, line: Str) -> Text {
  match protocol.parse(line) {
    :query(query) => queries.run(state, member, query)
    :command(command) => commands.run(edit state, member, command)
    else => panic("this request needs a connection")
  }
}

pub fn state_after(lines: [Str]) -> State {
  var state = State.new()
  for line in lines { expect send(edit state, line) == "OK" }
  state
}

// Returns the command that adds a household of made-up guests. `kind` is its side, and may go on to
// say "honored".
pub fn household(id: Str, size: Size, kind: Str = "bride") -> Text {
  "ADD HOUSEHOLD {id} {kind}: {List.filled_by(size, i => "{id} {i + 1}").join("; ")}"
}
