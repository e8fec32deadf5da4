// Runs commands as talk.stet does, but without a network or a disk.
import ./commands
import ./protocol
import ./queries
import ./replies
import ./state { State }

// A rejected request's edits are discarded, as they are by the store.
pub fn send_as(edit state: State, member: Str, line: Str) -> Text {
  var edited = copy state
  reply = respond(edit edited, member, line) catch e { return replies.rejected(e) }
  state = edited
  reply
}

pub fn send(edit state: State, line: Str) -> Text { send_as(edit state, "ada", line) }

fn respond(edit state: State, member: Str, line: Str) -> Text {
  match protocol.parse(line) {
    :query(query) => queries.run(state, member, query)
    :command(command) => commands.run(edit state, member, command)
    else => panic("this request needs a connection")
  }
}

pub fn state_after(lines: [Str]) -> State {
  var state = State.new()
  for line in lines { expect send(edit state, line) == "OK" }
  state
}

// Returns the command that adds a household of made-up guests. `kind` is its side, and may go on to
// say "honored".
pub fn household(id: Str, size: Size, kind: Str = "bride") -> Text {
  "ADD HOUSEHOLD {id} {kind}: {List.filled_by(size, i => "{id} {i + 1}").join("; ")}"
}

pub fn send_all_as(edit state: State, member: Str, lines: [Str]) {
  for line in lines {
    expect (line, send_as(edit state, member, line)) == (line, "OK")
  }
}

// The lines that load a hall with two associations in it, and nobody seated.
pub fn associations() -> List<Text> {
  [
    "ADD TABLE high 2 honor",
    "ADD TABLE t1 4",
    "ADD TABLE t2 4",
    "ADD TABLE t3 4",
    "ADD TABLE t10 4",
    household("a", 3),
    household("b", 2),
    household("c", 1),
    household("d", 1),
    household("elder", 2, "bride honored"),
    household("m", 2, "groom"),
    household("n", 2, "groom"),
    household("p", 1, "groom"),
    "GROUP choir a b c elder",
    "GROUP oldboys m n",
  ]
}

// That hall is version 1, and then Ada drafts these lines.
pub fn associations_after(lines: [Str]) -> State {
  var state = state_after(associations())
  expect send(edit state, "COMMIT") == "OK 1"
  send_all_as(edit state, "ada", lines)
  state
}

// The lines that load a hall where the Adébáyọ̀ family is in two households, at two tables.
pub fn families() -> List<Text> {
  [
    "ADD TABLE t1 4",
    "ADD TABLE t2 4 bride=2",
    "ADD HOUSEHOLD ade bride: Adébáyọ̀, Ọlá; Adébáyọ̀, Fúnmi",
    "ADD HOUSEHOLD son bride: Adébáyọ̀, Túndé",
    "ADD HOUSEHOLD eze groom: Eze, Ngozi; Eze, Chidi",
    "ADD HOUSEHOLD obi groom: Obi, Ada",
    "ADD HOUSEHOLD musa bride: Musa, Sani; Musa, Amina; Musa, Bello",
    "SEAT ade t1",
    "SEAT son t2",
    "SEAT eze t2",
  ]
}

// That hall is version 1, and then Ada drafts these lines.
pub fn families_after(lines: [Str]) -> State {
  var state = state_after(families())
  expect send(edit state, "COMMIT") == "OK 1"
  send_all_as(edit state, "ada", lines)
  state
}
