// Runs commands as talk.stet does, but without a network or a disk.
import ./chain { Move }
import ./commands
import ./protocol
import ./queries
import ./replies
import ./state { State }
import ./suggestions { Suggestion }

// A rejected request's edits are discarded, as they are by the store.
pub fn send_as(edit state: State, member: Str, line: Str) -> Text {
  var edited = copy state
  reply = respond(edit edited, member, line) catch e { return replies.rejected(e) }
  state = edited
  reply
}

pub fn send(edit state: State, line: Str) -> Text { send_as(edit state, "ada", line) }

fn respond(edit state: State, member: Str, line: Str) -> Text {
  match protocol.parse(line) {
    :query(query) => queries.run(state, member, query)
    :command(command) => commands.run(edit state, member, command)
    else => panic("this request needs a connection")
  }
}

pub fn send_all_as(edit state: State, member: Str, lines: [Str]) {
  for line in lines {
    expect (line, send_as(edit state, member, line)) == (line, "OK")
  }
}

// Ada accepts these moves, as if they had just been suggested.
pub fn accept(edit state: State, moves: [Move]) {
  draft = state.draft("ada")
  state.follow("ada", Suggestion.of(moves, draft, draft.view()))
}

// The member adds these lines to their draft, and it has to become the next version.
pub fn commit(edit state: State, member: Str, lines: [Str]) {
  send_all_as(edit state, member, lines)
  next = state.version + 1
  expect send_as(edit state, member, "COMMIT") == "OK {next}"
}

// Returns a reply's rows without their "* ". Its last line has to begin with `outcome`.
pub fn rows(edit state: State, member: Str, line: Str, outcome: Str = "OK") -> List<Text> {
  reply = send_as(edit state, member, line)
  expect (reply.lines().last() else "").starts_with(outcome)
  reply.lines().filter_map(row => row.strip_prefix("* ")).map(row => copy row)
}

// The member's COMMIT has to be refused. Returns why.
pub fn conflicts(edit state: State, member: Str) -> List<Text> {
  rows(edit state, member, "COMMIT", "ERR conflict")
}

// ## States to begin from

// Ada drafts these lines, and nothing is committed.
pub fn state_after(lines: [Str]) -> State {
  var state = State.new()
  send_all_as(edit state, "ada", lines)
  state
}

// The hall is version 1, and then Ada drafts `mine`.
pub fn drafted(hall: [Str], mine: [Str]) -> State {
  var state = State.new()
  commit(edit state, "ada", hall)
  send_all_as(edit state, "ada", mine)
  state
}

// The same, and meanwhile Bola commits `theirs` as version 2.
pub fn overtaken(hall: [Str], mine: [Str], theirs: [Str]) -> State {
  var state = drafted(hall, mine)
  commit(edit state, "bola", theirs)
  state
}

// ## Lines to send

// Returns the command that adds a household of made-up guests. `kind` is its side, and may go on to
// say "honored".
pub fn household(id: Str, size: Size, kind: Str = "bride") -> Text {
  "ADD HOUSEHOLD {id} {kind}: {List.filled_by(size, i => "{id} {i + 1}").join("; ")}"
}

// The lines that load a hall with two associations in it, and nobody seated.
pub fn associations() -> List<Text> {
  [
    "ADD TABLE high 2 honor",
    "ADD TABLE t1 4",
    "ADD TABLE t2 4",
    "ADD TABLE t3 4",
    "ADD TABLE t10 4",
    household("a", 3),
    household("b", 2),
    household("c", 1),
    household("d", 1),
    household("elder", 2, "bride honored"),
    household("m", 2, "groom"),
    household("n", 2, "groom"),
    household("p", 1, "groom"),
    "GROUP choir a b c elder",
    "GROUP oldboys m n",
  ]
}

// The lines that load a hall where the Adébáyọ̀ family is in two households, at two tables.
pub fn families() -> List<Text> {
  [
    "ADD TABLE t1 4",
    "ADD TABLE t2 4 bride=2",
    "ADD HOUSEHOLD ade bride: Adébáyọ̀, Ọlá; Adébáyọ̀, Fúnmi",
    "ADD HOUSEHOLD son bride: Adébáyọ̀, Túndé",
    "ADD HOUSEHOLD eze groom: Eze, Ngozi; Eze, Chidi",
    "ADD HOUSEHOLD obi groom: Obi, Ada",
    "ADD HOUSEHOLD musa bride: Musa, Sani; Musa, Amina; Musa, Bello",
    "SEAT ade t1",
    "SEAT son t2",
    "SEAT eze t2",
  ]
}
