import random
import ./helpers { accept, send, send_all_as, send_as }
import ./state { State, saved_earlier }
import ./suggestions

const hall: [(Str, Str)] = [
  ("ada", "ADD TABLE t1 4"),
  ("ada", "ADD TABLE t2 4"),
  ("ada", "ADD HOUSEHOLD family bride: Abdul-Rahman, Musa; Abdul-Rahman, Amina"),
  ("ada", "SEAT family t1"),
  ("ada", "COMMIT"),
]

const office: [(Str, Str)] = [
  ("ada", "ADD HOUSEHOLD office groom: Abdulrahman, Musa; Eze, Obi"),
  ("ada", "SEAT office t2"),
]

const refusal = "* duplicate family office Abdulrahman, Musa\nERR conflict"

// Musa is in both households, either in the committed plan or in Ada's draft.
fn with_twins(is_committed: Bool) -> State {
  saved_earlier(if is_committed { hall + office + [("ada", "COMMIT")] } else { hall + office })
}

test "both twins stay, and nothing is committed until either is dropped or told apart" {
  var state = with_twins(each(true, false))
  expect send(edit state, "HOUSEHOLDS") == "* family bride 2 at t1\n* office groom 2 at t2\nOK 2"
  send_all_as(edit state, "ada", ["ADD TABLE t3 4"])
  expect send(edit state, "COMMIT") == refusal

  send_all_as(edit state, "ada", [
    each(
      "DROP HOUSEHOLD family",
      "DROP HOUSEHOLD office",
      "SET HOUSEHOLD family bride: Abdul-Rahman, Amina",
      "SET HOUSEHOLD office groom: Eze, Obi",
      "SET HOUSEHOLD office groom: Abdulrahman, Musa (Kano); Eze, Obi",
    ),
  ])
  expect send(edit state, "COMMIT").starts_with("OK")
}

test "several twins can be dropped one at a time, even if they're pinned" {
  var state = saved_earlier(
    hall + office + [
      ("ada", "ADD HOUSEHOLD club groom: Abdul Rah Man, Musa; Okafor, J.C.; Okafor, JC"),
      ("ada", "PIN family"),
      ("ada", "COMMIT"),
    ]
  )
  send_all_as(edit state, "ada", ["UNPIN family", "DROP HOUSEHOLD family"])
  expect send(edit state, "COMMIT")
    == "* duplicate office club Abdul Rah Man, Musa\n* duplicate club club Okafor, JC\nERR conflict"
  send_all_as(edit state, "ada", [
    "SET HOUSEHOLD club groom: Okafor, JC; Okafor, J.C.",
    "SET HOUSEHOLD club groom: Okafor, JC",
  ])
  expect send(edit state, "COMMIT") == "OK 3"
}

test "twins excuse no other duplicate, and no other fault" {
  var state = with_twins(each(true, false))
  for (line, fault) in [
    ("ADD HOUSEHOLD club groom: Abdulrahman, Musa", "duplicate family club Abdulrahman, Musa"),
    ("ADD HOUSEHOLD club groom: Ezeobi", "duplicate office club Ezeobi"),
    ("SET HOUSEHOLD office groom: AbdulrahmanMusa", "duplicate family office AbdulrahmanMusa"),
    (
      "SET HOUSEHOLD office groom: Abdulrahman, Musa; Abdulrahman, Musa",
      "duplicate office office Abdulrahman, Musa",
    ),
    ("SET TABLE t2 1", "chairs t2 2/1"),
  ] {
    expect send(edit state, line) == "ERR {fault}"
  }
}

test "a twin that's been dropped can't be added again, and the other still counts" {
  var state = with_twins(true)
  send_all_as(edit state, "ada", ["DROP HOUSEHOLD family"])
  expect send(edit state, "ADD HOUSEHOLD family bride: Abdul-Rahman, Musa")
    == "ERR duplicate office family Abdul-Rahman, Musa"
}

test "a rebase keeps the twins that the draft already has" {
  var state = with_twins(false)
  send_all_as(edit state, "bola", ["ADD TABLE t3 4"])
  expect send_as(edit state, "bola", "COMMIT") == "OK 2"
  expect send(edit state, "REBASE") == "OK 0"
  expect send(edit state, "STATUS") == "OK latest=2 base=2 changes=2"
  expect send(edit state, "COMMIT") == refusal
}

test "a rebase onto a plan with twins gives up only what conflicts" {
  bolas: [(Str, Str)] = [
    ("bola", "ADD HOUSEHOLD club groom: Ezeobi"),
    ("bola", "SET HOUSEHOLD family bride honored: Abdul-Rahman, Musa"),
  ]
  var state = saved_earlier(hall + bolas + office + [("ada", "COMMIT")])
  expect send_as(edit state, "bola", "REBASE") == "* household club groom: Ezeobi\nOK 1"
  expect send_as(edit state, "bola", "HOUSEHOLDS")
    == "* family bride 1 honored at t1\n* office groom 2 at t2\nOK 2"
}

test "once one member has dropped a twin, the others' drafts can be committed" {
  var state = with_twins(true)
  send_all_as(edit state, "bola", ["SEAT family t2"])
  send_all_as(edit state, "ada", ["DROP HOUSEHOLD office"])
  expect send(edit state, "COMMIT") == "OK 3"
  if each(true, false) { expect send_as(edit state, "bola", "REBASE") == "OK 0" }
  expect send_as(edit state, "bola", "COMMIT") == "OK 4"
  expect send(edit state, "HOUSEHOLDS") == "* family bride 2 at t2\nOK 1"
}

test "a draft with twins gets suggestions, and can follow them" {
  var state = with_twins(each(true, false))
  send_all_as(edit state, "ada", ["SET TABLE t2 2"])
  moves = suggestions.suggest(state.draft("ada").view(), "family", "t2")
  accept(edit state, moves)
  expect send(edit state, "HOUSEHOLDS") == "* family bride 2 at t2\n* office groom 2 at t1\nOK 2"
}

test "FILL works in a draft that has twins" {
  var state = with_twins(each(true, false))
  send_all_as(edit state, "ada", ["UNSEAT office"])
  filling = suggestions.fill(state.view("ada"), none)
  accept(edit state, filling.moves)
  expect send(edit state, "WAITING") == "OK 0"
}

test "a household with a twin can take in another, but can't be joined to one" {
  var state = with_twins(each(true, false))
  send_all_as(edit state, "ada", ["ADD HOUSEHOLD club groom: Ojo"])
  expect send(edit state, "JOIN family office") == "ERR duplicate family family Abdulrahman, Musa"
  expect send(edit state, "JOIN club office") == "ERR duplicate family club Abdulrahman, Musa"
  expect send(edit state, "JOIN office club") == "OK"
}

test "two members who each drop a different twin don't lose the guest between them" {
  var state = with_twins(true)
  send_all_as(edit state, "ada", [
    each("DROP HOUSEHOLD office", "SET HOUSEHOLD office groom: Eze, Obi"),
  ])
  send_all_as(edit state, "bola", [
    each("DROP HOUSEHOLD family", "SET HOUSEHOLD family bride: Abdul-Rahman, Amina"),
  ])
  expect send(edit state, "COMMIT") == "OK 3"
  expect send_as(edit state, "bola", "COMMIT") == "* clash household family\nERR conflict"
  expect send_as(edit state, "bola", "REBASE").starts_with("* household family ")
  expect send_as(edit state, "bola", "SHOW family")
    == "* family bride 2 at t1\n* guest Abdul-Rahman, Musa\n* guest Abdul-Rahman, Amina\nOK 3"
}

test "two members who drop the same twin agree" {
  var state = with_twins(true)
  for member in ["ada", "bola"] { send_all_as(edit state, member, ["DROP HOUSEHOLD office"]) }
  expect send(edit state, "COMMIT") == "OK 3"
  expect send_as(edit state, "bola", "COMMIT") == "OK 4"
}

// Each household breaks its guests' names in a different place. The number says who a guest is.
fn random_household(number: Int, edit rng: random.Rng) -> Text {
  surname = "{"abcdef"[..number]} {"abcdef"[number..]}"
  first = rng.below(6)
  guests = List.filled_by(1 + rng.below(2), i => "{surname} {first + i}")
  "HOUSEHOLD h{number} bride: {guests.join("; ")}"
}

fn guest_numbers(layout: Layout) -> List<u8> {
  layout.households.values()
    .flat_map(home => home.guests.map(guest => guest.name[guest.name.size - 1]))
}

test "whatever members do with twins, a commit lists once each guest that both sides kept" (
  seed: u64,
) {
  var rng = random.new(seed), steps = List<(Text, Text)>()
  for number in 0..4 {
    steps.push(("ada", "ADD {random_household(number, edit rng)}"))
  }

  steps.extend([("ada", "COMMIT"), ("bola", "ADD {random_household(4, edit rng)}")])
  var state = saved_earlier(steps.map(((member, line)) => (member[..], line[..])))

  for _ in 0..40 {
    (member, number) = (["ada", "bola", "chidi"][rng.below(3)], rng.below(5))
    line: Text = match rng.below(8) {
      0 => "ADD {random_household(number, edit rng)}"
      1..=2 => "SET {random_household(number, edit rng)}"
      3..=4 => "DROP HOUSEHOLD h{number}"
      5 => "REBASE"
      else => "COMMIT"
    }

    (version, mine) = (state.version, guest_numbers(state.draft(member).view()))
    theirs = guest_numbers(state.latest().layout)
    _ = send_as(edit state, member, line)
    if state.version == version { continue }

    listed = guest_numbers(state.latest().layout)
    expect Set.of(listed).size == listed.size
    expect mine.all(guest => listed.has(guest) or not theirs.has(guest))
  }
}

// Without the REBASE, Bola's change looks just like taking Musa off the list, and it's committed.
// README.md has that as a known limit.
test "a draft that's older than the twins is kept from losing the guest once it's rebased" {
  var state = saved_earlier(hall + [("bola", "ADD TABLE t3 4")] + office + [("ada", "COMMIT")])
  expect send_as(edit state, "bola", "COMMIT") == refusal
  expect send_as(edit state, "bola", "REBASE") == "OK 0"
  send_all_as(edit state, "bola", ["SET HOUSEHOLD family bride: Abdul-Rahman, Amina"])
  send_all_as(edit state, "ada", ["SET HOUSEHOLD office groom: Eze, Obi"])
  expect send(edit state, "COMMIT") == "OK 3"
  expect send_as(edit state, "bola", "COMMIT") == "* clash household family\nERR conflict"
}
