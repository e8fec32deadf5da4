// Examples with a JOIN are in two_drafts.tests.
import ./helpers { associations, conflicts, household, overtaken, rows, send }

fn hall() -> List<Text> {
  [
    "ADD TABLE t1 4",
    "ADD TABLE t2 4",
    "ADD TABLE t3 4",
    household("ade", 2),
    household("eze", 3),
    household("obi", 2),
    household("uche", 1),
    "SEAT ade t1",
    "APART ade uche",
  ]
}

test "a compatible draft keeps its changes, and sees the new ones" {
  var state = overtaken(hall(), ["SEAT obi t1", "SEAT uche t3"], ["SEAT eze t2", "SEAT uche t3"])
  expect send(edit state, "REBASE") == "OK 0"
  expect send(edit state, "STATUS") == "OK latest=2 base=2 changes=1"
  expect send(edit state, "WAITING") == "OK 0"
}

test "only the changes that conflict are given up, and the rest can be committed" {
  var state = overtaken(hall(), ["SEAT eze t2", "SEAT obi t1", "ADD TABLE t4 8"], ["SEAT eze t3"])
  expect send(edit state, "COMMIT") == "* clash seat eze\nERR conflict"
  expect send(edit state, "REBASE") == "* seat eze at t2\nOK 1"
  expect send(edit state, "DIFF") == "* seat obi at t1\n* table t4 8 bride=8 groom=8\nOK 2"
  expect send(edit state, "COMMIT") == "OK 3"
}

test "a move that relied on one that's given up goes too" {
  var state = overtaken(hall(), ["SEAT ade t2", "SEAT eze t1"], ["PIN ade"])
  expect send(edit state, "REBASE") == "* seat ade at t2\n* seat eze at t1\nOK 2"
  expect send(edit state, "STATUS") == "OK latest=2 base=2 changes=0"
}

test "a seat is given up before a new household, a request or a pin" {
  var state = overtaken(
    hall(),
    [household("bank", 2), "SEAT bank t1", "PIN ade", "APART eze uche", "SEAT uche t2"],
    ["SEAT obi t1", "SEAT eze t2"],
  )
  expect send(edit state, "REBASE") == "* seat bank at t1\n* seat uche at t2\nOK 2"
  expect send(edit state, "STATUS") == "OK latest=2 base=2 changes=3"
}

test "a household that's brought back keeps its seat and its requests" {
  var state = overtaken(
    hall(),
    ["DROP HOUSEHOLD ade"],
    [each("PIN ade", "APART ade obi", "SET HOUSEHOLD ade bride: Ade")],
  )
  expect send(edit state, "REBASE").ends_with("OK 3")
  expect send(edit state, "SEAT uche t1") == "ERR apart ade uche t1"
}

test "a household whose id was taken doesn't leave its seat or its requests to the other" {
  var state = overtaken(
    hall(),
    ["ADD HOUSEHOLD bank bride: Ojo", "SEAT bank t2", "APART bank obi"],
    ["ADD HOUSEHOLD bank groom: Musa"],
  )
  expect send(edit state, "REBASE")
    == "* household bank bride: Ojo\n* request bank obi apart\n* seat bank at t2\nOK 3"
}

test "a rebase stops when its work is used up" {
  state = overtaken(hall(), ["SEAT ade t2", "SEAT eze t1"], ["PIN ade"])
  expect rebase(state.draft("ada"), state.latest().layout, max_work: 1) is none
}

test "a guest whose move to another household is given up stays in the old one" {
  var state = overtaken(
    hall(),
    ["SET HOUSEHOLD eze bride: eze 1; eze 2", "SET HOUSEHOLD uche bride: uche 1; eze 3"],
    ["SET HOUSEHOLD uche groom: uche 1"],
  )
  expect send(edit state, "REBASE")
    == "* household uche bride: uche 1; eze 3\n* household eze bride: eze 1; eze 2\nOK 2"
  expect send(edit state, "SHOW eze").contains("\n* guest eze 3\n")
}

test "a household whose new id was taken keeps its old one, with its seat and its requests" {
  var state = overtaken(
    hall(),
    ["DROP HOUSEHOLD ade", "ADD HOUSEHOLD bank bride: ade 1; ade 2", "SEAT bank t1"],
    ["ADD HOUSEHOLD bank groom: Musa"],
  )
  expect send(edit state, "REBASE").ends_with("OK 5")
  expect send(edit state, "HOUSEHOLDS t1") == "* ade bride 2 at t1\nOK 1"
  expect send(edit state, "REQUESTS") == "* apart ade uche\nOK 1"
}

// The ligature is three bytes long, and stands for four words.
test "names that take longer to compare use up more of a rebase's work" {
  (name, is_finished) = each(("Ojo", true), ("\u{fdfa}".repeat(40), false))
  state = overtaken(
    hall(),
    ["SEAT ade t2", "SEAT eze t1"],
    ["PIN ade", "ADD HOUSEHOLD bank bride: {name}"],
  )
  rebased = rebase(state.draft("ada"), state.latest().layout, max_work: 40)
  expect (rebased is not none) == is_finished
}

// In the hall that has associations, returns the rows of Ada's refused COMMIT, and then of her
// REBASE. What's left has to commit.
fn conflicts_and_losses(mine: [Str], theirs: [Str]) -> (Text, Text) {
  var state = overtaken(associations(), mine, theirs)
  (refusal, losses) = (conflicts(edit state, "ada"), rows(edit state, "ada", "REBASE"))
  expect send(edit state, "COMMIT").starts_with("OK")
  (refusal.join(", "), losses.join(", "))
}

test "a household's group clashes with another group, and is stray once the household is gone" {
  expect conflicts_and_losses(["GROUP choir p d"], ["GROUP oldboys p"])
    == ("clash group p", "group p choir")
  expect conflicts_and_losses(["GROUP choir p"], ["DROP HOUSEHOLD p"])
    == ("stray_group p", "group p choir")
  expect conflicts_and_losses(["DROP HOUSEHOLD p"], ["GROUP choir p"])
    == ("stray_group p", "household p dropped")
}

test "a household that's brought back keeps its group, and one whose id was taken doesn't pass it on" {
  expect conflicts_and_losses(["DROP HOUSEHOLD c"], ["SET HOUSEHOLD c bride: Ojo"])
    == ("clash household c", "group c -, household c dropped")
  expect conflicts_and_losses([household("q", 1), "GROUP choir q"], [household("q", 2)])
    == ("clash household q", "group q choir, household q bride: q 1")
}

test "a group outlasts a SET that's given up" {
  expect conflicts_and_losses(
    ["SET HOUSEHOLD d bride: Ojo", "GROUP choir d"],
    ["SET HOUSEHOLD d bride: Musa"],
  ) == ("clash household d", "household d bride: Ojo")
}

test "a reservation and a stranger's seat can't both commit, in either order" {
  seats = ["SEAT p t1", "SEAT m t2"]
  expect conflicts_and_losses(seats, ["RESERVE t1 choir"]) == ("reserved p t1", "seat p at t1")
  expect conflicts_and_losses(["RESERVE t1 choir"], seats) == ("reserved p t1", "reserve t1 choir")
}

test "a move is given up before a reservation, and that before a group" {
  expect conflicts_and_losses(["RESERVE t1 choir", "SEAT c t1"], ["UNGROUP c"])
    == ("reserved c t1", "seat c at t1")
  expect conflicts_and_losses(["GROUP band c", "SEAT c t1"], ["RESERVE t1 choir"])
    == ("reserved c t1", "seat c at t1")
  expect conflicts_and_losses(["GROUP band c", "RESERVE t1 oldboys"], ["SEAT c t1"])
    == ("reserved c t1", "reserve t1 oldboys")
  expect conflicts_and_losses(["UNGROUP c"], ["RESERVE t1 choir", "SEAT c t1"])
    == ("reserved c t1", "group c -")
}

test "a reservation clashes with another, and is stray once its table is gone" {
  expect conflicts_and_losses(["RESERVE t2 choir"], ["RESERVE t2 band"])
    == ("clash reserve t2", "reserve t2 choir")
  expect conflicts_and_losses(["RESERVE t2 choir"], ["DROP TABLE t2"])
    == ("stray_reserve t2", "reserve t2 choir")
  expect conflicts_and_losses(["DROP TABLE t2"], ["RESERVE t2 choir"])
    == ("stray_reserve t2", "table t2 dropped")
}

test "a reservation goes with adding or dropping its table, but not with a SET" {
  expect conflicts_and_losses(["ADD TABLE t4 4", "RESERVE t4 choir"], ["ADD TABLE t4 5"])
    == ("clash table t4", "reserve t4 choir, table t4 4 bride=4 groom=4")
  expect conflicts_and_losses(["SET TABLE t1 3", "RESERVE t1 choir"], ["SET TABLE t1 5"])
    == ("clash table t1", "table t1 3 bride=3 groom=3")

  var state = overtaken(
    associations() + ["RESERVE t1 choir"],
    ["DROP TABLE t1"],
    [each("SET TABLE t1 5", "SEAT a t1")],
  )
  expect send(edit state, "REBASE") == "* reserve t1 -\n* table t1 dropped\nOK 2"
  expect send(edit state, "SEAT d t1") == "ERR reserved d t1"
}

test "a group and a reservation merge with someone else's SET" {
  var state = overtaken(
    associations(),
    ["GROUP choir d", "RESERVE t3 choir"],
    ["SET HOUSEHOLD d bride: Ojo", "SET TABLE t3 5"],
  )
  expect send(edit state, "COMMIT") == "OK 3"
  expect send(edit state, "SHOW d") == "* d bride 1 waiting group=choir\n* guest Ojo\nOK 2"
  expect send(edit state, "TABLES").contains("\n* t3 0/5 bride=0/5 groom=0/5 for=choir\n")
}
