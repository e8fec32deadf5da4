import ./helpers { household, state_after }

fn is_allowed(move: Move) -> Bool { are_allowed([move]) }

fn are_allowed(moves: [Move]) -> Bool {
  hall = state_after([
    "ADD TABLE high 9 honor",
    "ADD TABLE dais 9 honor",
    "ADD TABLE t1 9",
    "ADD TABLE t2 9",
    household("oba", 2, "bride honored"),
    household("mama", 1),
    household("ade", 2),
    household("eze", 2),
    "SEAT oba high",
    "SEAT mama t1",
    "PIN mama",
    "SEAT ade t1",
  ])
    .draft("ada")
    .view()
  changes_for(hall, moves) is not none
}

expect is_allowed(Move { household: "ade", from: "t1", to: "t2" })
expect is_allowed(Move { household: "eze", from: none, to: "t2" })
expect is_allowed(Move { household: "oba", from: "high", to: "dais" })

test "a move can't shift a pinned elder, take a place of honor or start from the wrong table" {
  expect not is_allowed(Move { household: "mama", from: "t1", to: "t2" })
  expect not is_allowed(Move { household: "oba", from: "high", to: "t2" })
  expect not is_allowed(Move { household: "oba", from: none, to: "t2" })
  expect not is_allowed(Move { household: "ade", from: "t2", to: "t1" })
}

test "a chain can't send one household to two tables" {
  first = Move { household: "eze", from: none, to: "t1" }
  expect are_allowed([first, Move { household: "ade", from: "t1", to: "t2" }])
  expect not are_allowed([first, Move { household: "eze", from: none, to: "t2" }])
}
