import ./helpers { associations_after }
import ./suggestions

// Drafts these lines in the hall that has associations, and returns where FILL puts everyone.
fn filled(lines: [Str], group: Id? = none) -> Text {
  filling = suggestions.fill(associations_after(lines).view("ada"), group)
  (
    filling.moves.map(move => "{move.household}>{move.to}") + filling.waiting.map(id => "{id}>-")
  ).join(" ")
}

test "one group's households bring their companions, and keep away from their rivals" {
  lines = ["RESERVE t3 choir", "TOGETHER c d", "APART a b", "SEAT p t1", "PIN p"]
  expect filled(lines, "choir") == "a>t3 b>t2 c>t2 d>t2 elder>high"
}

test "a group that only a reservation names has nobody to seat, and an unknown one is refused" {
  expect filled(["RESERVE t10 band"], "band") == ""
  expect filled([], "band") fails :no_group("band")
}

test "a companion who can't be seated is listed as waiting, whatever their group" {
  expect filled(["TOGETHER m a"], "oldboys") == "n>t1 a>- m>-"
  expect filled(["TOGETHER m c", "TOGETHER c d", "APART m d"], "oldboys") == "n>t1 c>- d>- m>-"
}

test "groups take turns as people count, and then come the largest parties" {
  expect filled(["GROUP g10 m", "GROUP g9 n"]) == "a>t1 b>t2 c>t1 d>t2 elder>high m>t10 n>t3 p>t3"
  expect filled(["GROUP band c b", "TOGETHER c d", "TOGETHER d p", "RESERVE t2 choir"], "band")
    == "b>t3 c>t1 d>t1 p>t1"
}

test "a table is chosen for its reservation, then its group, then its side, then being empty" {
  start = ["GROUP band c d m", "SEAT d t1"]
  for (more, seats) in [
    (["SEAT m t2", "RESERVE t10 band"], "c>t10"),
    (["SEAT m t2", "SEAT p t1"], "c>t1"),
    (["SEAT m t1", "SEAT d t2"], "c>t2"),
    (["UNGROUP m", "UNGROUP d"], "c>t2"),
  ] {
    expect filled(start[..] + more, "band") == seats
  }

  no_empty_table = ["GROUP band c", "SEAT m t1", "SEAT b t2", "SEAT n t3", "SEAT d t10"]
  expect filled(no_empty_table, "band") == "c>t2"
}

test "an honored party waits for a table of honor, unless the hall has none" {
  expect filled(["GROUP obas elder", "RESERVE high choir", "RESERVE t1 obas"], "obas") == "elder>-"
  expect filled(["GROUP obas elder", "DROP TABLE high"], "obas") == "elder>t1"
  expect filled(["GROUP obas elder", "TOGETHER elder d"], "obas") == "d>t1 elder>t1"
}
