import ./helpers { associations, drafted, families, household, send, send_all_as, state_after }

test "a table takes guests up to its chairs, however it comes to be crowded" {
  var state = state_after([
    "ADD TABLE t1 5",
    household("ade", 3),
    household("eze", 2, "groom"),
    household("obi", 1),
  ])
  expect send(edit state, "SEAT ade t1") == "OK"
  expect send(edit state, "SEAT eze t1") == "OK"
  expect send(edit state, "SEAT obi t1") == "ERR chairs t1 6/5"
  expect send(edit state, "SET TABLE t1 4") == "ERR chairs t1 5/4"
  expect send(edit state, "SET HOUSEHOLD eze groom: A; B; C") == "ERR chairs t1 6/5"
  expect send(edit state, "DROP TABLE t1") == "ERR occupied t1"
  expect send(edit state, "TABLES") == "* t1 5/5 bride=3/5 groom=2/5\nOK 1"
  expect send(edit state, "WAITING") == "* obi bride 1 waiting\nOK 1"
}

test "a side fills no more than its share" {
  var state = state_after([
    "ADD TABLE t1 10 bride=3 groom=2",
    household("ade", 3),
    household("eze", 3, "groom"),
    household("obi", 1),
  ])
  expect send(edit state, "SEAT ade t1") == "OK"
  expect send(edit state, "SEAT obi t1") == "ERR share t1 bride 4/3"
  expect send(edit state, "SEAT eze t1") == "ERR share t1 groom 3/2"
  expect send(edit state, "SET HOUSEHOLD ade groom: A; B; C") == "ERR share t1 groom 3/2"
}

test "a table of honor is for honored households" {
  var state = state_after([
    "ADD TABLE high 9 honor",
    "ADD TABLE t1 9",
    household("oba", 2, "bride honored"),
    household("ade", 2),
    "SEAT oba high",
    "SEAT ade t1",
  ])
  expect send(edit state, "SEAT ade high") == "ERR honor ade high"
  expect send(edit state, "SET TABLE t1 9 honor") == "ERR honor ade t1"
  expect send(edit state, "SET HOUSEHOLD oba bride: Kabiyesi") == "ERR honor oba high"
  expect send(edit state, "SEAT oba t1") == "OK"
}

test "a household that moves gives up its old place" {
  var state = state_after(["ADD TABLE t1 2", "ADD TABLE t2 2", household("ade", 2), "SEAT ade t1"])
  expect send(edit state, "SEAT ade t3") == "ERR no_table t3"
  expect send(edit state, "SEAT eze t2") == "ERR no_household eze"
  expect send(edit state, "SEAT ade t2") == "OK"
  expect send(edit state, "HOUSEHOLDS t1") == "OK 0"
  expect send(edit state, "HOUSEHOLDS t2") == "* ade bride 2 at t2\nOK 1"
  expect send(edit state, "DROP HOUSEHOLD ade") == "OK"
  expect send(edit state, "DROP TABLE t2") == "OK"
}

test "a pinned household stays until it's unpinned" {
  var state = state_after(["ADD TABLE t1 2", "ADD TABLE t2 2", household("mama", 1)])
  expect send(edit state, "PIN mama") == "ERR unseated mama"
  for line in ["SEAT mama t1", "PIN mama", "SEAT mama t1"] { expect send(edit state, line) == "OK" }
  for line in ["SEAT mama t2", "UNSEAT mama", "DROP HOUSEHOLD mama"] {
    expect send(edit state, line) == "ERR pinned mama"
  }

  expect send(edit state, "HOUSEHOLDS") == "* mama bride 1 at t1 pinned\nOK 1"
  expect send(edit state, "UNPIN mama") == "OK"
  expect send(edit state, "UNSEAT mama") == "OK"
  expect send(edit state, "WAITING") == "* mama bride 1 waiting\nOK 1"
}

fn three_households() -> List<Text> {
  [
    "ADD TABLE t1 6",
    "ADD TABLE t2 5",
    household("ade", 2),
    household("eze", 2),
    household("obi", 2),
  ]
}

test "a keep-apart pair never shares a table" {
  var state = state_after(three_households() + ["APART eze ade", "SEAT ade t1", "SEAT obi t1"])
  expect send(edit state, "SEAT eze t1") == "ERR apart ade eze t1"
  expect send(edit state, "APART ade obi") == "ERR apart ade obi t1"
  expect send(edit state, "TOGETHER ade eze") == "ERR contradicts ade eze"
  expect send(edit state, "APART ade uche") == "ERR no_household uche"
  expect send(edit state, "DROP REQUEST ade obi") == "ERR no_request ade obi"
  expect send(edit state, "DROP REQUEST ade eze") == "OK"
  expect send(edit state, "SEAT eze t1") == "OK"
}

test "companions, and their companions, move as one" {
  var state = state_after(three_households() + ["TOGETHER ade eze", "TOGETHER obi eze"])
  expect send(edit state, "SEAT ade t2") == "ERR chairs t2 6/5"
  expect send(edit state, "SEAT ade t1") == "OK"
  expect send(edit state, "WAITING") == "OK 0"
  expect send(edit state, "PIN obi") == "OK"
  expect send(edit state, "UNSEAT ade") == "ERR pinned obi"
  expect send(edit state, "UNPIN obi") == "OK"
  expect send(edit state, "UNSEAT ade") == "OK"
  expect send(edit state, "HOUSEHOLDS t1") == "OK 0"
}

test "households can't become companions while they're in different places" {
  var state = state_after(three_households() + ["SEAT ade t1", "SEAT eze t2"])
  expect send(edit state, "TOGETHER ade eze") == "ERR together ade eze"
  expect send(edit state, "TOGETHER ade obi") == "ERR together ade obi"
}

test "a household that's dropped takes its requests with it" {
  var state =
    state_after(three_households() + ["TOGETHER ade eze", "APART obi ade", "APART obi eze"])
  expect send(edit state, "REQUESTS")
    == "* apart ade obi\n* apart eze obi\n* together ade eze\nOK 3"
  expect send(edit state, "DROP HOUSEHOLD eze") == "OK"
  expect send(edit state, "REQUESTS") == "* apart ade obi\nOK 1"
}

test "GROUP replaces a household's group, and changes all of its households or none" {
  var state = drafted(associations(), [])
  expect send(edit state, "GROUP band d nobody") == "ERR no_household nobody"
  expect send(edit state, "UNGROUP nobody") == "ERR no_household nobody"
  expect send(edit state, "UNGROUP d") == "OK"
  expect send(edit state, "STATUS") == "OK latest=1 base=1 changes=0"

  expect send(edit state, "GROUP Band d a d") == "OK"
  expect send(edit state, "UNGROUP m") == "OK"
  expect send(edit state, "DIFF") == "* group a band\n* group d band\n* group m -\nOK 3"
}

test "SET keeps a household's group, and DROP removes it" {
  var state = drafted(associations(), [
    "SEAT c t1",
    "PIN c",
    "SET HOUSEHOLD c groom: Ojo",
    "DROP HOUSEHOLD b",
    household("b", 1),
  ])
  expect send(edit state, "HOUSEHOLDS t1") == "* c groom 1 at t1 pinned group=choir\nOK 1"
  expect send(edit state, "SHOW b") == "* b bride 1 waiting\n* guest b 1\nOK 2"
}

test "only a group's households sit at its table, whichever edit would have it otherwise" {
  var state = drafted(associations(), ["RESERVE t1 choir", "SEAT a t1"])
  expect send(edit state, "SEAT d t1") == "ERR reserved d t1"
  for line in ["UNGROUP a", "RESERVE t1 oldboys", "GROUP oldboys d a"] {
    expect send(edit state, line) == "ERR reserved a t1"
  }

  expect send(edit state, "SHOW d").starts_with("* d bride 1 waiting\n")
  expect send(edit state, "SEAT m t1") == "ERR reserved m t1"  // It wouldn't fit either.
  expect send(edit state, "SET TABLE t1 5") == "OK"
  expect send(edit state, "TABLES").contains("\n* t1 3/5 bride=3/5 groom=0/5 for=choir\n")
  expect send(edit state, "HOUSEHOLDS t1") == "* a bride 3 at t1 group=choir\nOK 1"
  expect send(edit state, "SEAT b t2") == "OK"
  expect send(edit state, "RELEASE t1") == "OK"
  expect send(edit state, "SEAT d t1") == "OK"
}

test "honor, shares and companions still count at a reserved table" {
  var state = drafted(associations(), [
    "RESERVE high choir",
    "SET TABLE t1 4 bride=2",
    "RESERVE t1 choir",
    "TOGETHER c d",
  ])
  expect send(edit state, "SEAT b high") == "ERR honor b high"
  expect send(edit state, "SEAT a t1") == "ERR share t1 bride 3/2"
  expect send(edit state, "SEAT c t1") == "ERR reserved d t1"
  expect send(edit state, "TABLES").starts_with("* high 0/2 bride=0/2 groom=0/2 honor for=choir\n")
}

test "RESERVE needs a table, replaces its reservation, and is undone by RELEASE or DROP" {
  var state = drafted(associations(), [])
  expect send(edit state, "RESERVE t9 choir") == "ERR no_table t9"
  expect send(edit state, "RELEASE t9") == "ERR no_table t9"
  expect send(edit state, "RELEASE t1") == "OK"
  expect send(edit state, "STATUS") == "OK latest=1 base=1 changes=0"

  send_all_as(edit state, "ada", ["RESERVE t1 choir", "RESERVE t2 choir", "RESERVE t3 choir"])
  expect send(edit state, "COMMIT") == "OK 2"
  send_all_as(edit state, "ada", [
    "RESERVE t1 band", "RELEASE t2", "DROP TABLE t3", "ADD TABLE t3 4",
  ])
  expect send(edit state, "DIFF") == "* reserve t1 band\n* reserve t2 -\n* reserve t3 -\nOK 3"
}

test "GROUPS counts guests, and lists a group while a household or a reservation names it" {
  var state = drafted(associations(), [
    "SEAT a t10",
    "SEAT c t10",
    "SEAT b t2",
    "RESERVE t3 class-10",
    "GROUP class-9 m n",
  ])
  expect send(edit state, "GROUPS") == """
    * choir guests=8 waiting=2 tables=t2,t10
    * class-9 guests=4 waiting=4 tables=-
    * class-10 guests=0 waiting=0 tables=-
    OK 3
    """
}

test "JOIN adds the second household's guests after the first's, and frees their chairs" {
  var state = drafted(families(), ["JOIN ade son"])
  expect send(edit state, "SHOW ade") == """
    * ade bride 3 at t1
    * guest Adébáyọ̀, Ọlá
    * guest Adébáyọ̀, Fúnmi
    * guest Adébáyọ̀, Túndé
    OK 4
    """
  expect send(edit state, "SHOW son") == "ERR no_household son"
  expect send(edit state, "TABLES").contains("\n* t2 2/4 bride=0/2 groom=2/4\n")
  expect send(edit state, "DIFF") == """
    * household ade bride: Adébáyọ̀, Ọlá; Adébáyọ̀, Fúnmi; Adébáyọ̀, Túndé
    * household son dropped
    * seat son waiting
    OK 3
    """
}

test "a joined household keeps the first one's side, group, seat and pin" {
  var state = drafted(families(), ["GROUP choir ade", "GROUP band obi", "PIN ade", "JOIN ade obi"])
  expect send(edit state, "HOUSEHOLDS t1") == "* ade bride 3 at t1 pinned group=choir\nOK 1"
  expect send(edit state, "TABLES").starts_with("* t1 3/4 bride=3/4 groom=0/4\n")
  expect send(edit state, "GROUPS") == "* choir guests=3 waiting=0 tables=t1\nOK 1"
}

test "newcomers take the first household's honor and group, and so may sit at its table" {
  var state = drafted(associations(), ["SET TABLE high 3 honor", "RESERVE high choir"])
  send_all_as(edit state, "ada", ["SEAT elder high", "JOIN elder p"])
  expect send(edit state, "HOUSEHOLDS high") == "* elder bride 3 honored at high group=choir\nOK 1"
  expect send(edit state, "JOIN d elder") == "OK"
  expect send(edit state, "SHOW d").starts_with("* d bride 4 waiting\n")
}

test "those who join a waiting household wait too, and their id is free" {
  var state = drafted(families(), ["JOIN musa son"])
  expect send(edit state, "WAITING") == "* musa bride 4 waiting\n* obi groom 1 waiting\nOK 2"
  expect send(edit state, "ADD HOUSEHOLD son groom: Okafor, Emeka") == "OK"
}

test "JOIN meets the two households' request to sit together" {
  var state = drafted(families(), ["TOGETHER musa obi", each("JOIN musa obi", "JOIN obi musa")])
  expect send(edit state, "REQUESTS") == "OK 0"
}

test "JOIN is refused if the table can't take the newcomers" {
  var state = drafted(families(), [])
  expect send(edit state, "JOIN ade musa") == "ERR chairs t1 5/4"
  expect send(edit state, "STATUS") == "OK latest=1 base=1 changes=0"
  expect send(edit state, "SET TABLE t2 6 bride=2") == "OK"
  expect send(edit state, "JOIN son ade") == "ERR share t2 bride 3/2"
  expect send(edit state, "HOUSEHOLDS t1") == "* ade bride 2 at t1\nOK 1"
}

test "JOIN needs two households, with up to 100 guests between them" {
  var state = drafted(families(), [household("big", 98)])
  for (line, reply) in [
    ("JOIN nobody ade", "ERR no_household nobody"),
    ("JOIN ade nobody", "ERR no_household nobody"),
    ("JOIN x y", "ERR no_household x"),
    ("JOIN y x", "ERR no_household y"),
    ("JOIN ade ADE", "ERR bad pair"),
    ("JOIN x x", "ERR bad pair"),
    ("JOIN big musa", "ERR bad size"),
    ("JOIN ade big", "ERR chairs t1 100/4"),
    ("JOIN big ade", "OK"),
  ] {
    expect (line, send(edit state, line)) == (line, reply)
  }
}

test "a pinned household can take in another, but can't be joined to one" {
  var state = drafted(families(), [each("SEAT son t1", "SEAT son t2"), "PIN son"])
  expect send(edit state, each("JOIN ade son", "JOIN musa son")) == "ERR pinned son"
  expect send(edit state, "JOIN son obi") == "OK"
}

test "households that asked to be apart can't be joined, seated or not" {
  var state = drafted(families(), ["APART ade son", "APART musa obi"])
  expect send(edit state, "JOIN ade son") == "ERR contradicts ade son"
  expect send(edit state, "JOIN obi musa") == "ERR contradicts musa obi"
}

test "the newcomers' requests pass to the joined household, which keeps its own" {
  var state =
    drafted(families(), ["APART son obi", "APART son musa", "APART ade musa", "APART ade eze"])
  expect send(edit state, "JOIN ade son") == "OK"
  expect send(edit state, "REQUESTS") == "* apart ade eze\n* apart ade musa\n* apart ade obi\nOK 3"
  expect send(edit state, "SEAT obi t1") == "ERR apart ade obi t1"
}

test "the newcomers' companions become the joined household's" {
  var state = drafted(families(), ["SEAT obi t2", "TOGETHER son obi", "JOIN eze son", "UNSEAT eze"])
  expect send(edit state, "REQUESTS") == "* together eze obi\nOK 1"
  expect send(edit state, "HOUSEHOLDS t2") == "OK 0"
}

test "a JOIN that would break one of the newcomers' requests is refused" {
  var state = drafted(families(), ["SEAT obi t1", "APART son obi", "TOGETHER son eze"])
  expect send(edit state, "JOIN musa son") == "ERR together eze musa"
  expect send(edit state, "DROP REQUEST son eze") == "OK"
  expect send(edit state, "JOIN ade son") == "ERR apart ade obi t1"
}

test "households that asked opposite things of a third can't be joined" {
  var state = drafted(families(), ["APART son obi", "TOGETHER musa obi"])
  expect send(edit state, "JOIN musa son") == "ERR contradicts musa obi"
  expect send(edit state, "JOIN son musa") == "ERR contradicts obi son"
}
