// Examples of what happens when a JOIN, or an id that's used again, meets someone else's draft.
import ./helpers { commit, conflicts, drafted, families, overtaken, rows, send, send_all_as }
import ./state { State }

const parents = "Adébáyọ̀, Ọlá; Adébáyọ̀, Fúnmi"
const rename_son = "SET HOUSEHOLD son bride: Adébáyọ̀, Babátúndé"
const add_bisi = "SET HOUSEHOLD ade bride: {parents}; Adébáyọ̀, Bísí"

// The member's COMMIT has to be refused. Returns what their REBASE then gives up.
fn lose_conflict(edit state: State, member: Str) -> List<Text> {
  _ = conflicts(edit state, member)
  rows(edit state, member, "REBASE")
}

// Returns a household's row, and then its guests'.
fn show(edit state: State, member: Str, id: Str) -> List<Text> {
  rows(edit state, member, "SHOW {id}")
}

// ## A JOIN is one change

test "a JOIN merges with someone else's seat at its table" {
  var state = overtaken(families(), ["JOIN ade son"], ["SEAT obi t1"])
  expect send(edit state, "COMMIT") == "OK 3"
  expect send(edit state, "TABLES").starts_with("* t1 4/4 bride=3/4 groom=1/4\n")
}

test "a JOIN clashes with a change to the newcomers, and is given up whole" {
  var state = overtaken(
    families(),
    ["JOIN ade son"],
    ["SET HOUSEHOLD son bride: Adébáyọ̀, Túndé; Adébáyọ̀, Bísí"],
  )
  expect send(edit state, "COMMIT") == "* clash household son\nERR conflict"
  expect send(edit state, "REBASE").ends_with("\nOK 3")
  expect send(edit state, "HOUSEHOLDS t1") == "* ade bride 2 at t1\nOK 1"
  expect send(edit state, "HOUSEHOLDS t2") == "* eze groom 2 at t2\n* son bride 2 at t2\nOK 2"
}

test "whatever a JOIN conflicts with, a rebase puts the newcomers back" {
  (theirs, conflict) = each(
    ("PIN son", "clash seat son"),
    ("SET HOUSEHOLD ade bride: Ojo", "clash household ade"),
    ("DROP HOUSEHOLD ade", "clash household ade"),
    ("SEAT eze t1", "chairs t1 5/4"),
    ("APART ade son", "stray_request ade son"),
    ("GROUP choir son", "stray_group son"),
    ("JOIN son obi", "clash household son"),
    ("JOIN musa son", "duplicate ade musa Adébáyọ̀, Túndé"),
  )
  var state = overtaken(families(), ["JOIN ade son"], [theirs])
  expect conflicts(edit state, "ada") == [conflict]
  expect send(edit state, "REBASE").contains("* household ade bride: ")
  expect send(edit state, "STATUS") == "OK latest=2 base=2 changes=0"
}

test "a rebase doesn't lose a newcomer whose name was corrected" {
  mine: List<Text> = each(
    [rename_son, "JOIN ade son"],
    ["JOIN ade son", "SET HOUSEHOLD ade bride: {parents}; Adébáyọ̀, Babátúndé"],
  )
  var state = overtaken(families(), mine, [add_bisi])
  expect lose_conflict(edit state, "ada").sorted() == [
    "household ade bride: {parents}; Adébáyọ̀, Babátúndé",
    "household son dropped",
    "seat son waiting",
  ]
  expect send(edit state, "COMMIT") == "OK 2"
  expect show(edit state, "ada", "ade")[0] == "ade bride 3 at t1"
  expect show(edit state, "ada", "son") == ["son bride 1 at t2", "guest Adébáyọ̀, Túndé"]
  expect state.latest().layout.guest_count() == 10
}

test "a JOIN is given up whole, even if the joined household was then dropped or joined" {
  var state = overtaken(
    families(),
    [rename_son, "JOIN ade son", each("DROP HOUSEHOLD ade", "JOIN obi ade")],
    [add_bisi],
  )
  _ = lose_conflict(edit state, "ada")
  expect send(edit state, "DIFF") == "OK 0"
}

test "a newcomer whose name someone else corrects has one place" {
  var state = overtaken(families(), ["JOIN ade son"], [rename_son])
  _ = lose_conflict(edit state, "ada")
  expect send(edit state, "COMMIT") == "OK 2"
  expect show(edit state, "ada", "ade")[0] == "ade bride 2 at t1"
  expect show(edit state, "ada", "son") == ["son bride 1 at t2", "guest Adébáyọ̀, Babátúndé"]
  expect state.latest().layout.guest_count() == 9
}

test "a JOIN clashes with one to a different household, where the name has since been corrected" {
  var state = overtaken(families(), ["JOIN ade son"], ["JOIN musa son"])
  commit(edit state, "bola", [
    "SET HOUSEHOLD musa bride: Musa, Sani; Musa, Amina; Musa, Bello; Adébáyọ̀, Babátúndé",
  ])
  _ = lose_conflict(edit state, "ada")
  expect show(edit state, "ada", "ade")[0] == "ade bride 2 at t1"
  expect show(edit state, "ada", "musa")[0] == "musa bride 4 waiting"
}

test "a move by hand clashes with a JOIN of that guest, whose name has since been corrected" {
  var state = overtaken(
    families(),
    ["DROP HOUSEHOLD son", "ADD HOUSEHOLD tunde bride: Adébáyọ̀, Túndé"],
    [rename_son, "JOIN ade son"],
  )
  expect lose_conflict(edit state, "ada") == ["household tunde bride: Adébáyọ̀, Túndé"]
}

test "a JOIN clashes with a DROP that was committed first" {
  var state = overtaken(families(), ["JOIN ade son"], ["DROP HOUSEHOLD son"])
  _ = lose_conflict(edit state, "ada")
  expect show(edit state, "ada", "ade")[0] == "ade bride 2 at t1"
  expect send(edit state, "SHOW son") == "ERR no_household son"
}

test "a JOIN that outlasts one rebase is still one change in the next" {
  var state = overtaken(families(), [rename_son, "JOIN ade son"], ["SEAT obi t1"])
  expect send(edit state, "REBASE") == "OK 0"
  commit(edit state, "bola", ["UNSEAT obi", each(add_bisi, "DROP HOUSEHOLD son")])
  _ = lose_conflict(edit state, "ada")
  expect send(edit state, "DIFF") == "OK 0"
}

test "a JOIN agrees with the same JOIN, and with a DROP that's committed after it" {
  var state = overtaken(families(), [each("JOIN ade son", "DROP HOUSEHOLD son")], ["JOIN ade son"])
  expect send(edit state, "COMMIT") == "OK 3"
  expect show(edit state, "ada", "ade")[0] == "ade bride 3 at t1"
}

test "two JOINs in a row are given up together" {
  var state =
    overtaken(families(), ["JOIN musa son", "JOIN obi musa", "SET TABLE t1 5"], [rename_son])
  expect conflicts(edit state, "ada") == ["clash household son"]
  expect send(edit state, "REBASE").ends_with("\nOK 4")
  expect rows(edit state, "ada", "DIFF") == ["table t1 5 bride=5 groom=5"]
}

test "a clash over one slot, or a broken rule, is reported before a clash over who is who" {
  (mine, theirs, conflict): (List<Text>, Text, Text) = each(
    (["JOIN ade son", "SET TABLE t1 5"], "SET TABLE t1 6", "clash table t1"),
    (["JOIN ade son"], "SEAT eze t1", "chairs t1 5/4"),
  )
  var state = overtaken(families(), mine, ["DROP HOUSEHOLD son", theirs])
  expect conflicts(edit state, "ada") == [conflict]
}

// ## The requests that a JOIN passes on

test "a rebase that gives up a request that a JOIN passed on gives up the JOIN too" {
  var state = overtaken(families() + ["APART son obi"], ["JOIN ade son"], ["SEAT obi t1"])
  if each(false, true) {
    send_all_as(edit state, "ada", ["ADD HOUSEHOLD son groom: Okafor"])
  }

  expect send(edit state, "COMMIT") == "* apart ade obi t1\nERR conflict"
  expect send(edit state, "REBASE").contains("* request ade obi apart\n")
  expect send(edit state, "REQUESTS") == "* apart obi son\nOK 1"
  expect send(edit state, "SHOW son").ends_with("\n* guest Adébáyọ̀, Túndé\nOK 2")
  expect send(edit state, "HOUSEHOLDS t1") == "* ade bride 2 at t1\n* obi groom 1 at t1\nOK 2"
}

test "a JOIN goes with a request that it passed on, even if someone else has dropped the original" {
  theirs: List<Text> = each(["DROP REQUEST son obi", "SEAT obi t1"], ["DROP HOUSEHOLD obi"])
  var state = overtaken(families() + ["APART son obi"], ["JOIN ade son"], theirs)
  expect send(edit state, "REBASE").contains("* request ade obi apart\n")
  expect send(edit state, "DIFF") == "OK 0"
}

test "a rebase that gives up a JOIN gives up the requests that it passed on" {
  var state = overtaken(
    families() + ["APART son obi"],
    ["JOIN ade son", "APART ade musa"],
    [each("PIN son", "SEAT eze t1", "SET HOUSEHOLD ade bride: Ojo")],
  )
  expect send(edit state, "REBASE").contains("* request ade obi apart\n")
  expect send(edit state, "DIFF") == "* request ade musa apart\nOK 1"
}

test "a rebase doesn't lose the request of a newcomer whose name was corrected" {
  var state = overtaken(
    families() + ["APART son obi"],
    ["JOIN ade son", "SET HOUSEHOLD ade bride: {parents}; Adébáyọ̀, Dr Túndé"],
    ["SEAT obi t1"],
  )
  _ = lose_conflict(edit state, "ada")
  expect rows(edit state, "ada", "HOUSEHOLDS t1") == ["ade bride 2 at t1", "obi groom 1 at t1"]
  expect show(edit state, "ada", "son")[0] == "son bride 1 at t2"
  expect rows(edit state, "ada", "REQUESTS") == ["apart obi son"]
}

test "a request of the draft's own that a JOIN passed on is given up with it" {
  (mine, theirs): (List<Text>, Text) = each(
    (["APART son obi", "JOIN ade son"], "SET HOUSEHOLD son bride: Adébáyọ̀, Túndé; Adébáyọ̀, Bísí"),
    (["ADD HOUSEHOLD aunt bride: Ojo", "APART aunt obi", "JOIN ade aunt"], add_bisi),
  )
  var state = overtaken(families(), mine, [theirs])
  expect lose_conflict(edit state, "ada").has("request ade obi apart")
  expect rows(edit state, "ada", "REQUESTS") == []
}

test "a JOIN that's given up leaves no request behind, if someone else has joined the newcomer" {
  var state = overtaken(families() + ["APART son obi"], ["JOIN ade son"], ["JOIN eze son"])
  _ = lose_conflict(edit state, "ada")
  expect rows(edit state, "ada", "REQUESTS") == ["apart eze obi"]
}

test "a request that two JOINs passed on is kept or given up with both" {
  var state = overtaken(
    families(),
    ["APART son obi", "JOIN ade son", "JOIN musa obi"],
    [each(add_bisi, "SET HOUSEHOLD obi groom: Obi, Adaeze")],
  )
  _ = lose_conflict(edit state, "ada")
  expect send(edit state, "DIFF") == "OK 0"
}

test "a request goes with a guest who is moved by hand" {
  with_son = "ade bride: {parents}; Adébáyọ̀, Túndé"
  var state = overtaken(
    families() + ["APART son obi"],
    ["DROP HOUSEHOLD son", "SET HOUSEHOLD {with_son}", "APART ade obi"],
    ["SEAT obi t1"],
  )
  expect conflicts(edit state, "ada") == ["apart ade obi t1"]
  expect send(edit state, "REBASE") == """
    * household son dropped
    * request ade obi apart
    * request obi son dropped
    * seat son waiting
    * household {with_son}
    OK 5
    """
  expect rows(edit state, "ada", "REQUESTS") == ["apart obi son"]
}

// ## The requests that a JOIN relies on

// The son and his parents have each asked to be apart from Obi.
const both_apart: List<Text> = ["APART ade obi", "APART son obi"]

test "a JOIN clashes with dropping the request that the newcomers' own became" {
  var state =
    overtaken(families() + both_apart, ["JOIN ade son"], ["DROP REQUEST ade obi", "SEAT obi t1"])
  _ = lose_conflict(edit state, "ada")
  expect show(edit state, "ada", "son")[0] == "son bride 1 at t2"
  expect show(edit state, "ada", "obi")[0] == "obi groom 1 at t1"
  expect rows(edit state, "ada", "REQUESTS") == ["apart obi son"]
}

test "dropping that request clashes with the JOIN, if the JOIN was committed first" {
  requests: List<Text> = each(both_apart, ["APART ade obi"])
  var state = drafted(families() + requests, ["APART son obi", "JOIN ade son"])
  send_all_as(edit state, "bola", ["DROP REQUEST ade obi", "SEAT obi t1"])
  commit(edit state, "ada", [])
  expect lose_conflict(edit state, "bola") == ["request ade obi dropped", "seat obi at t1"]
  expect show(edit state, "bola", "ade")[0] == "ade bride 3 at t1"
  expect show(edit state, "bola", "obi")[0] == "obi groom 1 waiting"
  expect rows(edit state, "bola", "REQUESTS") == ["apart ade obi"]
}

test "a JOIN clashes with dropping a request that it passes on, in either order" {
  var state = drafted(families() + ["APART son obi"], ["JOIN ade son"])
  bolas: List<Text> = each(["DROP REQUEST son obi"], ["JOIN ade son", "DROP REQUEST ade obi"])
  send_all_as(edit state, "bola", bolas)
  if each(true, false) {
    commit(edit state, "bola", [])
    expect lose_conflict(edit state, "ada").has("request ade obi apart")
    expect rows(edit state, "ada", "REQUESTS") == []
  } else {
    commit(edit state, "ada", [])
    expect lose_conflict(edit state, "bola") == ["request obi son dropped"]
    expect rows(edit state, "bola", "REQUESTS") == ["apart ade obi"]
  }
}

test "a JOIN relies on the newcomers' request if the first household's was dropped before it" {
  var state = overtaken(
    families() + both_apart,
    ["DROP REQUEST ade obi", "JOIN ade son"],
    ["DROP REQUEST son obi"],
  )
  _ = lose_conflict(edit state, "ada")
  expect show(edit state, "ada", "son")[0] == "son bride 1 at t2"
}

test "a JOIN relies on a request that a rebase brought into its draft's base" {
  var state = overtaken(families() + ["APART son obi"], ["JOIN ade son"], ["APART ade obi"])
  expect send(edit state, "REBASE") == "OK 0"
  commit(edit state, "bola", ["DROP REQUEST ade obi"])
  _ = lose_conflict(edit state, "ada")
  expect rows(edit state, "ada", "REQUESTS") == ["apart obi son"]
}

test "a rebase lists the request that a JOIN relied on, if the same JOIN is already committed" {
  var state = overtaken(
    families() + ["APART ade obi"],
    ["APART son obi", "JOIN ade son"],
    ["JOIN ade son", "DROP REQUEST ade obi"],
  )
  expect lose_conflict(edit state, "ada") == ["request ade obi apart"]
}

test "a JOIN relies on a request to sit together in the same way" {
  var state = overtaken(
    families() + ["ADD HOUSEHOLD aunt bride: Ojo", "TOGETHER aunt obi", "TOGETHER musa obi"],
    ["JOIN musa aunt"],
    ["DROP REQUEST musa obi"],
  )
  _ = lose_conflict(edit state, "ada")
  expect rows(edit state, "ada", "REQUESTS") == ["together aunt obi"]
}

test "a JOIN combines with dropping a request that it doesn't rely on, in either order" {
  (dropped, left): (Text, List<Text>) =
    each(("ade musa", ["apart ade obi"]), ("son obi", ["apart ade musa", "apart ade obi"]))
  var state = drafted(families() + both_apart + ["APART ade musa"], ["JOIN ade son"])
  send_all_as(edit state, "bola", ["DROP REQUEST {dropped}"])
  for member in each(["ada", "bola"], ["bola", "ada"]) { commit(edit state, member, []) }
  expect rows(edit state, "ada", "REQUESTS") == left
}

test "two drafts that make the same JOIN agree on the requests that it passes on" {
  requests: List<Text> = each(both_apart, ["APART son obi"])
  var state = overtaken(families() + requests, ["JOIN ade son"], ["JOIN ade son"])
  commit(edit state, "ada", [])
  expect rows(edit state, "ada", "REQUESTS") == ["apart ade obi"]
}

test "once a JOIN is in a draft's base, its request can be dropped like any other" {
  var state = overtaken(families() + both_apart, ["JOIN ade son", "SEAT obi t2"], ["JOIN ade son"])
  expect send(edit state, "REBASE") == "OK 0"
  commit(edit state, "bola", ["DROP REQUEST ade obi"])
  commit(edit state, "ada", [])
}

// ## Ids that are used again

const reuse_son: [Str] = ["JOIN ade son", "ADD HOUSEHOLD son groom: Okafor, Emeka"]
const reuse_obi: [Str] = ["DROP HOUSEHOLD obi", "ADD HOUSEHOLD obi groom: Obi, Emeka"]

test "using an id again clashes with a request that was committed for its old household" {
  var state = overtaken(families(), reuse_son, ["APART son obi", "SEAT obi t1"])
  _ = lose_conflict(edit state, "ada")
  expect show(edit state, "ada", "son") == ["son bride 1 at t2", "guest Adébáyọ̀, Túndé"]
  expect rows(edit state, "ada", "REQUESTS") == ["apart obi son"]
}

test "a request clashes once its household's id has been used again, in one commit or in two" {
  var state = drafted(families(), [])
  send_all_as(edit state, "bola", ["APART son obi", "SEAT obi t1"])
  for lines in reuse_son.chunks(each(1, 2)) { commit(edit state, "ada", lines) }
  expect lose_conflict(edit state, "bola") == ["request obi son apart"]
  expect rows(edit state, "bola", "REQUESTS") == []
  expect rows(edit state, "bola", "DIFF") == ["seat obi at t1"]
}

test "a seat, a pin or a group doesn't pass to a household that took a dropped one's id" {
  (bolas, row): (List<Text>, Text) = each(
    (["SEAT obi t2", "PIN obi"], "obi groom 1 at t2 pinned"),
    (["GROUP choir obi"], "obi groom 1 waiting group=choir"),
  )
  var state = drafted(families(), [])
  send_all_as(edit state, "bola", bolas)
  if each(true, false) {
    send_all_as(edit state, "ada", reuse_obi)
    commit(edit state, "bola", [])
    expect lose_conflict(edit state, "ada") == ["household obi groom: Obi, Emeka"]
    expect show(edit state, "ada", "obi") == [row, "guest Obi, Ada"]
  } else {
    for lines in reuse_obi.chunks(each(1, 2)) { commit(edit state, "ada", lines) }
    expect lose_conflict(edit state, "bola").size == 1
    expect show(edit state, "bola", "obi") == ["obi groom 1 waiting", "guest Obi, Emeka"]
  }
}

test "unseating the old household doesn't unseat the new one that was given the same place" {
  var state = overtaken(families(), reuse_son + ["SEAT son t2"], ["UNSEAT son"])
  _ = lose_conflict(edit state, "ada")
  expect show(edit state, "ada", "son") == ["son bride 1 waiting", "guest Adébáyọ̀, Túndé"]
}

test "a household whose id was used again comes back as it was" {
  var state =
    overtaken(families() + ["GROUP choir son"], reuse_son + ["TOGETHER son obi"], [add_bisi])
  _ = lose_conflict(edit state, "ada")
  expect show(edit state, "ada", "son") == ["son bride 1 at t2 group=choir", "guest Adébáyọ̀, Túndé"]
  expect rows(edit state, "ada", "REQUESTS") == []
}

test "a new household whose seat is given up doesn't get the old one's" {
  var state = overtaken(
    families(),
    ["DROP HOUSEHOLD son", "ADD HOUSEHOLD son groom: Okafor, Emeka", "SEAT son t1"],
    ["SEAT eze t1"],
  )
  expect lose_conflict(edit state, "ada")
    == ["household son groom: Okafor, Emeka", "seat son at t1"]
}

test "an id can be used again beside changes that leave nothing of its old household's" {
  var state = overtaken(families(), reuse_son + ["APART son obi"], ["UNSEAT son", "SEAT obi t1"])
  commit(edit state, "ada", [])
  expect show(edit state, "ada", "son") == ["son groom 1 waiting", "guest Okafor, Emeka"]
}

test "SET keeps a household the same one, even after it was dropped and added back" {
  var state =
    drafted(families(), each([], ["DROP HOUSEHOLD obi", "ADD HOUSEHOLD obi groom: Obi, Ada"]))
  expect send(edit state, "STATUS") == "OK latest=1 base=1 changes=0"
  send_all_as(edit state, "ada", [
    rename_son,
    "DROP HOUSEHOLD obi",
    "ADD HOUSEHOLD obi groom: Obi, Ada",
    "SET HOUSEHOLD obi groom: Obi, Adaeze",
  ])
  commit(edit state, "bola", ["SEAT son t1", "APART son obi"])
  expect send(edit state, "COMMIT") == "OK 3"
  expect show(edit state, "ada", "son") == ["son bride 1 at t1", "guest Adébáyọ̀, Babátúndé"]
  expect rows(edit state, "ada", "REQUESTS") == ["apart obi son"]
}

test "DISCARD forgets that an id was used again" {
  mine = reuse_obi + ["DISCARD", "SET HOUSEHOLD obi groom: Obi, Emeka"]
  var state = overtaken(families(), mine, ["SEAT obi t1"])
  expect send(edit state, "COMMIT") == "OK 3"
  expect show(edit state, "ada", "obi") == ["obi groom 1 at t1", "guest Obi, Emeka"]
}

test "a corrected household that's dropped and added back is a new one" {
  corrected = "HOUSEHOLD obi groom: Obi, Adaeze"
  var state = overtaken(
    families(),
    ["SET {corrected}", "DROP HOUSEHOLD obi", "ADD {corrected}"],
    ["SEAT obi t1"],
  )
  expect conflicts(edit state, "ada") == ["clash household obi"]
}
