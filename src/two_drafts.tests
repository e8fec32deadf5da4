// Examples of what happens when a JOIN meets someone else's draft, in the hall that has families.
import ./helpers { families_after, send, send_all_as, send_as }
import ./state { State }

const parents = "Adébáyọ̀, Ọlá; Adébáyọ̀, Fúnmi"
const rename_son = "SET HOUSEHOLD son bride: Adébáyọ̀, Babátúndé"
const add_bisi = "SET HOUSEHOLD ade bride: {parents}; Adébáyọ̀, Bísí"

fn commit(edit state: State, member: Str, lines: [Str]) {
  send_all_as(edit state, member, lines)
  next = state.version + 1
  expect send_as(edit state, member, "COMMIT") == "OK {next}"
}

// The member's COMMIT has to be refused. Returns what their REBASE then gives up.
fn lose_conflict(edit state: State, member: Str) -> List<Text> {
  expect send_as(edit state, member, "COMMIT").ends_with("\nERR conflict")
  rows(edit state, member, "REBASE")
}

fn rows(edit state: State, member: Str, line: Str) -> List<Text> {
  reply = send_as(edit state, member, line)
  expect (reply.lines().last() else "").starts_with("OK")
  reply.lines().filter_map(row => row.strip_prefix("* ")).map(row => copy row)
}

// Returns a household's row, and then its guests'.
fn show(edit state: State, member: Str, id: Str) -> List<Text> {
  rows(edit state, member, "SHOW {id}")
}

test "a rebase doesn't lose a newcomer whose name was corrected" {
  mine: List<Text> = each(
    [rename_son, "JOIN ade son"],
    ["JOIN ade son", "SET HOUSEHOLD ade bride: {parents}; Adébáyọ̀, Babátúndé"],
  )
  var state = families_after(mine)
  commit(edit state, "bola", [add_bisi])
  expect lose_conflict(edit state, "ada").sorted() == [
    "household ade bride: {parents}; Adébáyọ̀, Babátúndé",
    "household son dropped",
    "seat son waiting",
  ]
  expect send(edit state, "COMMIT") == "OK 2"
  expect show(edit state, "ada", "ade")[0] == "ade bride 3 at t1"
  expect show(edit state, "ada", "son") == ["son bride 1 at t2", "guest Adébáyọ̀, Túndé"]
  expect state.latest().layout.guest_count() == 10
}

test "a JOIN is given up whole, even if the joined household was then dropped or joined" {
  var state =
    families_after([rename_son, "JOIN ade son", each("DROP HOUSEHOLD ade", "JOIN obi ade")])
  commit(edit state, "bola", [add_bisi])
  _ = lose_conflict(edit state, "ada")
  expect send(edit state, "DIFF") == "OK 0"
}

test "a newcomer whose name someone else corrects has one place" {
  var state = families_after(["JOIN ade son"])
  commit(edit state, "bola", [rename_son])
  _ = lose_conflict(edit state, "ada")
  expect send(edit state, "COMMIT") == "OK 2"
  expect show(edit state, "ada", "ade")[0] == "ade bride 2 at t1"
  expect show(edit state, "ada", "son") == ["son bride 1 at t2", "guest Adébáyọ̀, Babátúndé"]
  expect state.latest().layout.guest_count() == 9
}

test "a JOIN clashes with one to a different household, where the name has since been corrected" {
  var state = families_after(["JOIN ade son"])
  commit(edit state, "bola", ["JOIN musa son"])
  commit(edit state, "bola", [
    "SET HOUSEHOLD musa bride: Musa, Sani; Musa, Amina; Musa, Bello; Adébáyọ̀, Babátúndé",
  ])
  _ = lose_conflict(edit state, "ada")
  expect show(edit state, "ada", "ade")[0] == "ade bride 2 at t1"
  expect show(edit state, "ada", "musa")[0] == "musa bride 4 waiting"
}

test "a move by hand clashes with a JOIN of that guest, whose name has since been corrected" {
  var state = families_after(["DROP HOUSEHOLD son", "ADD HOUSEHOLD tunde bride: Adébáyọ̀, Túndé"])
  commit(edit state, "bola", [rename_son, "JOIN ade son"])
  expect lose_conflict(edit state, "ada") == ["household tunde bride: Adébáyọ̀, Túndé"]
}

test "a JOIN clashes with a DROP that was committed first" {
  var state = families_after(["JOIN ade son"])
  commit(edit state, "bola", ["DROP HOUSEHOLD son"])
  _ = lose_conflict(edit state, "ada")
  expect show(edit state, "ada", "ade")[0] == "ade bride 2 at t1"
  expect send(edit state, "SHOW son") == "ERR no_household son"
}

test "a JOIN that outlasts one rebase is still one change in the next" {
  var state = families_after([rename_son, "JOIN ade son"])
  commit(edit state, "bola", ["SEAT obi t1"])
  expect send(edit state, "REBASE") == "OK 0"
  commit(edit state, "bola", ["UNSEAT obi", each(add_bisi, "DROP HOUSEHOLD son")])
  _ = lose_conflict(edit state, "ada")
  expect send(edit state, "DIFF") == "OK 0"
}

test "a JOIN agrees with the same JOIN, and with a DROP that's committed after it" {
  var state = families_after([each("JOIN ade son", "DROP HOUSEHOLD son")])
  commit(edit state, "bola", ["JOIN ade son"])
  expect send(edit state, "COMMIT") == "OK 3"
  expect show(edit state, "ada", "ade")[0] == "ade bride 3 at t1"
}

// Ada commits `committed`, and then drafts `mine`.
fn drafted_after(committed: [Str], mine: [Str]) -> State {
  var state = families_after([])
  commit(edit state, "ada", committed)
  send_all_as(edit state, "ada", mine)
  state
}

test "a rebase doesn't lose the request of a newcomer whose name was corrected" {
  var state = drafted_after(
    ["APART son obi"],
    ["JOIN ade son", "SET HOUSEHOLD ade bride: {parents}; Adébáyọ̀, Dr Túndé"],
  )
  commit(edit state, "bola", ["SEAT obi t1"])
  _ = lose_conflict(edit state, "ada")
  expect rows(edit state, "ada", "HOUSEHOLDS t1") == ["ade bride 2 at t1", "obi groom 1 at t1"]
  expect show(edit state, "ada", "son")[0] == "son bride 1 at t2"
  expect rows(edit state, "ada", "REQUESTS") == ["apart obi son"]
}

test "a request of the draft's own that a JOIN passed on is given up with it" {
  (mine, theirs): (List<Text>, Text) = each(
    (["APART son obi", "JOIN ade son"], "SET HOUSEHOLD son bride: Adébáyọ̀, Túndé; Adébáyọ̀, Bísí"),
    (["ADD HOUSEHOLD aunt bride: Ojo", "APART aunt obi", "JOIN ade aunt"], add_bisi),
  )
  var state = families_after(mine)
  commit(edit state, "bola", [theirs])
  expect lose_conflict(edit state, "ada").has("request ade obi apart")
  expect rows(edit state, "ada", "REQUESTS") == []
}

test "a JOIN that's given up leaves no request behind, if someone else has joined the newcomer" {
  var state = drafted_after(["APART son obi"], ["JOIN ade son"])
  commit(edit state, "bola", ["JOIN eze son"])
  _ = lose_conflict(edit state, "ada")
  expect rows(edit state, "ada", "REQUESTS") == ["apart eze obi"]
}

test "a request that two JOINs passed on is kept or given up with both" {
  var state = families_after(["APART son obi", "JOIN ade son", "JOIN musa obi"])
  commit(edit state, "bola", [each(add_bisi, "SET HOUSEHOLD obi groom: Obi, Adaeze")])
  _ = lose_conflict(edit state, "ada")
  expect send(edit state, "DIFF") == "OK 0"
}

// The son and his parents have each asked to be apart from Obi.
const both_apart: [Str] = ["APART ade obi", "APART son obi"]

test "a JOIN clashes with dropping the request that the newcomers' own became" {
  var state = drafted_after(both_apart, ["JOIN ade son"])
  commit(edit state, "bola", ["DROP REQUEST ade obi", "SEAT obi t1"])
  _ = lose_conflict(edit state, "ada")
  expect show(edit state, "ada", "son")[0] == "son bride 1 at t2"
  expect show(edit state, "ada", "obi")[0] == "obi groom 1 at t1"
  expect rows(edit state, "ada", "REQUESTS") == ["apart obi son"]
}

test "dropping that request clashes with the JOIN, if the JOIN was committed first" {
  var state = drafted_after(each(both_apart, ["APART ade obi"]), ["APART son obi", "JOIN ade son"])
  send_all_as(edit state, "bola", ["DROP REQUEST ade obi", "SEAT obi t1"])
  commit(edit state, "ada", [])
  expect lose_conflict(edit state, "bola") == ["request ade obi dropped", "seat obi at t1"]
  expect show(edit state, "bola", "ade")[0] == "ade bride 3 at t1"
  expect show(edit state, "bola", "obi")[0] == "obi groom 1 waiting"
  expect rows(edit state, "bola", "REQUESTS") == ["apart ade obi"]
}

test "a JOIN clashes with dropping a request that it passes on, in either order" {
  var state = drafted_after(["APART son obi"], ["JOIN ade son"])
  bolas: List<Text> = each(["DROP REQUEST son obi"], ["JOIN ade son", "DROP REQUEST ade obi"])
  send_all_as(edit state, "bola", bolas)
  if each(true, false) {
    commit(edit state, "bola", [])
    expect lose_conflict(edit state, "ada").has("request ade obi apart")
    expect rows(edit state, "ada", "REQUESTS") == []
  } else {
    commit(edit state, "ada", [])
    expect lose_conflict(edit state, "bola") == ["request obi son dropped"]
    expect rows(edit state, "bola", "REQUESTS") == ["apart ade obi"]
  }
}

test "a JOIN relies on the newcomers' request if the first household's was dropped before it" {
  var state = drafted_after(both_apart, ["DROP REQUEST ade obi", "JOIN ade son"])
  commit(edit state, "bola", ["DROP REQUEST son obi"])
  _ = lose_conflict(edit state, "ada")
  expect show(edit state, "ada", "son")[0] == "son bride 1 at t2"
}

test "a JOIN relies on a request that a rebase brought into its draft's base" {
  var state = drafted_after(["APART son obi"], ["JOIN ade son"])
  commit(edit state, "bola", ["APART ade obi"])
  expect send(edit state, "REBASE") == "OK 0"
  commit(edit state, "bola", ["DROP REQUEST ade obi"])
  _ = lose_conflict(edit state, "ada")
  expect rows(edit state, "ada", "REQUESTS") == ["apart obi son"]
}

test "a rebase lists the request that a JOIN relied on, if the same JOIN is already committed" {
  var state = drafted_after(["APART ade obi"], ["APART son obi", "JOIN ade son"])
  commit(edit state, "bola", ["JOIN ade son", "DROP REQUEST ade obi"])
  expect lose_conflict(edit state, "ada") == ["request ade obi apart"]
}

test "a JOIN relies on a request to sit together in the same way" {
  var state = drafted_after(
    ["ADD HOUSEHOLD aunt bride: Ojo", "TOGETHER aunt obi", "TOGETHER musa obi"],
    ["JOIN musa aunt"],
  )
  commit(edit state, "bola", ["DROP REQUEST musa obi"])
  _ = lose_conflict(edit state, "ada")
  expect rows(edit state, "ada", "REQUESTS") == ["together aunt obi"]
}

test "a JOIN combines with dropping a request that it doesn't rely on, in either order" {
  (dropped, left): (Text, List<Text>) =
    each(("ade musa", ["apart ade obi"]), ("son obi", ["apart ade musa", "apart ade obi"]))
  var state = drafted_after(both_apart + ["APART ade musa"], ["JOIN ade son"])
  send_all_as(edit state, "bola", ["DROP REQUEST {dropped}"])
  for member in each(["ada", "bola"], ["bola", "ada"]) { commit(edit state, member, []) }
  expect rows(edit state, "ada", "REQUESTS") == left
}

test "two drafts that make the same JOIN agree on the requests that it passes on" {
  var state = drafted_after(each(both_apart, ["APART son obi"]), ["JOIN ade son"])
  commit(edit state, "bola", ["JOIN ade son"])
  commit(edit state, "ada", [])
  expect rows(edit state, "ada", "REQUESTS") == ["apart ade obi"]
}

test "once a JOIN is in a draft's base, its request can be dropped like any other" {
  var state = drafted_after(both_apart, ["JOIN ade son", "SEAT obi t2"])
  commit(edit state, "bola", ["JOIN ade son"])
  expect send(edit state, "REBASE") == "OK 0"
  commit(edit state, "bola", ["DROP REQUEST ade obi"])
  commit(edit state, "ada", [])
}

const reuse_son: [Str] = ["JOIN ade son", "ADD HOUSEHOLD son groom: Okafor, Emeka"]
const reuse_obi: [Str] = ["DROP HOUSEHOLD obi", "ADD HOUSEHOLD obi groom: Obi, Emeka"]

test "using an id again clashes with a request that was committed for its old household" {
  var state = families_after(reuse_son)
  commit(edit state, "bola", ["APART son obi", "SEAT obi t1"])
  _ = lose_conflict(edit state, "ada")
  expect show(edit state, "ada", "son") == ["son bride 1 at t2", "guest Adébáyọ̀, Túndé"]
  expect rows(edit state, "ada", "REQUESTS") == ["apart obi son"]
}

test "a request clashes once its household's id has been used again, in one commit or in two" {
  var state = families_after([])
  send_all_as(edit state, "bola", ["APART son obi", "SEAT obi t1"])
  for lines in reuse_son.chunks(each(1, 2)) { commit(edit state, "ada", lines) }
  expect lose_conflict(edit state, "bola") == ["request obi son apart"]
  expect rows(edit state, "bola", "REQUESTS") == []
  expect rows(edit state, "bola", "DIFF") == ["seat obi at t1"]
}

test "a seat, a pin or a group doesn't pass to a household that took a dropped one's id" {
  (bolas, row): (List<Text>, Text) = each(
    (["SEAT obi t2", "PIN obi"], "obi groom 1 at t2 pinned"),
    (["GROUP choir obi"], "obi groom 1 waiting group=choir"),
  )
  var state = families_after([])
  send_all_as(edit state, "bola", bolas)
  if each(true, false) {
    send_all_as(edit state, "ada", reuse_obi)
    commit(edit state, "bola", [])
    expect lose_conflict(edit state, "ada") == ["household obi groom: Obi, Emeka"]
    expect show(edit state, "ada", "obi") == [row, "guest Obi, Ada"]
  } else {
    for lines in reuse_obi.chunks(each(1, 2)) { commit(edit state, "ada", lines) }
    expect lose_conflict(edit state, "bola").size == 1
    expect show(edit state, "bola", "obi") == ["obi groom 1 waiting", "guest Obi, Emeka"]
  }
}

test "unseating the old household doesn't unseat the new one that was given the same place" {
  var state = families_after(reuse_son + ["SEAT son t2"])
  commit(edit state, "bola", ["UNSEAT son"])
  _ = lose_conflict(edit state, "ada")
  expect show(edit state, "ada", "son") == ["son bride 1 waiting", "guest Adébáyọ̀, Túndé"]
}

test "a household whose id was used again comes back as it was" {
  var state = drafted_after(["GROUP choir son"], reuse_son + ["TOGETHER son obi"])
  commit(edit state, "bola", [add_bisi])
  _ = lose_conflict(edit state, "ada")
  expect show(edit state, "ada", "son") == ["son bride 1 at t2 group=choir", "guest Adébáyọ̀, Túndé"]
  expect rows(edit state, "ada", "REQUESTS") == []
}

test "a new household whose seat is given up doesn't get the old one's" {
  var state =
    families_after(["DROP HOUSEHOLD son", "ADD HOUSEHOLD son groom: Okafor, Emeka", "SEAT son t1"])
  commit(edit state, "bola", ["SEAT eze t1"])
  expect lose_conflict(edit state, "ada")
    == ["household son groom: Okafor, Emeka", "seat son at t1"]
}

test "an id can be used again beside changes that leave nothing of its old household's" {
  var state = families_after(reuse_son + ["APART son obi"])
  commit(edit state, "bola", ["UNSEAT son", "SEAT obi t1"])
  commit(edit state, "ada", [])
  expect show(edit state, "ada", "son") == ["son groom 1 waiting", "guest Okafor, Emeka"]
}

test "SET keeps a household the same one, even after it was dropped and added back" {
  var state = families_after(each([], ["DROP HOUSEHOLD obi", "ADD HOUSEHOLD obi groom: Obi, Ada"]))
  expect send(edit state, "STATUS") == "OK latest=1 base=1 changes=0"
  send_all_as(edit state, "ada", [
    rename_son,
    "DROP HOUSEHOLD obi",
    "ADD HOUSEHOLD obi groom: Obi, Ada",
    "SET HOUSEHOLD obi groom: Obi, Adaeze",
  ])
  commit(edit state, "bola", ["SEAT son t1", "APART son obi"])
  expect send(edit state, "COMMIT") == "OK 3"
  expect show(edit state, "ada", "son") == ["son bride 1 at t1", "guest Adébáyọ̀, Babátúndé"]
  expect rows(edit state, "ada", "REQUESTS") == ["apart obi son"]
}
