import random
import ./helpers { household, send, state_after }
import ./layout { Pair, Table, party_of }
import ./suggestions

// Each entry of `seated` is a household's id, size and table. It's on the bride's side.
fn hall(tables: [Str], seated: [(Str, Size, Str)], more: [Str]) -> Plan {
  var lines = tables.map(table => "ADD TABLE {table}")
  for (id, size, table) in seated { lines.extend([household(id, size), "SEAT {id} {table}"]) }
  for line in more { lines.push(line) }
  Plan.of(state_after(lines).draft("ada").view())
}

// Returns the chain that seats the household "new", or why there's none.
fn answer(plan: Plan, table: Id? = none, effort: Effort = Effort {}) -> Text {
  moves = find_chain(plan, "new", table, effort) catch e { return copy e.name }
  moves.map(move => "{move.household}>{move.to}").join(" ")
}

test "a household that fits moves nobody" {
  plan = hall(["t1 4", "t2 4"], [("ade", 3, "t1")], [household("new", 2)])
  expect answer(plan) == "new>t2"
  expect answer(plan, "t1") == "new>t1 ade>t2"
}

// One chair is free at each table, so each party displaces one that's a guest smaller.
fn staircase(size: Size) -> Plan {
  tables = List.filled_by(size, i => "t{i + 1} {i + 1}")
  var lines = List<Text>()
  for i in 1..size { lines.extend([household("h{i}", i), "SEAT h{i} t{i + 1}"]) }
  hall(tables, [], lines + [household("new", size)])
}

test "a chain moves up to four other parties" {
  expect answer(staircase(5)) == "new>t5 h4>t4 h3>t3 h2>t2 h1>t1"
  expect answer(staircase(6)) == "no_room"
}

test "a search that's cut short doesn't say that there's no room" {
  expect answer(staircase(5), effort: Effort { max_steps: 50 }) == "gave_up"
  expect answer(staircase(5), effort: Effort { thorough_steps: 0, max_tries: 0 }) == "gave_up"
}

test "several parties can leave one table" {
  plan = hall(["t1 4", "t2 2", "t3 2"], [("ade", 2, "t1"), ("eze", 2, "t1")], [household("new", 4)])
  expect answer(plan) == "new>t1 eze>t2 ade>t3"
}

test "two households swap in a full hall" {
  plan = hall(["t1 2", "t2 2"], [("new", 2, "t1"), ("ade", 2, "t2")], [])
  expect answer(plan, "t2") == "new>t2 ade>t1"
}

test "pins, companions, rivals and shares each change the chain" {
  seated: List<(Str, Size, Str)> = [("ade", 1, "t1"), ("eze", 2, "t1"), ("obi", 1, "t2")]
  for (rule, chain) in [
    ("UNPIN ade", "new>t1 ade>t2"),
    ("PIN ade", "new>t1 eze>t2"),
    ("TOGETHER ade eze", "new>t1 ade>t2 eze>t2"),
    ("APART ade obi", "new>t1 ade>t3"),
    ("APART new eze", "new>t1 eze>t2"),
    ("SET TABLE t2 4 bride=1", "new>t1 ade>t3"),
  ] {
    expect answer(hall(["t1 4", "t2 4", "t3 1"], seated, [household("new", 2), rule]), "t1")
      == chain
  }
}

test "places of honor go to the honored, who are never moved out of them" {
  tables = ["high 3 honor", "t1 4"]
  oba = [household("oba", 2, "bride honored"), "SEAT oba high"]
  expect answer(hall(["a1 4", "high 3 honor"], [], [household("new", 2, "groom honored")]))
    == "new>high"
  expect answer(hall(tables, [], [household("new", 2)]), "high") == "no_room"

  crowded = hall(tables, [], [oba[0], oba[1], household("new", 2, "groom honored")])
  expect answer(crowded) == "no_room"
  expect answer(crowded, "t1") == "new>t1"
}

test "only a party that's all in a table's group goes to it, or is moved to it" {
  tables = ["t1 2", "t2 4"]
  lines = [household("new", 2), household("pal", 1), "RESERVE t2 choir"]
  for (more, chain) in [
    ("GROUP choir pal", "no_room"),
    ("GROUP choir new", "new>t2"),
    ("GROUP choir ade", "new>t1 ade>t2"),
  ] {
    expect answer(hall(tables, [("ade", 1, "t1")], [lines[0], lines[1], lines[2], more])) == chain
  }

  mixed = hall(tables, [], [lines[0], lines[1], lines[2], "GROUP choir new", "TOGETHER new pal"])
  expect answer(mixed, "t2") == "no_room"
}

test "a party that has to be both together and apart can't be seated" {
  lines = [
    household("new", 1),
    household("a", 1),
    household("b", 1),
    "TOGETHER new a",
    "TOGETHER a b",
    "APART new b",
  ]
  expect answer(hall(["t1 9"], [], lines)) == "no_room"
}

// 300 tables for ten, each with one chair free, and households of one to four.
fn scattered_hall() -> Plan {
  var hall = Layout {}
  for table in 0..300 {
    hall.tables["t{table}"] = Table {
      chairs: 10,
      is_honor: false,
      bride_share: 10,
      groom_share: 10,
    }

    for at, size in if table % 2 == 0 { [4, 3, 2] } else { [4, 4, 1] } {
      hall.households["h{table}-{at}"] = household_of("h{table}-{at}", size)
      hall.seats["h{table}-{at}"] = layout.Seat { table: "t{table}" }
    }
  }

  hall.households["new"] = household_of("new", 5)
  Plan.of(hall)
}

fn household_of(id: Str, size: Int) -> layout.Household {
  guests = List.filled_by(size, i => names.Guest { name: "{id} {i}", key: "{id} {i}" })
  layout.Household { side: :bride, is_honored: false, guests }
}

test "in a big hall, it's passing over lookalikes that finds a long chain in time" {
  effort = Effort { thorough_steps: 100_000, max_steps: 10_000_000 }
  expect answer(scattered_hall(), effort: effort).words().count() == 5
  expect answer(scattered_hall(), effort: Effort { ..effort, max_tries: 10_000_000 }) == "gave_up"
}

// The only free chairs are kept for the choir, whose one household is the last of many of its size.
test "a party that has a reserved table to go to isn't passed over with its lookalikes" {
  plan = hall(
    ["t1 2", "t2 2", "t3 2", "t4 2"],
    [("ade", 2, "t1"), ("eze", 2, "t2"), ("obi", 2, "t3")],
    [household("new", 2), "GROUP choir obi", "RESERVE t4 choir"],
  )
  expect answer(plan, effort: Effort { thorough_steps: 0, max_tries: 2 }) == "new>t3 obi>t4"
}

// ## Against trying every seating

const small_tables = 4
const small_households = 6

// Makes a random hall. Commands that would break a rule are refused, so any may be tried.
fn small_hall(seed: u64, has_groups: Bool) -> Layout {
  var rng = random.new(seed), state = state_after([]), lines = List<Text>()
  for table in 0..small_tables {
    option = ["honor", "bride=2", "groom=1", "", "", "", "", ""][rng.below(8)]
    lines.push("ADD TABLE t{table} {2 + rng.below(3)} {option}")
  }

  for id in 0..small_households {
    kind = ["bride", "groom", "bride honored", "groom honored"][rng.below(4)]
    lines.push(household("h{id}", if id == 0 { 3 } else { 1 + rng.below(2) }, kind))
    if rng.below(8) == 0 { lines.push("TOGETHER h{id} h{id - 1}") }
    if rng.below(4) == 0 { lines.push("APART h{id} h{rng.below(small_households)}") }
  }

  for id in reverse rng.below(2)..small_households {
    for _ in 0..4 { lines.push("SEAT h{id} t{rng.below(small_tables)}") }
    if rng.below(8) == 0 { lines.push("PIN h{id}") }
  }

  if has_groups {
    for id in 0..small_households { lines.push("GROUP g{rng.below(3) / 2} h{id}") }
    lines.push("UNGROUP h{rng.below(small_households)}")
    for _ in 0..3 {
      lines.push("RESERVE t{rng.below(small_tables)} g{rng.below(2)}")
    }
  }

  for line in lines { _ = send(edit state, line) }
  state.draft("ada").view()
}

// Returns how many parties moved, or none if that's no fair way to get h0 to the goal. A
// household's companion is always the one before it.
fn parties_moved(before: Layout, after: Layout, goal: Id) -> Int? {
  if after.table_of("h0") != goal { return none }
  var parties = 0, is_with_h0 = true
  for at in 0..small_households {
    id: Id = "h{at}"
    is_companion =
      at > 0 and before.wishes.get(Pair { first: "h{at - 1}", second: id }) == :together
    if at > 0 and not is_companion { is_with_h0 = false }
    if before.table_of(id) == after.table_of(id) { continue }

    to = after.tables[try after.table_of(id)]
    if before.is_pinned(id) or (not before.seats.has(id) and not is_with_h0) { return none }
    if before.table_of(id) is some(from) and before.tables[from].is_honor and not to.is_honor {
      return none
    }

    if not is_companion { parties += 1 }
  }

  _ = Plan.of(after) catch _ { return none }
  parties
}

// Each of the others either keeps its place, which may be none, or goes to one of the tables.
fn fewest_parties_moved(before: Layout, goal: Id) -> Int? {
  var counts = List<Int>(), after = copy before
  after.seats["h0"] = layout.Seat { table: goal }
  for number in 0..(small_tables + 1).pow(small_households - 1) {
    for at in 1..small_households {
      id: Id = "h{at}"
      choice = number / (small_tables + 1).pow(at - 1) % (small_tables + 1)
      after.apply(
        if choice < small_tables {
          :seat(id, layout.Seat { table: "t{choice}" })
        } else {
          before.entry(:seat(id))
        }
      )
    }

    if parties_moved(before, after, goal) is some(count) { counts.push(count) }
  }

  counts.filter(count => count <= 5).min()
}

test "in a small hall, the search finds a chain whenever there is one, and it's a shortest" {
  set_time_limit(120s)
  has_groups = each(false, true)
  var lengths_seen = Set<Int>()
  for seed in 0..300 {
    before = small_hall(u64(seed), has_groups)
    goal: Id = "t{seed % small_tables}"
    if before.table_of("h0") == goal { continue }

    moves = find_chain(Plan.of(before), "h0", goal) catch e {
      expect e is :no_room and fewest_parties_moved(before, goal) is none
      continue
    }

    after = before.changed_by(chain.changes_for(before, moves) else panic("not allowed"))
    length = parties_moved(before, after, goal) else panic("the chain isn't fair")
    expect length == fewest_parties_moved(before, goal)
    lengths_seen.add(length)
  }

  expect lengths_seen.has_all(Set.of([1, 2, 3, 4]))
}

// `suggest` panics if the search's answer fails its checks, which the claims don't rule out.
test "with no table named, a party goes to a new table of the kind that it's due" (seed: u64) {
  before = small_hall(seed, each(false, true))
  has_honor = before.tables.any((_, table) => table.is_honor)
  for id, _ in before.households {
    party = party_of(before.links(:together), id)
    moves = suggestions.suggest(before, id, none) catch e {
      expect if party.any(member => before.is_pinned(member)) {
        e is :pinned(_)
      } else {
        e is :no_chain(:no_room)
      }

      continue
    }

    after = before.changed_by(chain.changes_for(before, moves) else panic("a move isn't allowed"))
    to = after.table_of(id) else panic("it has no seat")
    expect to != before.table_of(id) and party.all(member => after.table_of(member) == to)
    expect after.tables[to].is_honor
      == (has_honor and party.all(member => before.households[member].is_honored))
  }
}
