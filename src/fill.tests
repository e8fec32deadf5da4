import random
import ./helpers { accept, associations, drafted, household, send, state_after }
import ./layout { Change, Seat }
import ./state { State }
import ./suggestions

// Drafts these lines in the hall that has associations, and returns where FILL puts everyone.
fn filled(lines: [Str], group: Id? = none) -> Text {
  filling = suggestions.fill(drafted(associations(), lines).view("ada"), group)
  (
    filling.moves.map(move => "{move.household}>{move.to}") + filling.waiting.map(id => "{id}>-")
  ).join(" ")
}

test "one group's households bring their companions, and keep away from their rivals" {
  lines = ["RESERVE t3 choir", "TOGETHER c d", "APART a b", "SEAT p t1", "PIN p"]
  expect filled(lines, "choir") == "a>t3 b>t2 c>t2 d>t2 elder>high"
}

test "a group that only a reservation names has nobody to seat, and an unknown one is refused" {
  expect filled(["RESERVE t10 band"], "band") == ""
  expect filled([], "band") fails :no_group("band")
}

test "a companion who can't be seated is listed as waiting, whatever their group" {
  expect filled(["TOGETHER m a"], "oldboys") == "n>t1 a>- m>-"
  expect filled(["TOGETHER m c", "TOGETHER c d", "APART m d"], "oldboys") == "n>t1 c>- d>- m>-"
}

test "groups take turns as people count, and then come the largest parties" {
  expect filled(["GROUP g10 m", "GROUP g9 n"]) == "a>t1 b>t2 c>t1 d>t2 elder>high m>t10 n>t3 p>t3"
  expect filled(["GROUP band c b", "TOGETHER c d", "TOGETHER d p", "RESERVE t2 choir"], "band")
    == "b>t3 c>t1 d>t1 p>t1"
}

test "a table is chosen for its reservation, then its group, then its side, then being empty" {
  start = ["GROUP band c d m", "SEAT d t1"]
  for (more, seats) in [
    (["SEAT m t2", "RESERVE t10 band"], "c>t10"),
    (["SEAT m t2", "SEAT p t1"], "c>t1"),
    (["SEAT m t1", "SEAT d t2"], "c>t2"),
    (["UNGROUP m", "UNGROUP d"], "c>t2"),
  ] {
    expect filled(start[..] + more, "band") == seats
  }

  no_empty_table = ["GROUP band c", "SEAT m t1", "SEAT b t2", "SEAT n t3", "SEAT d t10"]
  expect filled(no_empty_table, "band") == "c>t2"
}

test "an honored party waits for a table of honor, unless the hall has none" {
  expect filled(["GROUP obas elder", "RESERVE high choir", "RESERVE t1 obas"], "obas") == "elder>-"
  expect filled(["GROUP obas elder", "DROP TABLE high"], "obas") == "elder>t1"
  expect filled(["GROUP obas elder", "TOGETHER elder d"], "obas") == "d>t1 elder>t1"
}

// ## In random halls

// These are in id order, which isn't their order as text.
const table_ids: List<Id> = ["t1", "t2", "t3", "t10", "t11"]
const household_ids: List<Id> = ["h1", "h2", "h3", "h4", "h5", "h6", "h7", "h10", "h11", "h20"]
const group_ids: List<Id> = ["g2", "g10", "g11"]

fn pick(edit rng: random.Rng, ids: [Id]) -> Id { ids[rng.below(ids.size)] }

// Commands that would break a rule are refused, so any may be tried.
fn random_hall(edit rng: random.Rng) -> State {
  var lines = List<Text>()
  for id in table_ids {
    option = ["honor", "bride=2", "groom=1", "", "", "", ""][rng.below(7)]
    lines.push("ADD TABLE {id} {2 + rng.below(6)} {option}")
  }

  for id in household_ids {
    kind = ["bride", "groom", "bride", "groom", "bride honored", "groom honored"][rng.below(6)]
    lines.push(household(id, 1 + rng.below(3), kind))
  }

  rng.shuffle(edit lines)
  for _ in 0..rng.below(30) {
    (one, other) = (pick(edit rng, household_ids), pick(edit rng, household_ids))
    (table, group) = (pick(edit rng, table_ids), pick(edit rng, group_ids))
    lines.push(match rng.below(10) {
      0 => "TOGETHER {one} {other}"
      1..=2 => "APART {one} {other}"
      3 => "RESERVE {table} {group}"
      4..=5 => "SEAT {one} {table}"
      6 => "PIN {one}"
      else => "GROUP {group} {one} {other}"
    })
  }

  var state = state_after([])
  for line in lines { _ = send(edit state, line) }
  state
}

fn random_group(edit rng: random.Rng, view: Layout) -> Id? {
  group = pick(edit rng, group_ids)
  if rng.below(3) == 0 and view.groups.values().has(group) { group } else { none }
}

fn model_party(view: Layout, household: Id) -> List<Id> {
  var party = Set.of([copy household])
  for _ in household_ids {
    for pair, wish in view.wishes {
      if wish is :together and (party.has(pair.first) or party.has(pair.second)) {
        party.extend([pair.first, pair.second])
      }
    }
  }

  party.keys()
}

fn model_tables_of_its_kind(view: Layout, party: [Id]) -> List<Id> {
  is_honor = party.all(id => view.households[id].is_honored)
    and table_ids.any(id => view.tables[id].is_honor)
  table_ids.filter(id => view.tables[id].is_honor == is_honor)
}

fn model_score(view: Layout, household: Id, table: Id) -> Int {
  group = view.groups.get(household)
  others = household_ids.filter(id => view.seats.get(id)?.table == table)
  var score = 0
  if group is not none and view.reservations.get(table) == group { score += 8 }
  if group is not none and others.any(id => view.groups.get(id) == group) { score += 4 }
  if others.all(id => view.households[id].side == view.households[household].side) { score += 2 }
  if group is not none and others.is_empty() { score += 1 }
  score
}

fn with_party_at(view: Layout, party: [Id], table: Id) -> Layout {
  view.changed_by(party.map(id => Change.seat(id, Seat { table })))
}

// Tries each table on a whole copy of the plan, and gives every household its own turn.
fn model_filling(before: Layout, only_group: Id?) -> Filling {
  var view = copy before, asked = Set<Id>()
  for group in group_ids.map(id => some(copy id)) + [none] {
    if only_group is not none and group != only_group { continue }
    for size in reverse 1..=30 {
      for id in household_ids {
        if view.groups.get(id) != group or view.seats.has(id) { continue }
        party = model_party(view, id)
        if party.sum(member => view.households[member].guests.size) != size { continue }
        asked.extend(party)
        best = model_tables_of_its_kind(view, party)
          .filter(table => Plan.allowing_twins(with_party_at(view, party, table)) is not none)
          .sorted_by(table => -model_score(view, id, table))
        if best.first() is some(table) { view = with_party_at(view, party, table) }
      }
    }
  }

  Filling {
    moves: household_ids
      .filter(id => asked.has(id) and view.seats.has(id))
      .map(id => Move { household: id, from: none, to: view.seats[id].table }),
    waiting: household_ids.filter(id => asked.has(id) and not view.seats.has(id)),
  }
}

test "FILL agrees with a model that tries every table" (seed: u64) {
  set_time_limit(120s)
  var rng = random.new(seed)
  for _ in 0..5 {
    view = random_hall(edit rng).view("ada")
    group = random_group(edit rng, view)
    expect suggestions.fill(view, group) == model_filling(view, group)
  }
}

test "after a FILL, nobody has moved, and whoever is left can't be seated by hand" (seed: u64) {
  set_time_limit(120s)
  var rng = random.new(seed)
  for _ in 0..5 {
    var state = random_hall(edit rng)
    before = state.view("ada")
    group = random_group(edit rng, before)
    filling = suggestions.fill(before, group)
    accept(edit state, filling.moves)

    after = state.view("ada")
    expect before.seats.all((id, seat) => after.seats.get(id) == seat)
    for id in household_ids {
      if after.seats.has(id) or (group is not none and after.groups.get(id) != group) { continue }
      expect filling.waiting.has(id)
      for table in model_tables_of_its_kind(after, model_party(after, id)) {
        expect send(edit state, "SEAT {id} {table}").starts_with("ERR")
      }
    }
  }
}
