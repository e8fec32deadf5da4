// Three members send random commands about a small hall. The model keeps a whole copy of the plan
// for each draft, where the server keeps only changes.
import random
import ./cursors { Cursor, Order }
import ./helpers { household, send_as, state_after }
import ./layout { Guests, Layout, Pair }
import ./names { Id }
import ./plan { Plan }

const members = ["ada", "bola", "chidi"]

data ModelDraft { base: Layout, view: Layout }

type Model { latest: Layout = Layout {}, drafts: Map<Text, ModelDraft> = Map() }

fn Model.draft(self, member: Str) -> ModelDraft {
  @drafts.get(member) else ModelDraft { base: @latest, view: @latest }
}

fn Model.set_draft(edit self, member: Str, base: Layout, view: Layout) {
  if base == view {
    @drafts.swap_remove(member)
  } else {
    @drafts[member] = ModelDraft { base, view }
  }
}

// Returns what a commit should save, or none if it should be refused.
fn Model.merged(self, member: Str) -> Layout? {
  ModelDraft { base, view } = @draft(member)
  merged = Layout {
    tables: try three_way(base.tables, view.tables, @latest.tables),
    households: try three_way(base.households, view.households, @latest.households),
    seats: try three_way(base.seats, view.seats, @latest.seats),
    wishes: try three_way(base.wishes, view.wishes, @latest.wishes),
    groups: try three_way(base.groups, view.groups, @latest.groups),
    reservations: try three_way(base.reservations, view.reservations, @latest.reservations),
  }

  _ = Plan.of(merged) catch _ { return none }
  merged
}

fn three_way<K: Key + Copy + Owned, V: Equal + Copy + Owned>(
  base: Map<K, V>,
  mine: Map<K, V>,
  theirs: Map<K, V>,
) -> Map<K, V>? {
  var merged = Map<K, V>()
  for key in mine.keys() + theirs.keys() {
    (was, my, their) = (base.get(key), mine.get(key), theirs.get(key))
    if my != was and their != was and my != their { return none }
    if (if my == was { their } else { my }) is some(value) { merged[key] = value }
  }

  merged
}

pub fn random_line(edit rng: random.Rng) -> Text {
  (one, other, table) = ("h{rng.below(5)}", "h{rng.below(5)}", "t{rng.below(3)}")
  verb = ["ADD", "SET"][rng.below(2)]
  option = ["honor", "bride=1", "groom=2", "", "", ""][rng.below(6)]
  kind = ["bride", "groom", "bride honored"][rng.below(3)]
  guests = List.filled_by(1 + rng.below(2), _ => "guest {rng.below(20)}").join("; ")
  group = "g{rng.below(2)}"
  match rng.below(42) {
    0..=2 => "{verb} TABLE {table} {2 + rng.below(3)} {option}"
    3..=7 => "{verb} HOUSEHOLD {one} {kind}: {guests}"
    8 => "DROP TABLE {table}"
    9 => "DROP HOUSEHOLD {one}"
    10 => "DROP REQUEST {one} {other}"
    11 => "TOGETHER {one} {other}"
    12..=13 => "APART {one} {other}"
    14 => "PIN {one}"
    15 => "UNPIN {one}"
    16 => "UNSEAT {one}"
    17..=19 => "COMMIT"
    20..=21 => "REBASE"
    22 => "DISCARD"
    23..=24 => "GROUP {group} {one}"
    25 => "GROUP {group} {one} {other}"
    26 => "UNGROUP {one}"
    27..=28 => "RESERVE {table} {group}"
    29 => "RELEASE {table}"
    30..=31 => "JOIN {one} {other}"
    else => "SEAT {one} {table}"
  }
}

// Returns what a JOIN should make of a draft, or none if it should be refused.
fn joined(view: Layout, id: Id, other: Id) -> Layout? {
  if id == other or view.is_pinned(other) { return none }
  var after = copy view
  newcomers = try after.households.swap_remove(other)
  edit home = try after.households.get(id)
  home.guests = try Guests.of(home.guests + newcomers.guests)
  after.seats.swap_remove(other)
  after.groups.swap_remove(other)

  after.wishes = Map()
  for pair, wish in view.wishes {
    ids = [pair.first, pair.second].map(one => copy if one == other { id } else { one })
    if Pair.of(ids[0], ids[1]) is some(renamed) {
      if after.wishes.get_or_insert(renamed, wish) != wish { return none }
    } else if wish is :apart {
      return none
    }
  }

  _ = Plan.of(after) catch _ { return none }
  after
}

fn take_step(edit state: State, edit model: Model, member: Str, line: Str) {
  before = model.draft(member)
  merged = model.merged(member)
  reply = send_as(edit state, member, line)
  if line.starts_with("JOIN ") {
    :command(:change(:join(id, other))) = protocol.parse(line) else panic("not a JOIN")
    after = joined(before.view, id, other)
    expect (reply == "OK") == (after is not none)
    return model.set_draft(member, before.base, after else before.view)
  }

  match line {
    "COMMIT" => {
      expect reply.starts_with("OK") == (merged is not none)
      model.latest = merged else return
      model.drafts.swap_remove(member)
    }
    "REBASE" => {
      // It gives something up exactly when a commit would be refused, and what's left can commit.
      expect (reply == "OK 0") == (merged is not none)
      model.set_draft(member, copy model.latest, merged else state.draft(member).view())
      expect model.merged(member) is not none
    }
    "DISCARD" => _ = model.drafts.swap_remove(member)
    else => if reply == "OK" {
      :command(:change(request)) = protocol.parse(line) else panic("not an edit")
      view = before.view.changed_by(edits.changes_for(before.view, request))
      _ = Plan.of(view)
      model.set_draft(member, before.base, view)
    }
  }
}

fn expected_list(layout: Layout) -> List<Text> {
  var rows = List<Text>()
  for id, household in layout.households {
    for guest in household.guests {
      rows.push("{layout.seats.get(id)?.table else "-"} {id} {guest.name}")
    }
  }

  rows.sorted()
}

// The model leaves the other rules to `Plan.of`.
fn has_intruder(layout: Layout) -> Bool {
  layout.reservations.any((table, group) => {
    layout.seats.any((id, seat) => seat.table == table and layout.groups.get(id) != group)
  })
}

test "drafts, commits and lists agree with a model that keeps whole copies" (seed: u64) {
  set_time_limit(120s)
  var rng = random.new(seed), state = State.new(), model = Model {}
  for _ in 0..300 {
    take_step(edit state, edit model, members[rng.below(members.size)], random_line(edit rng))
    expect state.latest().layout == model.latest
    for member in members {
      expect state.draft(member).view() == model.draft(member).view
      expect not has_intruder(model.draft(member).view)
    }

    expect not has_intruder(model.latest)
  }

  for order in Order.all {
    var cursor = Cursor(state.latest(), order)
    expect cursor.fetch(100).sorted() == expected_list(model.latest)
  }
}

fn guests_of(layout: Layout) -> Set<Text> {
  Set.of(layout.households.values().flat_map(home => home.guests.map(guest => copy guest.name)))
}

// There are few guests, so they often pass from one household to another.
fn random_listing(edit rng: random.Rng) -> Text {
  guests = List.filled_by(1 + rng.below(3), _ => "guest {rng.below(8)}").join("; ")
  "{["ADD", "SET", "SET"][rng.below(3)]} HOUSEHOLD h{rng.below(5)} bride: {guests}"
}

test "no commit or rebase loses a guest who is in both the draft and the latest plan" (seed: u64) {
  set_time_limit(120s)
  var rng = random.new(seed), state = State.new()
  for _ in 0..300 {
    member = members[rng.below(members.size)]
    line = if rng.below(2) == 0 { random_listing(edit rng) } else { random_line(edit rng) }
    in_both = guests_of(state.view(member)).intersection(guests_of(state.latest().layout))
    _ = send_as(edit state, member, line)
    if line is "COMMIT" | "REBASE" {
      expect (line, in_both.difference(guests_of(state.view(member))).keys()) == (line, [])
    }
  }
}

// For each two guests whose households asked to be apart, their names.
fn guests_kept_apart(layout: Layout) -> Set<(Text, Text)> {
  var pairs = Set<(Text, Text)>()
  for pair, wish in layout.wishes {
    if wish is not :apart { continue }
    for one in layout.households[pair.first].guests {
      for other in layout.households[pair.second].guests {
        pairs.extend([(one.name, other.name), (other.name, one.name)])
      }
    }
  }

  pairs
}

// Nobody drops a guest or a request here, so each has to outlast the joins and the rebases.
test "however members join households, every guest and committed keep-apart request stays" (
  seed: u64,
) {
  set_time_limit(120s)
  lines = List.filled_by(8, i => household("h{i}", 1)) + List.filled_by(3, i => "ADD TABLE t{i} 5")
  var rng = random.new(seed), state = state_after(lines)
  expect send_as(edit state, "ada", "COMMIT") == "OK 1"
  guests = guests_of(state.latest().layout)
  for _ in 0..200 {
    (member, one, other) = (members[rng.below(2)], "h{rng.below(8)}", "h{rng.below(8)}")
    line: Text = match rng.below(14) {
      0..=1 => "JOIN {one} {other}"
      2..=4 => "APART {one} {other}"
      5 => "TOGETHER {one} {other}"
      6..=7 => "COMMIT"
      8 => "REBASE"
      else => "SEAT {one} t{rng.below(3)}"
    }

    kept_apart = guests_kept_apart(state.latest().layout)
    _ = send_as(edit state, member, line)
    expect (line, guests_of(state.view(member))) == (line, guests)
    expect kept_apart.difference(guests_kept_apart(state.latest().layout)).keys() == []
  }
}
