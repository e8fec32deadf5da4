// Three members send random commands about a small hall. The model keeps a whole copy of the plan
// for each draft, where the server keeps only changes.
import random
import ./cursors { Cursor, Order }
import ./helpers { household, send_as, state_after }
import ./layout { Guests, Layout, Pair }
import ./names { Id }
import ./plan { Plan }

const members = ["ada", "bola", "chidi"]

// What a draft, or the commits since its base, have made of that base, and who came from whom.
data Lineage {
  layout: Layout,
  // The ids of the base's households that each one is made of. A new one begins with "+".
  parts: Map<Id, List<Text>>,
  relied_on: List<(Pair, Id)> = [],  // Each request, with the joined household that relies on it.
  // It dropped a joined household, or joined one whose id was used again. The server doesn't follow
  // people through those, and may clash where this model sees no need.
  has_lost_track: Bool = false,
}

data ModelDraft { base: Layout, mine: Lineage, theirs: Lineage }

type Model { latest: Layout = Layout {}, drafts: Map<Text, ModelDraft> = Map() }

fn new_draft(base: Layout) -> ModelDraft {
  var unchanged = Lineage { layout: base, parts: Map() }
  for id, _ in base.households { unchanged.parts[id] = [id] }
  ModelDraft { base, mine: unchanged, theirs: unchanged }
}

fn Model.draft(self, member: Str) -> ModelDraft { @drafts.get(member) else new_draft(@latest) }

fn Model.set_draft(edit self, member: Str, draft: ModelDraft) {
  if draft.base == draft.mine.layout {
    @drafts.swap_remove(member)
  } else {
    @drafts[member] = draft
  }
}

fn Lineage.note(edit self, request: protocol.Edit, base: Layout) {
  match request {
    :add_household(id, typed) =>
      @parts[id] = [if base.households.get(id) == typed.household { copy id } else { "+" }]
    :drop_household(id) => if @parts.swap_remove(id) is some([_, _, ..]) { @has_lost_track = true }
    :join(id, other) => {
      for pair, _ in @layout.wishes {
        passed = Pair.of(id, pair.partner_of(other) else continue) else continue
        @relied_on.push((passed, id))
        if not @layout.wishes.has(passed) { @relied_on.push((pair, id)) }
      }

      for edit reliance in @relied_on {
        if reliance.1 == other { reliance.1 = id }
      }

      newcomers = @parts.swap_remove(other) else panic("it was joined")
      if newcomers[0] != other and base.households.has(other) { @has_lost_track = true }
      @parts[id].append(newcomers)
    }
    else => {}
  }
}

// Whether one of the base's households still has its id.
fn Lineage.keeps(self, id: Id, base: Layout) -> Bool {
  @layout.households.get(id) == base.households[id] or @parts.get(id)?.first() == id
}

fn Lineage.home_of(self, id: Id, base: Layout) -> Id? {
  if @keeps(id, base) { return id }
  @parts.keys().first_where(home => @parts[home].has(id))
}

fn Lineage.request_for(self, pair: Pair, base: Layout) -> Pair? {
  Pair.of(try @home_of(pair.first, base), try @home_of(pair.second, base))
}

// All that a plan says of the household with this id, but for who is in it.
fn details_of(layout: Layout, id: Id) -> Map<Text, Text> {
  var details = Map<Text, Text>()
  if layout.seats.get(id) is some(seat) { details["seat"] = "{seat}" }
  if layout.groups.get(id) is some(group) { details["group"] = group }
  for pair, wish in layout.wishes {
    if pair.partner_of(id) is not none { details[pair.words()] = wish.name }
  }

  details
}

// The clashes that comparing slots doesn't show.
fn ModelDraft.disagrees_on_who_is_who(self) -> Bool {
  joins_the_departed = @base.households.any((id, _) => {
    home = @mine.home_of(id, @base)
    home is not none
      and not @mine.keeps(id, @base)
      and not @theirs.keeps(id, @base)
      and home != @theirs.home_of(id, @base)
  })

  moves_the_joined = @base.households.any((id, household) => {
    not @theirs.keeps(id, @base)
      and @theirs.home_of(id, @base) is not none
      and @mine.layout.households.any((home, mine) => {
        mine != @base.households.get(home)
          and mine != @theirs.layout.households.get(home)
          and mine.guests.any(guest => household.guests.has(guest))
      })
  })

  joins_the_departed
    or moves_the_joined
    or undercuts(@mine, @theirs, @base)
    or undercuts(@theirs, @mine, @base)
}

// Whether `one` drops a request that the other's JOIN relies on, or changes a household whose id
// the other has used again.
fn undercuts(one: Lineage, other: Lineage, base: Layout) -> Bool {
  for pair, wish in base.wishes {
    is_relied_on = other.relied_on.any(reliance => reliance.0 == pair)
    (dropped, needed) = (one.request_for(pair, base), other.request_for(pair, base))
    if dropped is some(gone) and needed is some(kept) and is_relied_on {
      if one.layout.wishes.get(gone) != wish and other.layout.wishes.get(kept) == wish {
        return true
      }
    }
  }

  base.households.any((id, household) => {
    if other.keeps(id, base) or not other.layout.households.has(id) { return false }
    (was, ones, others) =
      (details_of(base, id), details_of(one.layout, id), details_of(other.layout, id))
    if not one.keeps(id, base) { return was.any((key, _) => ones.get(key) != others.get(key)) }
    one.layout.households[id] != household
      or (ones.keys() + others.keys()).any(key => ones.get(key) != was.get(key))
  })
}

// Saves a member's draft, and tells the others what it did.
fn Model.commit(edit self, member: Str, merged: Layout) {
  draft = @drafts.swap_remove(member) else return
  parts = draft.parts_in(merged)
  for _, edit other in @drafts {
    before = copy other.theirs
    other.theirs.layout = merged
    other.theirs.relied_on.extend(draft.mine.relied_on)
    other.theirs.parts =
      Map.of_pairs(parts.map((id, ids) => (copy id, ids.flat_map(part => before.parts_of(part)))))
    loses_a_part = before.parts.any((id, ids) => {
      (ids.size > 1 or (ids[0] != id and other.base.households.has(id)))
        and parts.get(id)?.first() != id
    })

    if draft.mine.has_lost_track or loses_a_part { other.theirs.has_lost_track = true }
  }

  @latest = merged
}

fn Lineage.parts_of(self, part: Str) -> List<Text> {
  @parts.get(Id.of(part) else return ["+"]) else ["+"]
}

// The latest plan's households that each one is made of, once the draft is merged or rebased.
fn ModelDraft.parts_in(self, merged: Layout) -> Map<Id, List<Text>> {
  latest = @theirs.layout
  Map.of_pairs(merged.households.map((id, household) => {
    parts: List<Text> = if latest.households.get(id) == household { [id] } else { @mine.parts[id] }
    (copy id, parts)
  }))
}

fn ModelDraft.rebased_to(self, view: Layout) -> ModelDraft {
  var rebased = new_draft(@theirs.layout)
  parts = @parts_in(view)
  rebased.mine = Lineage {
    layout: view,
    parts,
    relied_on: @mine.relied_on.filter(((pair, home)) => {
      view.households.get(home) != rebased.base.households.get(home)
        or view.wishes.get(pair) != rebased.base.wishes.get(pair)
    }),
    has_lost_track: @mine.has_lost_track,
  }

  rebased
}

// Returns what a commit should save, or none if it should be refused.
fn Model.merged(self, member: Str) -> Layout? {
  draft = @draft(member)
  if draft.disagrees_on_who_is_who() { return none }
  (base, view) = (draft.base, draft.mine.layout)
  merged = Layout {
    tables: try three_way(base.tables, view.tables, @latest.tables),
    households: try three_way(base.households, view.households, @latest.households),
    seats: try three_way(base.seats, view.seats, @latest.seats),
    wishes: try three_way(base.wishes, view.wishes, @latest.wishes),
    groups: try three_way(base.groups, view.groups, @latest.groups),
    reservations: try three_way(base.reservations, view.reservations, @latest.reservations),
  }

  _ = Plan.of(merged) catch _ { return none }
  merged
}

fn three_way<K: Key + Copy + Owned, V: Equal + Copy + Owned>(
  base: Map<K, V>,
  mine: Map<K, V>,
  theirs: Map<K, V>,
) -> Map<K, V>? {
  var merged = Map<K, V>()
  for key in mine.keys() + theirs.keys() {
    (was, my, their) = (base.get(key), mine.get(key), theirs.get(key))
    if my != was and their != was and my != their { return none }
    if (if my == was { their } else { my }) is some(value) { merged[key] = value }
  }

  merged
}

pub fn random_line(edit rng: random.Rng) -> Text {
  (one, other, table) = ("h{rng.below(5)}", "h{rng.below(5)}", "t{rng.below(3)}")
  verb = ["ADD", "SET"][rng.below(2)]
  option = ["honor", "bride=1", "groom=2", "", "", ""][rng.below(6)]
  kind = ["bride", "groom", "bride honored"][rng.below(3)]
  guests = List.filled_by(1 + rng.below(2), _ => "guest {rng.below(20)}").join("; ")
  group = "g{rng.below(2)}"
  match rng.below(42) {
    0..=2 => "{verb} TABLE {table} {2 + rng.below(3)} {option}"
    3..=7 => "{verb} HOUSEHOLD {one} {kind}: {guests}"
    8 => "DROP TABLE {table}"
    9 => "DROP HOUSEHOLD {one}"
    10 => "DROP REQUEST {one} {other}"
    11 => "TOGETHER {one} {other}"
    12..=13 => "APART {one} {other}"
    14 => "PIN {one}"
    15 => "UNPIN {one}"
    16 => "UNSEAT {one}"
    17..=19 => "COMMIT"
    20..=21 => "REBASE"
    22 => "DISCARD"
    23..=24 => "GROUP {group} {one}"
    25 => "GROUP {group} {one} {other}"
    26 => "UNGROUP {one}"
    27..=28 => "RESERVE {table} {group}"
    29 => "RELEASE {table}"
    30..=31 => "JOIN {one} {other}"
    else => "SEAT {one} {table}"
  }
}

// Returns what a JOIN should make of a draft, or none if it should be refused.
fn joined(view: Layout, id: Id, other: Id) -> Layout? {
  if id == other or view.is_pinned(other) { return none }
  var after = copy view
  newcomers = try after.households.swap_remove(other)
  edit home = try after.households.get(id)
  home.guests = try Guests.of(home.guests + newcomers.guests)
  after.seats.swap_remove(other)
  after.groups.swap_remove(other)

  after.wishes = Map()
  for pair, wish in view.wishes {
    ids = [pair.first, pair.second].map(one => copy if one == other { id } else { one })
    if Pair.of(ids[0], ids[1]) is some(renamed) {
      if after.wishes.get_or_insert(renamed, wish) != wish { return none }
    } else if wish is :apart {
      return none
    }
  }

  _ = Plan.of(after) catch _ { return none }
  after
}

fn take_step(edit state: State, edit model: Model, member: Str, line: Str) {
  var draft = model.draft(member)
  merged = model.merged(member)
  may_clash = draft.mine.has_lost_track or draft.theirs.has_lost_track
  reply = send_as(edit state, member, line)
  match line {
    "COMMIT" => {
      if may_clash and reply.ends_with("ERR conflict") { return }
      expect reply.starts_with("OK") == (merged is not none)
      model.commit(member, merged else return)
    }
    "REBASE" => {
      // It gives something up exactly when a commit would be refused, and what's left can commit.
      expect (reply == "OK 0") == (merged is not none) or (may_clash and reply != "OK 0")
      view = if reply == "OK 0" and merged is some(all) { all } else { state.draft(member).view() }
      model.set_draft(member, draft.rebased_to(view))
      expect model.merged(member) is not none
    }
    "DISCARD" => _ = model.drafts.swap_remove(member)
    else => {
      request = edit_in(line) else return
      view = copy draft.mine.layout
      after = if request is :join(id, other) {
        joined(view, id, other)
      } else if reply == "OK" {
        Plan.of(view.changed_by(edits.changes_for(view, request))).layout
      } else {
        none
      }

      expect (reply == "OK") == (after is not none)
      edited = after else return
      draft.mine.note(request, draft.base)
      draft.mine.layout = edited
      model.set_draft(member, draft)
    }
  }
}

fn edit_in(line: Str) -> protocol.Edit? {
  :command(:change(request)) = (protocol.parse(line) catch _ { return none }) else return none
  request
}

fn expected_list(layout: Layout) -> List<Text> {
  var rows = List<Text>()
  for id, household in layout.households {
    for guest in household.guests {
      rows.push("{layout.seats.get(id)?.table else "-"} {id} {guest.name}")
    }
  }

  rows.sorted()
}

// The model leaves the other rules to `Plan.of`.
fn has_intruder(layout: Layout) -> Bool {
  layout.reservations.any((table, group) => {
    layout.seats.any((id, seat) => seat.table == table and layout.groups.get(id) != group)
  })
}

test "drafts, commits and lists agree with a model that keeps whole copies" (seed: u64) {
  set_time_limit(120s)
  var rng = random.new(seed), state = State.new(), model = Model {}
  for _ in 0..300 {
    take_step(edit state, edit model, members[rng.below(members.size)], random_line(edit rng))
    expect state.latest().layout == model.latest
    for member in members {
      expect state.draft(member).view() == model.draft(member).mine.layout
      expect not has_intruder(model.draft(member).mine.layout)
    }

    expect not has_intruder(model.latest)
  }

  for order in Order.all {
    var cursor = Cursor(state.latest(), order)
    expect cursor.fetch(100).sorted() == expected_list(model.latest)
  }
}

// Every line is about who is in which household, so drafts clash over that far more often.
fn random_who_is_who_line(edit rng: random.Rng) -> Text {
  (one, other) = ("h{rng.below(5)}", "h{rng.below(5)}")
  match rng.below(20) {
    0..=2 => "JOIN {one} {other}"
    3..=5 => "ADD HOUSEHOLD {one} bride: guest {rng.below(1_000_000)}"
    6 => "SET HOUSEHOLD {one} bride: guest {rng.below(1_000_000)}"
    7 => "DROP HOUSEHOLD {one}"
    8..=10 => "APART {one} {other}"
    11..=12 => "DROP REQUEST {one} {other}"
    13 => "SEAT {one} t{rng.below(2)}"
    14 => ["UNSEAT {one}", "GROUP g {one}"][rng.below(2)]
    15..=18 => "COMMIT"
    else => "REBASE"
  }
}

test "JOINs and ids that are used again clash just where the model's do" (seed: u64) {
  set_time_limit(120s)
  var rng = random.new(seed)
  hall = List.filled_by(5, i => household("h{i}", 1)) + ["ADD TABLE t0 9", "ADD TABLE t1 9"]
  for _ in 0..8 {
    var state = State.new(), model = Model {}
    requests = List.filled_by(6, _ => "APART h{rng.below(5)} h{rng.below(5)}")
    for line in hall + requests + ["COMMIT"] { take_step(edit state, edit model, "ada", line) }
    for _ in 0..40 {
      take_step(
        edit state,
        edit model,
        members[rng.below(members.size)],
        random_who_is_who_line(edit rng),
      )
      expect state.latest().layout == model.latest
    }
  }
}

fn guests_of(layout: Layout) -> Set<Text> {
  Set.of(layout.households.values().flat_map(home => home.guests.map(guest => copy guest.name)))
}

// There are few guests, so they often pass from one household to another.
fn random_listing(edit rng: random.Rng) -> Text {
  guests = List.filled_by(1 + rng.below(3), _ => "guest {rng.below(8)}").join("; ")
  "{["ADD", "SET", "SET"][rng.below(3)]} HOUSEHOLD h{rng.below(5)} bride: {guests}"
}

test "no commit or rebase loses a guest who is in both the draft and the latest plan" (seed: u64) {
  set_time_limit(120s)
  var rng = random.new(seed), state = State.new()
  for _ in 0..300 {
    member = members[rng.below(members.size)]
    line = if rng.below(2) == 0 { random_listing(edit rng) } else { random_line(edit rng) }
    in_both = guests_of(state.view(member)).intersection(guests_of(state.latest().layout))
    _ = send_as(edit state, member, line)
    if line is "COMMIT" | "REBASE" {
      expect (line, in_both.difference(guests_of(state.view(member))).keys()) == (line, [])
    }
  }
}

// For each two guests whose households asked to be apart, their names.
fn guests_kept_apart(layout: Layout) -> Set<(Text, Text)> {
  var pairs = Set<(Text, Text)>()
  for pair, wish in layout.wishes {
    if wish is not :apart { continue }
    for one in layout.households[pair.first].guests {
      for other in layout.households[pair.second].guests {
        pairs.extend([(one.name, other.name), (other.name, one.name)])
      }
    }
  }

  pairs
}

// Nobody drops a guest or a request here, so each has to outlast the joins and the rebases.
test "however members join households, every guest and committed keep-apart request stays" (
  seed: u64,
) {
  set_time_limit(120s)
  lines = List.filled_by(8, i => household("h{i}", 1)) + List.filled_by(3, i => "ADD TABLE t{i} 5")
  var rng = random.new(seed), state = state_after(lines)
  expect send_as(edit state, "ada", "COMMIT") == "OK 1"
  guests = guests_of(state.latest().layout)
  for _ in 0..200 {
    (member, one, other) = (members[rng.below(2)], "h{rng.below(8)}", "h{rng.below(8)}")
    line: Text = match rng.below(14) {
      0..=1 => "JOIN {one} {other}"
      2..=4 => "APART {one} {other}"
      5 => "TOGETHER {one} {other}"
      6..=7 => "COMMIT"
      8 => "REBASE"
      else => "SEAT {one} t{rng.below(3)}"
    }

    kept_apart = guests_kept_apart(state.latest().layout)
    _ = send_as(edit state, member, line)
    expect (line, guests_of(state.view(member))) == (line, guests)
    expect kept_apart.difference(guests_kept_apart(state.latest().layout)).keys() == []
  }
}
