// Looks for a short chain of moves that makes room for a household.
//
// The search puts a party at a table, lifting others from it until the party fits, and then does
// the same for each one that it lifted. It first allows no lifts, then one, and so on, so short
// chains are found first. Nobody is moved twice.
import ./chain { Move }
import ./layout { Layout, Table, party_of }
import ./names { Id }
import ./plan { Load, Plan }

// The search tries everything for its first `thorough_steps`, which is enough for a small hall. A
// big one has hundreds of parties that are alike. So from then on, once it has failed `max_tries`
// times to reseat some, it passes over their lookalikes.
pub data Effort {
  max_lifts: Size = 4,  // How many other parties a chain may move.
  thorough_steps: Int = 10_000_000,
  max_tries: Int = 32,
  max_steps: Int = 100_000_000,  // This takes under a second.
}

pub type Failure =
  | no_room  // There's no chain within `max_lifts`.
  | gave_up  // There may be one, but finding it would take too long.

// Returns the moves, with the household's own party first. With no table named, it looks for any
// but the one that the household is at.
pub fn find_chain(plan: Plan, household: Id, table: Id?, effort: Effort = Effort {}) -> List<Move> {
  require plan.layout.households.has(household)

  var search = Search(plan.layout, household, table, effort)
  target = search.parties[0]
  if target.is_pinned or target.rivals.has(0) { fail Failure.no_room }
  if target.home is not none { search.lift(0) }
  if search.free_chairs() < target.load.total() { fail Failure.no_room }

  for lifts in 0..=effort.max_lifts {
    if search.settle([0], lifts) { return search.moves() }
  }

  fail if search.has_skipped { Failure.gave_up } else { Failure.no_room }
}

// Parties and tables are known by their positions in these lists. Party 0 is the one to be seated.
type Search {
  effort: Effort,
  parties: List<Party> = [],
  tables: List<Station> = [],
  groups: Map<Id, Int> = Map(),  // A number for each group that has a reserved table.
  goals: List<Size> = [],  // The tables that party 0 may go to.
  placed: List<Size> = [],  // The parties that have been moved, in order.
  failures: Map<(List<Shape>, Size), Int> = Map(),  // By the waiting parties, and the lifts left.
  steps: Int = 0,
  has_skipped: Bool = false,
}

data Party {
  members: List<Id>,
  load: Load = Load {},
  is_honored: Bool = true,    // Whether every member is.
  is_pinned: Bool = false,    // Whether any member is.
  holds_honor: Bool = false,  // Whether its home is a table of honor.
  group: Int? = none,         // The one that every member is in, if a table is reserved for it.
  rivals: List<Size> = [],
  home: Size? = none,
  place: Size? = none,
}

// A table, and who's at it.
data Station {
  id: Id,
  table: Table,
  reserved_for: Int? = none,
  load: Load = Load {},
  movable: List<Size> = [],  // The unpinned parties whose home it is, smallest first.
}

// What makes two parties alike, with the size first so that they sort by it.
type Shape = (Int, Int, Bool, Bool, Int)

fn Party.shape(self) -> Shape {
  (@load.total(), @load.bride, @is_honored, @holds_honor, @group else -1)
}

// ## Setting up

fn Search.new(layout: Layout, household: Id, goal: Id?, effort: Effort) -> Search {
  var search = Search { effort }
  for id in names.sorted_ids(layout.tables) {
    var station = Station { id, table: layout.tables[id] }
    if layout.reservations.get(id) is some(group) {
      station.reserved_for = search.groups.get_or_insert(group, search.groups.size)
    }

    search.tables.push(station)
  }

  search.add_parties(layout, [copy household] + names.sorted_ids(layout.seats))

  // An honored household is offered a place of honor, if the hall has any.
  wants_honor = search.parties[0].is_honored and layout.tables.any((_, table) => table.is_honor)
  for at, station in copy search.tables {
    is_goal = if goal is some(id) {
      station.id == id
    } else {
      station.table.is_honor == wants_honor
    }

    if is_goal { search.goals.push(at) }
  }

  search
}

fn Search.add_parties(edit self, layout: Layout, households: [Id]) {
  companions = layout.links(:together)
  var table_positions = Map<Id, Size>(), party_positions = Map<Id, Size>()
  for at, station in @tables { table_positions[station.id] = at }

  for household in households {
    if party_positions.has(household) { continue }
    var party = Party { members: party_of(companions, household) }
    for id in party.members {
      party_positions[id] = @parties.size
      party.load.add(layout.households[id])
      if not layout.households[id].is_honored { party.is_honored = false }
      if layout.is_pinned(id) { party.is_pinned = true }
    }

    if layout.common_group(party.members) is some(group) { party.group = @groups.get(group) }
    if layout.table_of(household) is some(table) {
      party.home = table_positions[table]
      party.holds_honor = layout.tables[table].is_honor
    }

    @parties.push(party)
  }

  for pair, wish in layout.wishes {
    if wish is :apart
        and party_positions.get(pair.first) is some(one)
        and party_positions.get(pair.second) is some(other) {
      @parties[one].rivals.push(other)
      @parties[other].rivals.push(one)
    }
  }

  for party in List
      .filled_by(@parties.size, i => Size(i))
      .sorted_by(i => @parties[i].load.total()) {
    home = @parties[party].home else continue
    @put(party, home)
    if not @parties[party].is_pinned { @tables[home].movable.push(party) }
  }
}

// ## Searching

// Finds a table for each waiting party. If it can't, it leaves everyone as they were.
// allow(may-not-terminate): each level places a party or uses up a lift, and there are few of both
fn Search.settle(edit self, take waiting: List<Size>, lifts: Size) -> Bool {
  waiting.sort_by(party => @parties[party].shape())
  situation = (waiting.map(party => @parties[party].shape()), lifts)
  party = waiting.pop() else return true  // The largest is the likeliest to fail, so it goes first.

  @spend(20)
  if @steps > @effort.thorough_steps and (@failures.get(situation) else 0) >= @effort.max_tries {
    @has_skipped = true
    return false
  }

  for table in 0..@tables.size {
    if @may_go(party, table) and @make_room(party, table, 0, edit waiting, lifts) { return true }
  }

  @failures.increment(situation)
  false
}

// Puts a party at a table, and settles the rest. If the party doesn't fit, this tries each way to
// lift others, starting from position `first` of the table's movable ones.
fn Search.make_room(
  edit self,
  party: Size,
  table: Size,
  first: Size,
  edit waiting: List<Size>,
  lifts: Size,
) -> Bool {
  if @fits(party, table) {
    @put(party, table)
    @placed.push(party)
    if @settle(waiting, lifts) { return true }
    _ = @placed.pop()
    @lift(party)
    return false
  }

  if lifts == 0 { return false }
  for at in first..@tables[table].movable.size {
    other = @tables[table].movable[at]
    if @parties[other].place != table { continue }
    @lift(other)
    waiting.push(other)
    if @make_room(party, table, at + 1, edit waiting, lifts - 1) { return true }
    _ = waiting.pop()
    @put(other, table)
  }

  false
}

fn Search.may_go(edit self, party: Size, table: Size) -> Bool {
  @spend(1)
  mover = @parties[party]
  if mover.home == table or (party == 0 and not @goals.has(table)) { return false }
  if @tables[table].reserved_for is some(group) and mover.group != group { return false }
  if @tables[table].table.is_honor { mover.is_honored } else { not mover.holds_honor }
}

fn Search.fits(edit self, party: Size, table: Size) -> Bool {
  @spend(1)
  station = @tables[table]
  if not holds(station.table, station.load.plus(@parties[party].load)) { return false }
  @spend(@parties[party].rivals.size)
  not @parties[party].rivals.any(rival => @parties[rival].place == table)
}

fn Search.spend(edit self, steps: Size) {
  @steps += steps
  if @steps > @effort.max_steps { fail Failure.gave_up }
}

fn Search.put(edit self, party: Size, table: Size) {
  @parties[party].place = table
  @tables[table].load = @tables[table].load.plus(@parties[party].load)
}

fn Search.lift(edit self, party: Size) {
  table = @parties[party].place.take() else panic("only a party that's at a table is lifted")
  @tables[table].load = @tables[table].load.minus(@parties[party].load)
}

fn Search.free_chairs(self) -> Int {
  @tables.sum(station => station.table.chairs - station.load.total())
}

fn Search.moves(self) -> List<Move> {
  var moves = List<Move>()
  for position in @placed {
    party = @parties[position]
    to = party.place else panic("a party that was placed has a table")
    for household in party.members {
      moves.push(Move { household, from: party.home.map(at => @tables[at].id), to: @tables[to].id })
    }
  }

  moves
}

fn holds(table: Table, load: Load) -> Bool {
  load.total() <= table.chairs
    and load.bride <= table.bride_share
    and load.groom <= table.groom_share
}
