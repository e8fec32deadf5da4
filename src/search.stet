// Looks for a short chain of moves that makes room for a household.
//
// The search puts a party at a table, lifting others from it until the party fits, and then does
// the same for each one that it lifted. It first allows no lifts, then one, and so on, so short
// chains are found first. Nobody is moved twice.
import ./chain { Move }
import ./hall { Hall, Party }
import ./layout { Layout }
import ./names { Id }
import ./plan { Plan }

// The search tries everything for its first `thorough_steps`, which is enough for a small hall. A
// big one has hundreds of parties that are alike. So from then on, once it has failed `max_tries`
// times to reseat some, it passes over their lookalikes.
pub data Effort {
  max_lifts: Size = 4,  // How many other parties a chain may move.
  thorough_steps: Int = 10_000_000,
  max_tries: Int = 32,
  max_steps: Int = 100_000_000,  // This takes under a second.
}

pub type Failure =
  | no_room  // There's no chain within `max_lifts`.
  | gave_up  // There may be one, but finding it would take too long.

// Returns the moves, with the household's own party first. With no table named, it looks for any
// but the one that the household is at.
pub fn find_chain(plan: Plan, household: Id, table: Id?, effort: Effort = Effort {}) -> List<Move> {
  require plan.layout.households.has(household)

  var search = Search(plan.layout, household, table, effort)
  target = search.hall.parties[0]
  if target.is_pinned or search.hall.is_own_rival(0) { fail Failure.no_room }
  if target.home is not none { search.hall.lift(0) }
  if search.hall.free_chairs() < target.load.total() { fail Failure.no_room }

  for lifts in 0..=effort.max_lifts {
    if search.settle([0], lifts) {
      return search.placed.flat_map(party => search.hall.moves_of(party))
    }
  }

  fail if search.has_skipped { Failure.gave_up } else { Failure.no_room }
}

// Party 0 is the one to be seated.
type Search {
  effort: Effort,
  hall: Hall,
  goals: List<Size> = [],                           // The tables that party 0 may go to.
  placed: List<Size> = [],                          // The parties that have been moved, in order.
  failures: Map<(List<Shape>, Size), Int> = Map(),  // By the waiting parties, and the lifts left.
  steps: Int = 0,
  has_skipped: Bool = false,
}

// What makes two parties alike, with the size first so that they sort by it.
type Shape = (Int, Int, Bool, Bool, Int)

fn shape_of(party: Party) -> Shape {
  (party.load.total(), party.load.bride, party.is_honored, party.holds_honor, party.group else -1)
}

fn Search.new(layout: Layout, household: Id, goal: Id?, effort: Effort) -> Search {
  hall = Hall(layout, [copy household] + names.sorted_ids(layout.seats))
  wants_honor = hall.is_due_honor(0)
  var goals = List<Size>()
  for at, station in hall.tables {
    is_goal = if goal is some(id) {
      station.id == id
    } else {
      station.table.is_honor == wants_honor
    }

    if is_goal { goals.push(at) }
  }

  Search { effort, hall, goals }
}

// Finds a table for each waiting party. If it can't, it leaves everyone as they were.
// allow(may-not-terminate): each level places a party or uses up a lift, and there are few of both
fn Search.settle(edit self, take waiting: List<Size>, lifts: Size) -> Bool {
  waiting.sort_by(party => shape_of(@hall.parties[party]))
  situation = (waiting.map(party => shape_of(@hall.parties[party])), lifts)
  party = waiting.pop() else return true  // The largest is the likeliest to fail, so it goes first.

  @spend(20)
  if @steps > @effort.thorough_steps and (@failures.get(situation) else 0) >= @effort.max_tries {
    @has_skipped = true
    return false
  }

  for table in 0..@hall.tables.size {
    if @may_go(party, table) and @make_room(party, table, 0, edit waiting, lifts) { return true }
  }

  @failures.increment(situation)
  false
}

// Puts a party at a table, and settles the rest. If the party doesn't fit, this tries each way to
// lift others, starting from position `first` of the table's movable ones.
fn Search.make_room(
  edit self,
  party: Size,
  table: Size,
  first: Size,
  edit waiting: List<Size>,
  lifts: Size,
) -> Bool {
  if @fits(party, table) {
    @hall.put(party, table)
    @placed.push(party)
    if @settle(waiting, lifts) { return true }
    _ = @placed.pop()
    @hall.lift(party)
    return false
  }

  if lifts == 0 { return false }
  for at in first..@hall.tables[table].movable.size {
    other = @hall.tables[table].movable[at]
    if @hall.parties[other].place != table { continue }
    @hall.lift(other)
    waiting.push(other)
    if @make_room(party, table, at + 1, edit waiting, lifts - 1) { return true }
    _ = waiting.pop()
    @hall.put(other, table)
  }

  false
}

fn Search.may_go(edit self, party: Size, table: Size) -> Bool {
  @spend(1)
  mover = @hall.parties[party]
  if mover.home == table or (party == 0 and not @goals.has(table)) { return false }
  @hall.admits(party, table) and (@hall.tables[table].table.is_honor or not mover.holds_honor)
}

fn Search.fits(edit self, party: Size, table: Size) -> Bool {
  @spend(1)
  if not @hall.has_room(party, table) { return false }
  @spend(@hall.parties[party].rivals.size)
  not @hall.has_rival_at(party, table)
}

fn Search.spend(edit self, steps: Size) {
  @steps += steps
  if @steps > @effort.max_steps { fail Failure.gave_up }
}
