// Makes a suggestion for a member's draft, and follows it if they accept.
import ./chain { Move }
import ./edits
import ./fill { Filling, find_seats }
import ./layout { Change, Layout }
import ./merge { Draft }
import ./names { Id }
import ./plan { Plan }
import ./rejection { Rejection }
import ./roll { Roll }
import ./search

// What a SUGGEST or a FILL leaves to be accepted: the moves, and who they were for.
pub data Suggestion { moves: List<Move>, roll: Roll }

// `view` is the draft's.
pub fn Suggestion.of(moves: [Move], draft: Draft, view: Layout) -> Suggestion {
  Suggestion { moves, roll: Roll.of(moves, draft, view) }
}

// The draft may have changed since the moves were suggested. They're stale if one is now for a
// stranger, or can no longer be made.
pub fn Suggestion.follow(self, draft: Draft, view: Layout) -> List<Change> {
  claim if succeeds { chain.makes_just(@moves, view, view.changed_by(result)) }
  claim if succeeds { chain.is_considerate(view, view.changed_by(result)) }
  claim if succeeds {
    every change in result { change is :seat(_, _) }
  }

  if not @roll.recognizes(@moves, draft, view) { fail Rejection.stale }
  chain.changes_for(view, @moves) else fail Rejection.stale
}

pub fn suggest(view: Layout, household: Id, table: Id?) -> List<Move> {
  // What's shown keeps every rule, because it's checked first. It can't mend a draft's twins.
  claim if succeeds {
    chain.changes_for(view, result) is some(changes)
      and plan.is_well_seated(view.changed_by(changes))
      and if plan.is_sound(view) { plan.is_sound(view.changed_by(changes)) }
  }

  // It does what was asked. With no table named, any will do but the household's present one.
  claim if succeeds {
    chain.changes_for(view, result) is some(changes)
      and view.changed_by(changes).seats.get(household) is some(seat)
      and if table is some(asked) {
        seat.table == asked
      } else {
        seat.table != view.seats.get(household)?.table
      }
  }

  claim if succeeds { seats_as_asked(result, view, household, table) }

  edits.check_household(view, household)
  if table is some(id) { edits.check_table(view, id) }
  moves = find_moves(view, household, table)
  after = plan_after(view, moves)
  to = after.layout.table_of(household) else panic("the search left the household waiting")
  is_as_asked = if table is some(asked) { to == asked } else { to != view.table_of(household) }
  if not is_as_asked { panic("the search chose the wrong table") }

  moves
}

// The same, read from the moves as a member sees them. There are none only if there's nothing to
// do.
pub spec fn seats_as_asked(moves: [Move], view: Layout, household: Id, table: Id?) -> Bool {
  present = view.seats.get(household)?.table
  if table is some(asked) {
    (present == asked or any move in moves { move.household == household })
      and every move in moves { move.household != household or move.to == asked }
  } else {
    any move in moves { move.household == household and move.to != present }
  }
}

fn find_moves(view: Layout, household: Id, table: Id?) -> List<Move> {
  if table is not none and view.table_of(household) == table { return [] }
  _ = edits.movable_party(view, household)
  search.find_chain(plan_of(view), household, table) catch e { fail Rejection.no_chain(e) }
}

pub fn fill(view: Layout, group: Id?) -> Filling {
  claim fails == (group is some(name) and not view.group_names().has(name))

  // What's shown keeps every rule, and leaves each household that has a seat just as it was.
  claim if succeeds {
    chain.changes_for(view, result.moves) is some(changes)
      and plan.is_well_seated(view.changed_by(changes))
      and (if plan.is_sound(view) { plan.is_sound(view.changed_by(changes)) })
      and every id, seat in view.seats { view.changed_by(changes).seats.get(id) == seat }
  }

  claim if succeeds { seats_only_the_waiting(result.moves, view) }

  if group is some(name) and not view.group_names().has(name) { fail Rejection.no_group(name) }
  filling = find_seats(plan_of(view), group)
  if filling.moves.any(move => move.from is not none) { panic("FILL moved someone who was seated") }
  _ = plan_after(view, filling.moves)
  filling
}

// ACCEPT makes a move only from the place that it names, so these never move anyone who's seated.
pub spec fn seats_only_the_waiting(moves: [Move], view: Layout) -> Bool {
  every move in moves { move.from is none and not view.seats.has(move.household) }
}

fn plan_of(view: Layout) -> Plan {
  Plan.allowing_twins(view) else panic("a draft keeps the seating rules")
}

// Checks moves before they're shown.
fn plan_after(view: Layout, moves: [Move]) -> Plan {
  changes = chain.changes_for(view, moves) else panic("a suggested move isn't allowed")
  after =
    Plan.allowing_twins(view.changed_by(changes)) else panic("a suggestion broke a seating rule")
  proof plan.moves_make_no_twins(view, after.layout)
  after
}
