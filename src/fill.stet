// Finds seats for the households that are waiting. Each takes its turn, and gets the best table
// that will still take its party. Nobody is moved to make room.
import ./chain { Move }
import ./hall { Hall }
import ./layout { Layout, Side }
import ./names { Id, id_order }
import ./plan { Plan }

// Both lists are in the households' id order.
pub data Filling { moves: List<Move>, waiting: List<Id> }

// With a group named, only its households get a turn.
pub fn find_seats(plan: Plan, group: Id?) -> Filling {
  layout = plan.layout
  var hall = Hall(layout, layout.households.keys()), presence = Presence()
  for id, _ in layout.seats { note_place(edit presence, layout, hall, id) }

  var moves = List<Move>(), waiting = List<Id>(), tried = Set<Size>()
  for id in turns(layout, hall, group) {
    // Tables only get fuller, so a second turn would be no use to a party.
    party = hall.party_positions[id]
    if not tried.add(party) { continue }

    group_tables = layout.groups.get(id).map(name => presence.get(name) else Set())
    if best_table(hall, party, layout.households[id].side, group_tables) is some(table) {
      hall.put(party, table)
      moves.append(hall.moves_of(party))
      for member in hall.parties[party].members { note_place(edit presence, layout, hall, member) }
    } else {
      waiting.extend(hall.parties[party].members)
    }
  }

  Filling {
    moves: moves.sorted_by(move => id_order(move.household)),
    waiting: waiting.sorted_by(id => id_order(id)),
  }
}

fn turns(layout: Layout, hall: Hall, only_group: Id?) -> List<Id> {
  layout.households.keys()
    .filter(
      id => not layout.seats.has(id) and (only_group is none or layout.groups.get(id) == only_group)
    )
    .sorted_by(id => {
      group = layout.groups.get(id)
      guests = hall.parties[hall.party_positions[id]].load.total()
      (
        group is none,
        if group is some(name) { id_order(name) } else { ("", "") },
        -guests,
        id_order(id),
      )
    })
}

// For each group, the tables that seat someone of it.
type Presence = Map<Id, Set<Size>>

fn note_place(edit presence: Presence, layout: Layout, hall: Hall, household: Id) {
  group = layout.groups.get(household) else return
  table = hall.parties[hall.party_positions[household]].place else panic("the household is seated")
  presence.get_or_insert(group, Set()).add(table)
}

// The side and the group are those of the household whose turn it is. `group_tables` is none if it
// has no group.
fn best_table(hall: Hall, party: Size, side: Side, group_tables: Set<Size>?) -> Size? {
  if hall.is_own_rival(party) { return none }
  wants_honor = hall.is_due_honor(party)
  var best: Size? = none, best_appeal = (false, false, false, false)
  for at, station in hall.tables {
    is_allowed = station.table.is_honor == wants_honor
      and hall.admits(party, at)
      and hall.has_room(party, at)
      and not hall.has_rival_at(party, at)
    if not is_allowed { continue }

    // The most important comes first. A reserved table that admits the party is its own group's.
    appeal = (
      station.reserved_for is not none,
      group_tables is some(tables) and tables.has(at),
      (if side is :bride { station.load.groom } else { station.load.bride }) == 0,
      group_tables is not none and station.load.total() == 0,
    )
    if best is none or appeal > best_appeal {
      best = at
      best_appeal = appeal
    }
  }

  best
}
