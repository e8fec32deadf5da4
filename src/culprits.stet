// Chooses which of a draft's changes a rebase gives up next, when the latest plan with those
// changes would break a rule or lose a guest.
import ./layout { Layout, Slot }
import ./names { Id }
import ./plan { Fault }

// Picks one change to give up for each fault.
pub fn of_faults(faults: [Fault], merged: Layout, latest: Layout) -> Set<Slot> {
  occupants = merged.occupants()
  Set.of(faults.map(fault => {
    suspects(fault, merged, occupants).first_where(slot => differs(slot, merged, latest))
      else panic("the latest plan's only faults are twins, so the draft has a part in this one")
  }))
}

// Pinning a household where it already sits breaks no rule, so that doesn't count.
fn differs(slot: Slot, merged: Layout, latest: Layout) -> Bool {
  if slot is :seat(id) { return merged.table_of(id) != latest.table_of(id) }
  merged.entry(slot) != latest.entry(slot)
}

// Lists the slots that a fault depends on. Seats come first, since a move is the easiest to redo.
fn suspects(fault: Fault, merged: Layout, occupants: Map<Id, List<Id>>) -> List<Slot> {
  match fault {
    :duplicate(first, second, _) => [:household(second), :household(first)]
    :stray_seat(id, table) => [
      :seat(id),
      if merged.households.has(id) { :table(table) } else { :household(id) },
    ]
    :honor(id, table) => crowd(table, [id])
    :chairs(table, _, _) => crowd(table, occupants[table])
    :share(table, side, _, _) =>
      crowd(table, occupants[table].filter(id => merged.households.get(id)?.side == side))
    :stray_wish(pair) => [
      :wish(pair),
      :household(if merged.households.has(pair.first) { pair.second } else { pair.first }),
    ]
    :apart(pair, _) | :together(pair) => [:seat(pair.first), :seat(pair.second), :wish(pair)]
    :reserved(id, table) => [:seat(id), :reserve(table), :group(id)]
    :stray_group(id) => [:group(id), :household(id)]
    :stray_reserve(table) => [:reserve(table), :table(table)]
  }
}

fn crowd(table: Id, households: [Id]) -> List<Slot> {
  households.map(id => Slot.seat(id)) + [:table(table)] + households.map(id => Slot.household(id))
}

// It takes two changes to move a guest to another household. If the one that adds them is given up,
// the one that removes them has to go too. Returns the households that such guests were leaving.
pub fn of_lost_guests(merged: Layout, latest: Layout, invited: Set<Text>) -> Set<Slot> {
  claim if result.is_empty() {
    every _, household in latest.households {
      every guest in household.guests {
        if invited.has(guest.identity()) { merged.lists_guest(guest.identity()) }
      }
    }
  }

  lost = invited.difference(merged.identities())
  var homes = Set<Slot>()
  for id, household in latest.households {
    if household.guests.any(guest => lost.has(guest.identity())) { homes.add(:household(id)) }
  }

  homes
}
