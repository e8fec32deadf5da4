// Twins are two spellings of one guest that an earlier release saved as two people. Only a member
// can know which to keep, so both stay, and a draft that has them can be edited but not committed.
import ./layout { Layout }
import ./names { Id }
import ./plan { Fault }

data Spelling { household: Id, name: Text }

// Returns a layout's faults, without the twins that one of the earlier layouts already had.
pub fn excuse(faults: [Fault], layout: Layout, earlier: [Layout]) -> List<Fault> {
  var involved = Set<Id>(), others = List<Fault>()
  for fault in faults {
    if fault is :duplicate(first, second, _) {
      involved.extend([first, second])
    } else {
      others.push(fault)
    }
  }

  var duplicates = List<Fault>(), seen = Map<Text, List<Spelling>>()
  for id, household in layout.households {
    if not involved.has(id) { continue }
    for guest in household.guests {
      spelling = Spelling { household: id, name: guest.name }
      edit alike = seen.get_or_insert(guest.identity(), [])
      if alike.first_where(other => not are_twins(other, spelling, earlier)) is some(first) {
        duplicates.push(:duplicate(first.household, id, guest.name))
      }

      alike.push(spelling)
    }
  }

  duplicates + others
}

fn are_twins(one: Spelling, other: Spelling, earlier: [Layout]) -> Bool {
  one != other and earlier.any(layout => one.is_in(layout) and other.is_in(layout))
}

fn Spelling.is_in(self, layout: Layout) -> Bool {
  household = layout.households.get(@household) else return false
  household.guests.any(guest => guest.name == @name)
}

// Two members who each drop a different twin would lose the guest between them. Returns the
// households where `mine` has dropped a twin that `theirs` kept, if `theirs` has dropped another.
pub fn disputed(base: Layout, mine: Layout, theirs: Layout) -> Set<Id> {
  var homes = Map<Text, List<Id>>()
  for id, household in base.households {
    for guest in household.guests { homes.get_or_insert(guest.identity(), []).push(id) }
  }

  var households = Set<Id>()
  for identity, ids in homes {
    if ids.size == 1 { continue }
    kept = ids.filter(id => has_guest(theirs, id, identity))
    if kept.size == ids.size { continue }
    households.extend(kept.filter(id => not has_guest(mine, id, identity)))
  }

  households
}

fn has_guest(layout: Layout, id: Id, identity: Str) -> Bool {
  household = layout.households.get(id) else return false
  household.guests.any(guest => guest.identity() == identity)
}
