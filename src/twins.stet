// Twins are two spellings of one guest that an earlier release saved as two people. Only a member
// can know which to keep, so both stay, and a draft that has them can be edited but not committed.
import ./layout { Household, Layout }
import ./names { Guest, Id }
import ./plan { Fault }

data Spelling { household: read Id, position: Size, guest: read Guest }

// Wherever a guest is listed twice, it's under two spellings that one earlier layout had both of,
// in the same households.
pub spec fn has_no_new_twins(layout: Layout, earlier: [Layout]) -> Bool {
  every id, household in layout.households {
    every other_id, other in layout.households {
      every i, one in household.guests {
        every j, two in other.guests {
          if one.identity() == two.identity() and (id != other_id or i != j) {
            were_twins(id, one.name, other_id, two.name, earlier)
          }
        }
      }
    }
  }
}

spec fn were_twins(id: Id, name: Str, other_id: Id, other_name: Str, earlier: [Layout]) -> Bool {
  (id != other_id or name != other_name) and any layout in earlier {
    lists(layout, id, name) and lists(layout, other_id, other_name)
  }
}

spec fn lists(layout: Layout, id: Id, name: Str) -> Bool {
  layout.households.get(id) is some(household)
    and any guest in household.guests { guest.name == name }
}

// So twins only ever come from what an earlier release saved.
pub proof fn twins_come_from_twins(layout: Layout, earlier: [Layout]) {
  require has_no_new_twins(layout, earlier), layout.has_true_keys()
  require every one in earlier { plan.has_no_twins(one) and one.has_true_keys() }

  claim plan.has_no_twins(layout)
}

pub proof fn twins_ignore_order(one: Layout, other: Layout, earlier: [Layout]) {
  require one.has_same_entries(other), has_no_new_twins(one, earlier)
  claim has_no_new_twins(other, earlier)

  prove every id: Id { one.entry(:household(id)) == other.entry(:household(id)) }
}

// Returns a layout's faults, without the twins that one of the earlier layouts already had.
pub fn excuse(faults: [Fault], layout: Layout, earlier: [Layout]) -> List<Fault> {
  proved require plan.explains(faults, layout)
  claim result.is_empty() == (plan.is_well_seated(layout) and has_no_new_twins(layout, earlier))

  var involved = Set<Id>(), others = List<Fault>()
  for at, fault in faults {
    invariant every id: Id {
      if plan.has_duplicate_in(faults[..at], id) { involved.has(id) }
    }

    invariant others.is_empty() == faults[..at].all(done => done is :duplicate(_, _, _))

    if fault is :duplicate(first, second, _) {
      involved.extend([first, second])
    } else {
      others.push(fault)
    }
  }

  spellings = spellings_in(layout, involved)
  prove are_excused(spellings, spellings.size, earlier) == has_no_new_twins(layout, earlier)
  new_duplicates(spellings, earlier) + others
}

// Lists the guests of these households, in the layout's order.
fn spellings_in(layout: Layout, involved: Set<Id>) -> List<Spelling> {
  claim every spelling in result { is_listed(spelling, layout) }
  claim result.all_distinct(spelling => (spelling.household, spelling.position))
  claim every id, household in layout.households {
    if involved.has(id) { has_guests(result, id, household, household.guests.size) }
  }

  var spellings = List<Spelling>()
  for id, household in layout.households {
    invariant every spelling in spellings {
      is_listed(spelling, layout) and not _rest.has(spelling.household)
    }

    invariant every other_id, other in layout.households {
      if involved.has(other_id) and not _rest.has(other_id) {
        has_guests(spellings, other_id, other, other.guests.size)
      }
    }

    if not involved.has(id) { continue }
    spec later = _rest
    for position, guest in household.guests {
      invariant every spelling in spellings {
        is_listed(spelling, layout)
          and if spelling.household == id {
            spelling.position < position
          } else {
            not later.has(spelling.household)
          }
      }

      invariant every other_id, other in layout.households {
        if involved.has(other_id) and other_id != id and not later.has(other_id) {
          has_guests(spellings, other_id, other, other.guests.size)
        }
      }

      invariant has_guests(spellings, id, household, position)

      spellings.push(Spelling { household: id, position, guest })
    }
  }

  spellings
}

spec fn is_listed(spelling: Spelling, layout: Layout) -> Bool {
  layout.households.get(spelling.household) is some(household)
    and household.guests.get(spelling.position) == spelling.guest
}

spec fn has_guests(spellings: [Spelling], id: Id, household: Household, count: Int) -> Bool {
  every position in 0..min(count, household.guests.size) {
    any spelling in spellings { spelling.household == id and spelling.position == position }
  }
}

fn new_duplicates(spellings: [Spelling], earlier: [Layout]) -> List<Fault> {
  claim result.is_empty() == are_excused(spellings, spellings.size, earlier)

  var duplicates = List<Fault>(), seen = Map<Text, List<Size>>()
  for at, spelling in spellings {
    invariant duplicates.is_empty() == are_excused(spellings, at, earlier)
    invariant every identity, alike in seen {
      every i in alike { i < at and spellings[i].guest.identity() == identity }
    }

    invariant every i in 0..at {
      seen.get(spellings[i].guest.identity()) is some(alike) and alike.has(i)
    }

    edit alike = seen.get_or_insert(spelling.guest.identity(), [])
    if alike.first_where(other => not are_twins(spellings[other], spelling, earlier))
        is some(first) {
      duplicates.push(
        :duplicate(spellings[first].household, spelling.household, spelling.guest.name)
      )
    }

    alike.push(at)
  }

  duplicates
}

// Whether any two of the first `count` spellings that are one guest were already twins.
spec fn are_excused(spellings: [Spelling], count: Int, earlier: [Layout]) -> Bool {
  every j in 0..min(count, spellings.size) {
    every i in 0..j {
      if spellings[i].guest.identity() == spellings[j].guest.identity() {
        were_twins(
          spellings[i].household,
          spellings[i].guest.name,
          spellings[j].household,
          spellings[j].guest.name,
          earlier,
        )
      }
    }
  }
}

fn are_twins(one: Spelling, other: Spelling, earlier: [Layout]) -> Bool {
  claim result
    == were_twins(one.household, one.guest.name, other.household, other.guest.name, earlier)

  (one.household != other.household or one.guest.name != other.guest.name)
    and earlier.any(layout => one.is_in(layout) and other.is_in(layout))
}

fn Spelling.is_in(self, layout: Layout) -> Bool {
  claim result == lists(layout, @household, @guest.name)

  household = layout.households.get(@household) else return false
  household.guests.any(guest => guest.name == @guest.name)
}

// Two members who each drop a different twin would lose the guest between them. Returns the
// households where `mine` has dropped a twin that `theirs` kept, if `theirs` has dropped another.
pub fn clashes(base: Layout, mine: Layout, theirs: Layout) -> Set<Id> {
  var homes = Map<Text, List<Id>>()
  for id, household in base.households {
    for guest in household.guests { homes.get_or_insert(guest.identity(), []).push(id) }
  }

  var households = Set<Id>()
  for identity, ids in homes {
    if ids.size == 1 { continue }
    kept = ids.filter(id => has_guest(theirs, id, identity))
    if kept.size == ids.size { continue }
    households.extend(kept.filter(id => not has_guest(mine, id, identity)))
  }

  households
}

fn has_guest(layout: Layout, id: Id, identity: Str) -> Bool {
  household = layout.households.get(id) else return false
  household.guests.any(guest => guest.identity() == identity)
}
