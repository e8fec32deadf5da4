// Says which of a draft's changes are tied, so that a rebase can't keep one without the other.
import ./layout { Change, Layout, Pair, Slot, slots_of }
import ./merge { Draft }
import ./names { Id }
import ./ties { Ties }
import ./trail { Passed, Trail }

// `view` is the draft's, and `changes` are those of its changes that the rebase has to decide on.
pub fn ties_in(draft: Draft, view: Layout, changes: [Change], latest: Layout) -> Ties {
  claim ties_every_join(result, draft.trail)

  var ties = Ties()
  tie_moves_by_hand(edit ties, changes, view, latest)
  tie_the_departed(edit ties, draft.trail, draft.base.layout)
  tie_to_owners_one_way(edit ties, draft)
  tie_joins(edit ties, draft.trail)
  ties
}

// ## A JOIN

// Whether `piece` is a household that a JOIN took into `home`, or a request that it passed to
// `home`.
pub spec fn is_part_of_join(trail: Trail, piece: Slot, home: Slot) -> Bool {
  home is :household(heir) and match piece {
    :household(id) => trail.fates.get(id) == :joined(heir)
    :wish(pair) => trail.passed.has(Passed { pair, heir })
    else => false
  }
}

pub spec fn ties_every_join(ties: Ties, trail: Trail) -> Bool {
  every piece: Slot {
    every home: Slot {
      if is_part_of_join(trail, piece, home) { ties.are_tied(piece, home) }
    }
  }
}

// A JOIN is one change, with the requests that it passed on, whatever its guests are called by now.
fn tie_joins(edit ties: Ties, trail: Trail) {
  claim ties_every_join(ties, trail)

  for id, fate in trail.fates {
    invariant every done, earlier in trail.fates {
      if not _rest.has(done) and earlier is :joined(heir) {
        ties.are_tied(:household(done), :household(heir))
      }
    }

    if fate is :joined(into) { ties.tie(:household(id), :household(into)) }
  }

  for passed in trail.passed {
    invariant every id, fate in trail.fates {
      if fate is :joined(heir) { ties.are_tied(:household(id), :household(heir)) }
    }

    invariant every done in trail.passed {
      _rest.has(done) or ties.are_tied(:wish(done.pair), :household(done.heir))
    }

    ties.tie(:wish(passed.pair), :household(passed.heir))
  }
}

// ## A move by hand

// A request may have gone to another household along with its guests, by hand or in a JOIN that an
// earlier release saved with no trail. To give up just the new request would lose one that's
// committed, and to keep just that would leave one that nobody made.
fn tie_moves_by_hand(edit ties: Ties, changes: [Change], view: Layout, latest: Layout) {
  homes = new_homes(changes, latest)
  for pair, wish in latest.wishes {
    (first, second) = (homes.get(pair.first), homes.get(pair.second))
    if first is none and second is none { continue }
    moved = Pair.of(first else pair.first, second else pair.second) else continue
    if view.wishes.get(moved) != wish { continue }

    ties.tie(:wish(moved), :wish(pair))
    if first is not none { ties.tie(:wish(moved), :household(pair.first)) }
    if second is not none { ties.tie(:wish(moved), :household(pair.second)) }
  }
}

// For each household that these changes leave with none of its guests, the one that they went to.
fn new_homes(changes: [Change], latest: Layout) -> Map<Id, Id> {
  var by_guest = Map<Text, Id>(), by_household = Map<Id, Id>()
  for change in changes {
    :household(id, some(household)) = change else continue
    for guest in household.guests { by_guest[guest.identity()] = id }
  }

  for change in changes {
    :household(id, _) = change else continue
    before = latest.households.get(id) else continue
    homes = before.guests.filter_map(guest => by_guest.get(guest.identity()))
    if not homes.has(id) and homes.first() is some(home) { by_household[id] = home }
  }

  by_household
}

// ## What a household or a table owns

// A household's old seat, group and requests can't come back unless it does, since its id may be a
// stranger's by now.
fn tie_the_departed(edit ties: Ties, trail: Trail, base: Layout) {
  if trail.fates.is_empty() { return }
  for slot in base.slots_owned_by_households() {
    for owner in slot.owners() {
      if owner is :household(id) and trail.fates.has(id) { ties.tie(slot, owner) }
    }
  }
}

// With adding, dropping or replacing a household go the changes to its seat, its requests and its
// group. Otherwise a household that's brought back would have lost them, and one whose id was taken
// would pass its own to a stranger. A table takes its reservation with it in the same way. These
// ties go one way, so that a new household can stay when its seat is given up.
fn tie_to_owners_one_way(edit ties: Ties, draft: Draft) {
  owners = slots_of(draft.changes.filter(change => adds_drops_or_replaces(change, draft)))
  for change in draft.changes {
    for owner in change.slot().owners() {
      if owners.has(owner) { ties.tie_one_way(owner, change.slot()) }
    }
  }
}

fn adds_drops_or_replaces(change: Change, draft: Draft) -> Bool {
  base = draft.base.layout
  match change {
    :household(id, household) =>
      household is none or not base.households.has(id) or draft.trail.fates.has(id)
    :table(id, table) => table is none or not base.tables.has(id)
    :seat(_, _) | :wish(_, _) | :group(_, _) | :reserve(_, _) => false
  }
}
