// Moves a draft onto the latest plan. Where they conflict, what's committed wins, and the draft's
// owner is told which changes were given up.
import ./culprits
import ./layout { Change, Layout, Pair, Slot, slots_of }
import ./merge { Draft }
import ./names { Id }
import ./plan
import ./trail { Passed, Trail }
import ./twins

pub data Rebased { layout: Layout, kept: List<Change>, dropped: List<Change> }

// Each round checks the whole plan while other writers wait, so the work has a limit. It's counted
// in entries checked, and comes to a few seconds.
const usual_max_work = 15_000_000
const key_bytes_per_entry = 24  // Comparing this much of a name takes as long as checking an entry.

// Returns none if the conflicts run too deep to undo in that time.
pub fn rebase(draft: Draft, latest: Layout, max_work: Int = usual_max_work) -> Rebased? {
  claim if result is some(rebased) {
    layout.holds_changes(rebased.layout, latest, rebased.kept)
      and plan.is_well_seated(rebased.layout)
      and twins.has_no_new_twins(rebased.layout, [draft.view(), latest])
  }

  // What's kept is the member's own work, and overwrites nothing that was committed meanwhile.
  claim if result is some(rebased) {
    every change in rebased.kept {
      draft.changes.has(change)
        and latest.entry(change.slot()) == draft.base.layout.entry(change.slot())
    }
  }

  // A guest who is in both the draft and the latest plan is still listed, in whatever household.
  claim if result is some(rebased) {
    every _, household in latest.households {
      every guest in household.guests {
        if draft.view().lists_guest(guest.identity()) {
          rebased.layout.lists_guest(guest.identity())
        }
      }
    }
  }

  // No change is lost without its owner being told.
  claim if result is some(rebased) {
    every change in draft.changes {
      rebased.kept.has(change)
        or rebased.dropped.has(change)
        or latest.entry(change.slot()) == change
    }
  }

  // If one part of a JOIN is kept, so is each part that's linked to it, unless that's committed.
  claim if result is some(rebased) {
    every one in rebased.kept {
      every other in draft.changes {
        if links(draft.trail, one.slot(), other.slot())
            or links(draft.trail, other.slot(), one.slot()) {
          rebased.kept.has(other) or latest.entry(other.slot()) == other
        }
      }
    }
  }

  // A crossing is reported even where the latest plan has the same change, or the draft has none.
  crossed = draft.crossings_with(latest)
  var dropped =
    crossed.difference(slots_of(draft.changes)).map(slot => draft.base.layout.entry(slot))
  var to_give_up = crossed.union(Set.of(draft.clashes_with(latest)))
  var kept = draft.changes.filter(change => {
    change != latest.entry(change.slot()) or to_give_up.has(change.slot())
  })

  spec unsettled = kept

  // Twins that either side already has are no conflict, and giving one up would lose a guest.
  earlier = [draft.view(), latest]
  invited = earlier[0].identities()
  var ties = ties_of_passed_requests(kept, earlier[0], latest)
  tie_the_departed(edit ties, draft.trail, draft.base.layout)
  tie_to_owners(edit ties, draft)
  tie_joins(edit ties, draft.trail)

  // Giving up one change can break a rule that another relied on, so it may take several rounds.
  var work = 0
  while work < max_work {
    invariant every change in kept {
      draft.changes.has(change)
        and (to_give_up.has(change.slot())
          or latest.entry(change.slot()) == draft.base.layout.entry(change.slot()))
    }

    invariant every change in draft.changes {
      kept.has(change) or dropped.has(change) or latest.entry(change.slot()) == change
    }

    invariant keeps_ties(kept, unsettled, ties)

    add_tied(edit to_give_up, ties)
    spec before = kept
    dropped.append(give_up(edit kept, to_give_up))
    proof ties_go_together(before, kept, unsettled, to_give_up, ties)
    merged = latest.changed_by(kept)
    work += kept.size
      + merged.tables.size
      + merged.seats.size
      + merged.wishes.size
      + merged.groups.size
      + merged.reservations.size
      + work_to_compare_guests(merged)
    faults = twins.excuse(plan.faults_of(merged), merged, earlier)
    if not faults.is_empty() {
      to_give_up = culprits.of_faults(faults, merged, latest)
      continue
    }

    work += work_to_compare_guests(merged) + work_to_compare_guests(latest)
    to_give_up = culprits.of_lost_guests(merged, latest, invited)
    if to_give_up.is_empty() { return Rebased { layout: merged, kept, dropped } }
  }

  none
}

// A key can be ten times as long as its name, since some characters stand for whole words.
fn work_to_compare_guests(layout: Layout) -> Int {
  var work = 0
  for _, household in layout.households {
    work += household.guests.sum(guest => 1 + guest.key.size / key_bytes_per_entry)
  }

  work
}

// Removes the changes to these slots, and returns them.
fn give_up(edit changes: List<Change>, slots: Set<Slot>) -> List<Change> {
  claim every change in changes { (old changes).has(change) and not slots.has(change.slot()) }
  claim every change in old changes {
    if slots.has(change.slot()) { result.has(change) } else { changes.has(change) }
  }

  dropped = changes.filter(change => slots.has(change.slot()))
  changes.retain(change => not slots.has(change.slot()))
  dropped
}

// For each slot, the others that have to be given up with it.
type Ties = Map<Slot, List<Slot>>

spec fn is_tied(ties: Ties, slot: Slot, other: Slot) -> Bool {
  ties.get(slot) is some(tied) and tied.has(other)
}

spec fn are_tied(ties: Ties, one: Slot, other: Slot) -> Bool {
  is_tied(ties, one, other) and is_tied(ties, other, one)
}

// No change is kept once one that it has to go with is given up.
spec fn keeps_ties(kept: [Change], all: [Change], ties: Ties) -> Bool {
  every one in kept {
    every other in all {
      if is_tied(ties, other.slot(), one.slot()) { kept.has(other) }
    }
  }
}

proof fn ties_go_together(
  before: [Change],
  after: [Change],
  all: [Change],
  gone: Set<Slot>,
  ties: Ties,
) {
  require keeps_ties(before, all, ties)
  require every slot in gone {
    every other: Slot {
      if is_tied(ties, slot, other) { gone.has(other) }
    }
  }

  require every change in after { before.has(change) and not gone.has(change.slot()) }
  require every change in before { gone.has(change.slot()) or after.has(change) }
  claim keeps_ties(after, all, ties)
}

// Whether `piece` is a household that a JOIN took into `home`, or a request that it passed to
// `home`.
spec fn links(trail: Trail, piece: Slot, home: Slot) -> Bool {
  home is :household(heir) and match piece {
    :household(id) => trail.fates.get(id) == :joined(heir)
    :wish(pair) => trail.passed.has(Passed { pair, heir })
    else => false
  }
}

// A request may have gone to another household along with its guests, by hand or in a JOIN that an
// earlier release saved with no trail. To give up just the new request would lose one that's
// committed, and to keep just that would leave one that nobody made.
fn ties_of_passed_requests(changes: [Change], view: Layout, latest: Layout) -> Ties {
  heirs = heirs_of(changes, latest)
  var ties = Map<Slot, List<Slot>>()
  for pair, wish in latest.wishes {
    (first, second) = (heirs.get(pair.first), heirs.get(pair.second))
    if first is none and second is none { continue }
    passed = Pair.of(first else pair.first, second else pair.second) else continue
    if view.wishes.get(passed) != wish { continue }

    tie(edit ties, :wish(passed), :wish(pair))
    if first is not none { tie(edit ties, :wish(passed), :household(pair.first)) }
    if second is not none { tie(edit ties, :wish(passed), :household(pair.second)) }
  }

  ties
}

// A JOIN is one change, with the requests that it passed on, whatever its guests are called by now.
fn tie_joins(edit ties: Ties, trail: Trail) {
  claim every piece: Slot {
    every home: Slot {
      if links(trail, piece, home) { are_tied(ties, piece, home) }
    }
  }

  for id, fate in trail.fates {
    invariant every done, earlier in trail.fates {
      if not _rest.has(done) and earlier is :joined(heir) {
        are_tied(ties, :household(done), :household(heir))
      }
    }

    if fate is :joined(into) { tie(edit ties, :household(id), :household(into)) }
  }

  for passed in trail.passed {
    invariant every id, fate in trail.fates {
      if fate is :joined(heir) { are_tied(ties, :household(id), :household(heir)) }
    }

    invariant every done in trail.passed {
      _rest.has(done) or are_tied(ties, :wish(done.pair), :household(done.heir))
    }

    tie(edit ties, :wish(passed.pair), :household(passed.heir))
  }
}

// A household's old seat, group and requests can't come back unless it does, since its id may be a
// stranger's by now.
fn tie_the_departed(edit ties: Ties, trail: Trail, base: Layout) {
  for id, _ in trail.fates {
    if base.seats.has(id) { tie(edit ties, :seat(id), :household(id)) }
    if base.groups.has(id) { tie(edit ties, :group(id), :household(id)) }
  }

  for pair, _ in base.wishes {
    for id in [pair.first, pair.second] {
      if trail.fates.has(id) { tie(edit ties, :wish(pair), :household(id)) }
    }
  }
}

// With adding, dropping or replacing a household go the changes to its seat, its requests and its
// group. Otherwise a household that's brought back would have lost them, and one whose id was taken
// would pass its own to a stranger. A table and its reservation go together in the same way.
fn tie_to_owners(edit ties: Ties, draft: Draft) {
  owners = slots_of(draft.changes.filter(change => adds_or_drops(change, draft)))
  for change in draft.changes {
    for owner in change.slot().owners() {
      if owners.has(owner) { ties.get_or_insert(owner, []).push(change.slot()) }
    }
  }
}

fn adds_or_drops(change: Change, draft: Draft) -> Bool {
  base = draft.base.layout
  match change {
    :household(id, household) =>
      household is none or not base.households.has(id) or draft.trail.fates.has(id)
    :table(id, table) => table is none or not base.tables.has(id)
    :seat(_, _) | :wish(_, _) | :group(_, _) | :reserve(_, _) => false
  }
}

fn tie(edit ties: Ties, one: Slot, other: Slot) {
  claim are_tied(ties, one, other)
  claim every a: Slot {
    every b: Slot {
      if is_tied(old ties, a, b) { is_tied(ties, a, b) }
    }
  }

  ties.get_or_insert(one, []).push(other)
  ties.get_or_insert(other, []).push(one)
}

fn add_tied(edit slots: Set<Slot>, ties: Ties) {
  claim every slot in old slots { slots.has(slot) }
  claim every slot in slots {
    every other: Slot {
      if is_tied(ties, slot, other) { slots.has(other) }
    }
  }

  var unvisited = slots.keys()
  while unvisited.pop() is some(slot) {
    invariant every done in slots {
      unvisited.has(done) or every other: Slot {
        if is_tied(ties, done, other) { slots.has(other) }
      }
    }

    tied = ties.get(slot) else continue
    for at, other in tied {
      invariant every done in slots {
        done == slot or unvisited.has(done) or every next: Slot {
          if is_tied(ties, done, next) { slots.has(next) }
        }
      }

      invariant every done in tied[..at] { slots.has(done) }

      if slots.add(other) { unvisited.push(other) }
    }
  }
}

// For each household that these changes leave with none of its guests, the one that they went to.
fn heirs_of(changes: [Change], latest: Layout) -> Map<Id, Id> {
  var homes = Map<Text, Id>(), heirs = Map<Id, Id>()
  for change in changes {
    :household(id, some(household)) = change else continue
    for guest in household.guests { homes[guest.identity()] = id }
  }

  for change in changes {
    :household(id, _) = change else continue
    before = latest.households.get(id) else continue
    ids = before.guests.filter_map(guest => homes.get(guest.identity()))
    if not ids.has(id) and ids.first() is some(heir) { heirs[id] = heir }
  }

  heirs
}
