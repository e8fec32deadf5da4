// Moves a draft onto the latest plan. Where they conflict, what's committed wins, and the draft's
// owner is told which changes were given up.
//
// It works in rounds. Each gives up some changes, with those that are tied to them, and checks what
// the rest would make of the plan. culprits.stet then chooses what the next round gives up.
import ./culprits
import ./layout { Change, Layout, Slot, slots_of }
import ./merge { Draft }
import ./plan
import ./tie_rules { is_part_of_join }
import ./ties { ties_go_together }
import ./twins

pub data Rebased { layout: Layout, kept: List<Change>, dropped: List<Change> }

// Each round checks the whole plan while other writers wait, so the work has a limit. It's counted
// in entries checked, and comes to a few seconds.
const usual_max_work = 15_000_000
const key_bytes_per_entry = 24  // Comparing this much of a name takes as long as checking an entry.

// Returns none if the conflicts run too deep to undo in that time.
pub fn rebase(draft: Draft, latest: Layout, max_work: Int = usual_max_work) -> Rebased? {
  claim if result is some(rebased) {
    layout.holds_changes(rebased.layout, latest, rebased.kept)
      and plan.is_well_seated(rebased.layout)
      and twins.has_no_new_twins(rebased.layout, [draft.view(), latest])
  }

  // What's kept is the member's own work, and overwrites nothing that was committed meanwhile.
  claim if result is some(rebased) {
    every change in rebased.kept {
      draft.changes.has(change)
        and latest.entry(change.slot()) == draft.base.layout.entry(change.slot())
    }
  }

  // A guest who is in both the draft and the latest plan is still listed, in whatever household.
  claim if result is some(rebased) {
    every _, household in latest.households {
      every guest in household.guests {
        if draft.view().lists_guest(guest.identity()) {
          rebased.layout.lists_guest(guest.identity())
        }
      }
    }
  }

  // No change is lost without its owner being told.
  claim if result is some(rebased) {
    every change in draft.changes {
      rebased.kept.has(change)
        or rebased.dropped.has(change)
        or latest.entry(change.slot()) == change
    }
  }

  // If one part of a JOIN is kept, so is each other part, unless that's committed.
  claim if result is some(rebased) {
    every one in rebased.kept {
      every other in draft.changes {
        if is_part_of_join(draft.trail, one.slot(), other.slot())
            or is_part_of_join(draft.trail, other.slot(), one.slot()) {
          rebased.kept.has(other) or latest.entry(other.slot()) == other
        }
      }
    }
  }

  // A clash is reported even where the latest plan has the same change, or the draft has none.
  var to_give_up = draft.clashes_with(latest)
  var dropped =
    to_give_up.difference(slots_of(draft.changes)).map(slot => draft.base.layout.entry(slot))
  var kept = draft.changes.filter(change => {
    change != latest.entry(change.slot()) or to_give_up.has(change.slot())
  })

  spec unsettled = kept

  view = draft.view()
  invited = view.identities()
  ties = tie_rules.ties_in(draft, view, kept, latest)

  // Twins that either side already has are no conflict, and giving one up would lose a guest.
  earlier = [view, latest]

  // Giving up one change can break a rule that another relied on, so it may take several rounds.
  var work = 0
  while work < max_work {
    invariant every change in kept {
      draft.changes.has(change)
        and (to_give_up.has(change.slot())
          or latest.entry(change.slot()) == draft.base.layout.entry(change.slot()))
    }

    invariant every change in draft.changes {
      kept.has(change) or dropped.has(change) or latest.entry(change.slot()) == change
    }

    invariant ties.hold_in(kept, unsettled)

    ties.add_followers(edit to_give_up)
    spec before = kept
    dropped.append(give_up(edit kept, to_give_up))
    proof ties_go_together(before, kept, unsettled, to_give_up, ties)
    merged = latest.changed_by(kept)
    work += kept.size
      + merged.tables.size
      + merged.seats.size
      + merged.wishes.size
      + merged.groups.size
      + merged.reservations.size
      + work_to_compare_guests(merged)
    faults = twins.excuse(plan.faults_of(merged), merged, earlier)
    if not faults.is_empty() {
      to_give_up = culprits.of_faults(faults, merged, latest)
      continue
    }

    work += work_to_compare_guests(merged) + work_to_compare_guests(latest)
    to_give_up = culprits.of_lost_guests(merged, latest, invited)
    if to_give_up.is_empty() { return Rebased { layout: merged, kept, dropped } }
  }

  none
}

// A key can be ten times as long as its name, since some characters stand for whole words.
fn work_to_compare_guests(layout: Layout) -> Int {
  var work = 0
  for _, household in layout.households {
    work += household.guests.sum(guest => 1 + guest.key.size / key_bytes_per_entry)
  }

  work
}

// Removes the changes to these slots, and returns them.
fn give_up(edit changes: List<Change>, slots: Set<Slot>) -> List<Change> {
  claim every change in changes { (old changes).has(change) and not slots.has(change.slot()) }
  claim every change in old changes {
    if slots.has(change.slot()) { result.has(change) } else { changes.has(change) }
  }

  dropped = changes.filter(change => slots.has(change.slot()))
  changes.retain(change => not slots.has(change.slot()))
  dropped
}
