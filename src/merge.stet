// Combines a member's draft with whatever others have committed since it began.
import ./layout { Change, Layout, Slot }
import ./plan { Fault, Plan }
import ./twins

// A draft has at most one change for each slot.
pub data Draft { base: Frozen<Plan>, changes: List<Change> }

// What the draft's owner sees.
pub fn Draft.view(self) -> Layout { @base.layout.changed_by(@changes) }

pub type Conflict =
  | clash(Slot)   // Someone else changed this too, and to something else, or dropped its twin.
  | fault(Fault)  // Each side's changes keep this rule, but together they don't.

pub data Conflicts { list: List<Conflict> }

pub fn Draft.merge_into(self, latest: Layout) -> Plan fails Conflicts {
  // The result has the whole draft, and is otherwise the latest plan.
  claim if succeeds { layout.holds_changes(result.layout, latest, @changes) }

  // It keeps every rule, even if the plans that it came from have twins.
  claim if succeeds { plan.is_sound(result.layout) }

  // What someone else has committed is never overwritten.
  claim if succeeds {
    every slot: Slot {
      if latest.entry(slot) != @base.layout.entry(slot) {
        result.layout.entry(slot) == latest.entry(slot)
      }
    }
  }

  // A draft is refused only if it clashes, or the result would break a rule.
  claim succeeds
    == (@changes.all(
      change => latest.entry(change.slot()) == @base.layout.entry(change.slot())
        or latest.entry(change.slot()) == change
    )
      and @disputes_with(latest).is_empty()
      and plan.is_sound(latest.changed_by(@changes)))

  clashes = @clashes_with(latest)
  if not clashes.is_empty() {
    fail Conflicts { list: clashes.map(slot => Conflict.clash(slot)) }
  }

  Plan.of(latest.changed_by(@changes)) catch e {
    fail Conflicts { list: e.faults.map(fault => Conflict.fault(fault)) }
  }
}

pub fn Draft.clashes_with(self, latest: Layout) -> List<Slot> {
  claim every change in @changes {
    result.has(change.slot())
      or latest.entry(change.slot()) == @base.layout.entry(change.slot())
      or latest.entry(change.slot()) == change
  }

  var slots = List<Slot>()
  for change in @changes {
    slot = change.slot()
    theirs = latest.entry(slot)
    if theirs != @base.layout.entry(slot) and theirs != change { slots.push(slot) }
  }

  for slot in @disputes_with(latest) { slots.push_unique(slot) }

  slots
}

fn Draft.disputes_with(self, latest: Layout) -> List<Slot> {
  claim @base.has_twins or result.is_empty()

  if not @base.has_twins { return [] }
  twins.disputed(@base.layout, @view(), latest).map(id => Slot.household(id))
}
