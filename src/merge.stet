// Combines a member's draft with whatever others have committed since it began.
import ./crossings { Branch }
import ./layout { Change, Layout, Slot }
import ./plan { Fault, Plan }
import ./trail { Trail }
import ./twins

// A draft has at most one change for each slot.
pub data Draft {
  base: Frozen<Plan>,
  changes: List<Change>,
  trail: Frozen<Trail> = Frozen.of(Trail {}),
  others_trail: Frozen<Trail> = Frozen.of(Trail {}),  // From the base to the latest plan.
}

// What the draft's owner sees.
pub fn Draft.view(self) -> Layout { @base.layout.changed_by(@changes) }

pub type Conflict =
  // Someone else changed this too, and to something else, or dropped its twin. Or it's a crossing.
  | clash(Slot)
  | fault(Fault)  // Each side's changes keep this rule, but together they don't.

pub data Conflicts { list: List<Conflict> }

pub fn Draft.merge_into(self, latest: Layout) -> Plan fails Conflicts {
  // The result has the whole draft, and is otherwise the latest plan.
  claim if succeeds { layout.holds_changes(result.layout, latest, @changes) }

  // It keeps every rule, even if the plans that it came from have twins.
  claim if succeeds { plan.is_sound(result.layout) }

  // What someone else has committed is never overwritten.
  claim if succeeds {
    every slot: Slot {
      if latest.entry(slot) != @base.layout.entry(slot) {
        result.layout.entry(slot) == latest.entry(slot)
      }
    }
  }

  // A draft is refused only if it clashes, or the result would break a rule.
  claim succeeds
    == (@changes.all(
      change => latest.entry(change.slot()) == @base.layout.entry(change.slot())
        or latest.entry(change.slot()) == change
    )
      and @disputes_with(latest).is_empty()
      and @crossings_with(latest).is_empty()
      and plan.is_sound(latest.changed_by(@changes)))

  clashes = @clashes_with(latest)
  if not clashes.is_empty() { fail conflicts_in(clashes) }

  merged = Plan.of(latest.changed_by(@changes)) catch e {
    fail Conflicts { list: e.faults.map(fault => Conflict.fault(fault)) }
  }

  // These come last, since a broken rule tells the member more.
  crossed = @crossings_with(latest)
  if not crossed.is_empty() { fail conflicts_in(crossed.keys()) }
  merged
}

fn conflicts_in(clashes: [Slot]) -> Conflicts {
  Conflicts { list: clashes.map(slot => Conflict.clash(slot)) }
}

pub fn Draft.crossings_with(self, latest: Layout) -> Set<Slot> {
  if @trail.is_empty() and @others_trail.is_empty() { return Set() }
  view = @view()
  crossings.crossings(
    Branch { base: @base.layout, layout: view, trail: @trail },
    Branch { base: @base.layout, layout: latest, trail: @others_trail },
  )
}

pub fn Draft.clashes_with(self, latest: Layout) -> List<Slot> {
  claim every change in @changes {
    result.has(change.slot())
      or latest.entry(change.slot()) == @base.layout.entry(change.slot())
      or latest.entry(change.slot()) == change
  }

  var slots = List<Slot>()
  for change in @changes {
    slot = change.slot()
    theirs = latest.entry(slot)
    if theirs != @base.layout.entry(slot) and theirs != change { slots.push(slot) }
  }

  for slot in @disputes_with(latest) { slots.push_unique(slot) }

  slots
}

fn Draft.disputes_with(self, latest: Layout) -> List<Slot> {
  claim @base.has_twins or result.is_empty()

  if not @base.has_twins { return [] }
  twins.disputed(@base.layout, @view(), latest).map(id => Slot.household(id))
}
