// Combines a member's draft with whatever others have committed since it began.
import ./history { History }
import ./layout { Change, Layout, Slot }
import ./plan { Fault, Plan }
import ./trail { Trail }
import ./twins
import ./who_is_who { Branch }

// A draft has at most one change for each slot.
pub data Draft {
  base: Frozen<Plan>,
  changes: List<Change>,
  trail: Frozen<Trail> = Frozen.of(Trail {}),
  history: Frozen<History> = Frozen.of(History()),  // From the base to the latest plan.
}

// What the draft's owner sees.
pub fn Draft.view(self) -> Layout { @base.layout.changed_by(@changes) }

pub type Conflict =
  | clash(Slot)   // The draft has to give way here, for one of the causes below.
  | fault(Fault)  // Each side's changes keep this rule, but together they don't.

pub data Conflicts { list: List<Conflict> }

// All that a draft can clash over with the commits since its base.
type Cause =
  | same_slot   // Both changed one slot, to different things.
  | twins       // Each dropped a different spelling of one guest.
  | who_is_who  // They disagree over a JOIN, or an id that was used again.

// A refusal lists the conflicts of the first step that has any:
// 1. Clashes over one slot, and then those over twins.
// 2. Broken rules.
// 3. Clashes over who is who. These come last, since a broken rule tells the member more.
pub fn Draft.merge_into(self, latest: Layout) -> Plan fails Conflicts {
  // The result has the whole draft, and is otherwise the latest plan.
  claim if succeeds { layout.holds_changes(result.layout, latest, @changes) }

  // It keeps every rule, even if the plans that it came from have twins.
  claim if succeeds { plan.is_sound(result.layout) }

  // What someone else has committed is never overwritten.
  claim if succeeds {
    every slot: Slot {
      if latest.entry(slot) != @base.layout.entry(slot) {
        result.layout.entry(slot) == latest.entry(slot)
      }
    }
  }

  // A draft is refused only if it clashes, or the result would break a rule.
  claim succeeds
    == (@changes.all(change => @overwrites_nothing(change, latest))
      and @twin_clashes(latest).is_empty()
      and @who_is_who_clashes(latest).is_empty()
      and plan.is_sound(latest.changed_by(@changes)))

  // The steps leave out no cause.
  claim if succeeds { @clashes_with(latest).is_empty() }

  refuse_any(@clashes_over([:same_slot, :twins], latest))
  merged = Plan.of(latest.changed_by(@changes)) catch e {
    fail Conflicts { list: e.faults.map(fault => Conflict.fault(fault)) }
  }

  refuse_any(@clashes_over([:who_is_who], latest))
  merged
}

// Nobody has changed this slot since the draft's base, unless they made the same change.
pub spec fn Draft.overwrites_nothing(self, change: Change, latest: Layout) -> Bool {
  latest.entry(change.slot()) == @base.layout.entry(change.slot())
    or latest.entry(change.slot()) == change
}

fn refuse_any(clashes: Set<Slot>) {
  if not clashes.is_empty() {
    fail Conflicts { list: clashes.map(slot => Conflict.clash(slot)) }
  }
}

// Returns every slot where the draft has to give way, whatever the cause.
pub fn Draft.clashes_with(self, latest: Layout) -> Set<Slot> {
  claim every change in @changes {
    result.has(change.slot()) or @overwrites_nothing(change, latest)
  }

  @clashes_over(Cause.all, latest)
}

fn Draft.clashes_over(self, causes: [Cause], latest: Layout) -> Set<Slot> {
  claim result.is_empty() == every cause in causes { @clashes_of(cause, latest).is_empty() }
  claim every cause in causes {
    every slot in @clashes_of(cause, latest) { result.has(slot) }
  }

  var slots = Set<Slot>()
  for cause in causes {
    clashes = @clashes_of(cause, latest)
    slots.extend(clashes)
    prove clashes.is_empty() or slots.has(clashes[0])
  }

  slots
}

fn Draft.clashes_of(self, cause: Cause, latest: Layout) -> List<Slot> {
  match cause {
    :same_slot => @same_slot_clashes(latest)
    :twins => @twin_clashes(latest)
    :who_is_who => @who_is_who_clashes(latest)
  }
}

fn Draft.same_slot_clashes(self, latest: Layout) -> List<Slot> {
  claim result.is_empty() == @changes.all(change => @overwrites_nothing(change, latest))
  claim every change in @changes {
    result.has(change.slot()) or @overwrites_nothing(change, latest)
  }

  var slots = List<Slot>()
  for change in @changes {
    slot = change.slot()
    theirs = latest.entry(slot)
    if theirs != @base.layout.entry(slot) and theirs != change { slots.push(slot) }
  }

  slots
}

fn Draft.twin_clashes(self, latest: Layout) -> List<Slot> {
  claim @base.has_twins or result.is_empty()

  if not @base.has_twins { return [] }
  twins.clashes(@base.layout, @view(), latest).map(id => Slot.household(id))
}

fn Draft.who_is_who_clashes(self, latest: Layout) -> List<Slot> {
  if @trail.is_empty() and @history.is_empty() { return [] }
  (view, mine) = (@view(), History.of_draft(@trail))
  who_is_who.clashes(
    Branch { base: @base.layout, layout: view, history: mine },
    Branch { base: @base.layout, layout: latest, history: @history },
  )
}
