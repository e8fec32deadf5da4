// Changes say what's in each slot, but not who became whom: a JOIN looks just like a SET and a
// DROP, and a DROP and an ADD look like a SET. So a draft keeps a trail of that, and so do the
// commits that follow each draft's base.
import ./layout { Change, Household, Layout, Pair }
import ./names { Id }
import ./protocol { Edit }

// What became of a household. `into` is where its guests are now, after any later JOINs.
pub type Fate = dropped | joined(into: Id)

// A request that a JOIN passed to `heir`, which is one of the pair. They may have had it already.
pub data Passed { pair: Pair, heir: Id }

// A trail begins at a committed plan, its base, and has fates only for that plan's households.
pub data Trail { fates: Map<Id, Fate> = Map(), passed: Set<Passed> = Set() }

pub fn Trail.is_empty(self) -> Bool { self == Trail {} }

// Returns a draft's trail once this edit is made, or none if that adds nothing to it. A draft's
// changes show a DROP until the id is used again.
pub fn Trail.after(self, request: Edit, base: Layout, view: Layout) -> Trail? {
  match request {
    :add_household(id, typed) => @after_add(id, typed.household, try base.households.get(id))
    :join(id, other) => @after_join(id, other, base, view)
    else => none
  }
}

// A household that's added back just as the base has it is the same one.
fn Trail.after_add(self, id: Id, added: Household, before: Household) -> Trail {
  var trail = copy self
  if added == before {
    trail.fates.swap_remove(id)
  } else if not trail.fates.has(id) {
    trail.fates[id] = :dropped
  }

  trail
}

fn Trail.after_join(self, id: Id, other: Id, base: Layout, view: Layout) -> Trail {
  var trail = @followed_by(Trail { fates: Map.of_pairs([(copy other, Fate.joined(id))]) }, base)
  newcomers = view.wishes.keys()
    .filter(pair => pair.partner_of(other) is not none)
    .map(pair => Passed { pair, heir: other })
  trail.passed = Set.of((@passed.keys() + newcomers).filter_map(one => one.after_join(id, other)))
  trail
}

// Returns none if the request was between the two.
fn Passed.after_join(self, id: Id, other: Id) -> Passed? {
  third = @pair.partner_of(other) else return self
  Passed { pair: try Pair.of(id, third), heir: if @heir == other { id } else { @heir } }
}

// `next` begins where this one ends.
pub fn Trail.followed_by(self, next: Trail, base: Layout) -> Trail {
  var trail = copy self
  for _, edit fate in trail.fates {
    if fate is :joined(into) and next.fates.get(into) is some(later) { fate = later }
  }

  // What's added under a dropped id may be the same people, so a JOIN of it counts as theirs.
  for id, fate in next.fates {
    if base.households.has(id) and trail.fates.get(id) is not some(:joined(_)) {
      trail.fates[id] = fate
    }
  }

  trail.passed.add_all(next.passed.filter(passed => base.wishes.has(passed.pair)))
  trail
}

// What's left of a draft's trail when a rebase keeps just these changes.
pub fn Trail.limited_to(self, kept: [Change]) -> Trail {
  slots = Set.of(kept.map(change => change.slot()))
  var trail = copy self
  trail.fates.retain((id, _) => slots.has(:household(id)))
  trail.passed.retain(passed => slots.has(:household(passed.heir)) or slots.has(:wish(passed.pair)))
  trail
}

// What a draft's commit adds to the trails of older plans. These are the changes that are new.
pub fn Trail.committed_with(self, changes: [Change]) -> Trail {
  var trail = Trail { ..@limited_to(changes), passed: @passed }
  for change in changes {
    if change is :household(id, none) and not trail.fates.has(id) { trail.fates[id] = :dropped }
  }

  trail
}
