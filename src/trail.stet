// Changes say what's in each slot, but not who became whom: a JOIN looks just like a SET and a
// DROP, and a DROP and an ADD look like a SET. So a draft keeps a trail of that, and so do the
// commits that follow each draft's base.
import ./layout { Change, Household, Layout, Pair, slots_of }
import ./names { Id }
import ./protocol { Edit }

// What became of a household. `into` is where its guests are now, after any later JOINs.
pub type Fate = dropped | joined(into: Id)

// A request that a JOIN passed to `heir`, which is one of the pair. They may have had it already.
pub data Passed { pair: Pair, heir: Id }

// A trail begins at a committed plan, its base, and has fates only for that plan's households.
pub data Trail {
  fates: Map<Id, Fate> = Map(),
  passed: Set<Passed> = Set(),   // These are given up with their JOINs.
  relied_on: Set<Pair> = Set(),  // To drop one of these would take a request from newcomers.
}

pub fn Trail.is_empty(self) -> Bool { self == Trail {} }

// Returns a draft's trail once this edit is made, or none if that adds nothing to it. A draft's
// changes show a DROP until the id is used again.
pub fn Trail.after(self, request: Edit, base: Layout, view: Layout) -> Trail? {
  match request {
    :add_household(id, typed) => @after_add(id, typed.household, try base.households.get(id))
    :join(id, other) => @after_join(id, other, base, view)
    else => none
  }
}

// A household that's added back just as the base has it is the same one.
fn Trail.after_add(self, id: Id, added: Household, before: Household) -> Trail {
  var trail = copy self
  if added == before {
    trail.fates.swap_remove(id)
  } else if not trail.fates.has(id) {
    trail.fates[id] = :dropped
  }

  trail
}

fn Trail.after_join(self, id: Id, other: Id, base: Layout, view: Layout) -> Trail {
  var join = Trail {}
  join.fates[other] = :joined(id)
  join.passed = Set.of(@passed.filter_map(passed => passed.after_join(id, other)))
  for pair, _ in view.wishes {
    joined = Pair.of(id, pair.partner_of(other) else continue) else continue
    join.passed.add(Passed { pair: joined, heir: id })
    join.relied_on.add(joined)

    // If the first household has the same request, the newcomers no longer need their own.
    if not view.wishes.has(joined) { join.relied_on.add(pair) }
  }

  Trail { ..@followed_by(join, base), passed: join.passed }
}

// Returns none if the request was between the two.
fn Passed.after_join(self, id: Id, other: Id) -> Passed? {
  third = @pair.partner_of(other) else return self
  Passed { pair: try Pair.of(id, third), heir: if @heir == other { id } else { @heir } }
}

// `next` begins where this one ends.
pub fn Trail.followed_by(self, next: Trail, base: Layout) -> Trail {
  var trail = copy self
  for _, edit fate in trail.fates {
    if fate is :joined(into) and next.fates.get(into) is some(later) { fate = later }
  }

  // What's added under a dropped id may be the same people, so a JOIN of it counts as theirs.
  for id, fate in next.fates {
    if base.households.has(id) and trail.fates.get(id) is not some(:joined(_)) {
      trail.fates[id] = fate
    }
  }

  trail.relied_on.add_all(next.relied_on.filter(pair => base.wishes.has(pair)))
  trail
}

// What's left of a draft's trail when a rebase keeps just these changes.
pub fn Trail.limited_to(self, kept: [Change]) -> Trail {
  slots = slots_of(kept)
  var trail = copy self
  trail.fates.retain((id, _) => slots.has(:household(id)))
  trail.passed.retain(passed => slots.has(:household(passed.heir)) or slots.has(:wish(passed.pair)))
  trail.relied_on.retain(pair => slots.has(:wish(pair)))

  // The new base may have requests that the old one didn't.
  trail.relied_on.extend(trail.passed.map(passed => copy passed.pair))
  trail
}

// What a draft's commit adds to the trails of older plans. These are the changes that are new.
pub fn Trail.committed_with(self, changes: [Change]) -> Trail {
  var trail = Trail { fates: @limited_to(changes).fates, relied_on: @relied_on }
  trail.relied_on.extend(@passed.map(passed => copy passed.pair))
  for change in changes {
    if change is :household(id, none) and not trail.fates.has(id) { trail.fates[id] = :dropped }
  }

  trail
}
