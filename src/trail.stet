// Changes say what's in each slot, but not who became whom: a JOIN looks just like a SET and a
// DROP, and a DROP and an ADD look like a SET. So a draft keeps a trail of its JOINs, and of the
// ids that it has used again. Once it's committed, history.stet keeps what other drafts need.
import server/store
import ./layout { Change, Household, Layout, Pair, slots_of }
import ./names { Id }
import ./protocol { Edit }

// What became of one of the base's households. A plain DROP has no fate, since the changes show it.
pub type Fate =
  | replaced          // It was dropped, and its id was used again.
  | joined(into: Id)  // `into` is where its guests are now, after any later JOINs.

pub Fate is store.Row { replaced as "dropped" }

// A request that a JOIN passed to `heir`, which is one of the pair. They may have had it already.
pub data Passed { pair: Pair, heir: Id }

pub data Trail {
  fates: Map<Id, Fate> = Map(),
  passed: Set<Passed> = Set(),   // These are given up with their JOINs.
  relied_on: Set<Pair> = Set(),  // To drop one of these would take a request from newcomers.
}

pub fn Trail.is_empty(self) -> Bool { self == Trail {} }

// Returns the trail once this edit is made to `view`, or none if that adds nothing to it.
pub fn Trail.after(self, request: Edit, base: Layout, view: Layout) -> Trail? {
  match request {
    :add_household(id, typed) => @after_add(id, typed.household, try base.households.get(id))
    :join(id, other) => @after_join(id, other, base, view)
    else => none
  }
}

// A household that's added back just as the base has it is the same one.
fn Trail.after_add(self, id: Id, added: Household, before: Household) -> Trail {
  var trail = copy self
  if added == before {
    trail.fates.swap_remove(id)
  } else if not trail.fates.has(id) {
    trail.fates[id] = :replaced
  }

  trail
}

fn Trail.after_join(self, id: Id, other: Id, base: Layout, view: Layout) -> Trail {
  var fates = copy @fates
  for _, edit fate in fates {
    if fate is :joined(into) and into == other { fate = :joined(id) }
  }

  // What replaced a household may be the same people, so a JOIN of it counts as theirs.
  if base.households.has(other) and fates.get(other) is not some(:joined(_)) {
    fates[other] = :joined(id)
  }

  var passed = Set.of(@passed.filter_map(earlier => earlier.after_join(id, other)))
  var relied_on = copy @relied_on
  for pair, _ in view.wishes {
    joined = Pair.of(id, pair.partner_of(other) else continue) else continue
    passed.add(Passed { pair: joined, heir: id })
    if base.wishes.has(joined) { relied_on.add(joined) }

    // If the first household has the same request, the newcomers no longer need their own.
    if base.wishes.has(pair) and not view.wishes.has(joined) { relied_on.add(pair) }
  }

  Trail { fates, passed, relied_on }
}

// Returns none if the request was between the two.
fn Passed.after_join(self, id: Id, other: Id) -> Passed? {
  third = @pair.partner_of(other) else return self
  Passed { pair: try Pair.of(id, third), heir: if @heir == other { id } else { @heir } }
}

// What's left of the trail when a rebase keeps just these changes.
pub fn Trail.after_rebase(self, kept: [Change]) -> Trail {
  slots = slots_of(kept)
  var trail = copy self
  trail.fates.retain((id, _) => slots.has(:household(id)))
  trail.passed.retain(passed => slots.has(:household(passed.heir)) or slots.has(:wish(passed.pair)))
  trail.relied_on.retain(pair => slots.has(:wish(pair)))
  trail.relied_on.extend(trail.passed_pairs())
  trail
}

// A JOIN relies on these too in any other plan that has them, though the draft's base may not.
pub fn Trail.passed_pairs(self) -> List<Pair> { @passed.map(passed => copy passed.pair) }
