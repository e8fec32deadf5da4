// Finds where a draft and the commits since its base disagree about who is who. Comparing them slot
// by slot doesn't show that.
import ./layout { Layout, Slot }
import ./names { Id }
import ./trail { Fate, Trail }

// One side of a merge: what the base has become, and how.
pub data Branch { base: read Layout, layout: read Layout, trail: read Trail }

// Returns none if the base's household still has its id, or the base had none by that id.
fn Branch.fate(self, id: Id) -> Fate? {
  now = @layout.households.get(id)
  if now == try @base.households.get(id) { return none }
  if @trail.fates.get(id) is some(fate) { return fate }
  if now is none { :dropped } else { none }
}

// Returns the slots where my changes have to give way.
pub fn crossings(mine: Branch, theirs: Branch) -> Set<Slot> {
  Set.of(joins_of_the_departed(mine, theirs) + moves_of_the_joined(mine, theirs))
}

// I joined a household that they dropped, or joined to a different one.
fn joins_of_the_departed(mine: Branch, theirs: Branch) -> List<Slot> {
  mine.trail.fates.keys()
    .filter(id => {
      fate = mine.fate(id)
      fate is some(:joined(_)) and theirs.fate(id) is some(other) and fate != other
    })
    .map(id => Slot.household(id))
}

// I moved a guest by hand whom they moved with a JOIN, and may have renamed since.
fn moves_of_the_joined(mine: Branch, theirs: Branch) -> List<Slot> {
  var joined = Set<Text>(), slots = List<Slot>()
  for id, _ in theirs.trail.fates {
    if theirs.fate(id) is some(:joined(_)) {
      joined.extend(theirs.base.households[id].guests.map(guest => guest.identity()))
    }
  }

  for id, household in mine.layout.households {
    is_new =
      mine.base.households.get(id) != household and theirs.layout.households.get(id) != household
    if is_new and household.guests.any(guest => joined.has(guest.identity())) {
      slots.push(:household(id))
    }
  }

  slots
}
