// Finds where a draft and the commits since its base disagree about who is who. Comparing them slot
// by slot doesn't show that.
import ./history { Departure, History }
import ./layout { Layout, Pair, Slot, Wish }
import ./names { Id }

// One side of a merge: what the base has become, and how.
pub data Branch { base: read Layout, layout: read Layout, history: read History }

// Returns none if the base's household still has its id, or the base had none by that id.
fn Branch.departure(self, id: Id) -> Departure? {
  before = try @base.households.get(id)
  now = @layout.households.get(id) else return (@history.departures.get(id) else :dropped)
  departure = try @history.departures.get(id)
  if now == before { none } else { departure }
}

// The base's households whose ids now belong to others.
fn Branch.replaced(self) -> Set<Slot> {
  ids = @history.departures.keys()
    .filter(id => @layout.households.has(id) and @departure(id) is not none)
  Set.of(ids.map(id => Slot.household(id)))
}

// Returns the household where the guests of one of the base's are now.
fn Branch.heir_of(self, id: Id) -> Id? {
  match @departure(id) {
    none => id
    some(:joined(into)) if @layout.households.has(into) => into
    some(_) => none
  }
}

// Returns the pair that one of the base's has become, if they're still two households.
fn Branch.heirs_of(self, pair: Pair) -> Pair? {
  Pair.of(try @heir_of(pair.first), try @heir_of(pair.second))
}

// Returns the slots where my changes have to give way. One may be listed more than once.
pub fn clashes(mine: Branch, theirs: Branch) -> List<Slot> {
  joins_of_the_departed(mine, theirs)
    + moves_of_the_joined(mine, theirs)
    + requests_pulled_from_joins(mine, theirs)
    + changes_for_the_replaced(mine, theirs)
}

// I joined a household that they dropped, or joined to a different one.
fn joins_of_the_departed(mine: Branch, theirs: Branch) -> List<Slot> {
  mine.history.departures.keys()
    .filter(id => {
      departure = mine.departure(id)
      departure is some(:joined(_)) and theirs.departure(id) is some(other) and departure != other
    })
    .map(id => Slot.household(id))
}

// I moved a guest by hand whom they moved with a JOIN, and may have renamed since.
fn moves_of_the_joined(mine: Branch, theirs: Branch) -> List<Slot> {
  var joined = Set<Text>(), slots = List<Slot>()
  for id, _ in theirs.history.departures {
    if theirs.departure(id) is some(:joined(_)) {
      joined.extend(theirs.base.households[id].guests.map(guest => guest.identity()))
    }
  }

  for id, household in mine.layout.households {
    is_new =
      mine.base.households.get(id) != household and theirs.layout.households.get(id) != household
    if is_new and household.guests.any(guest => joined.has(guest.identity())) {
      slots.push(:household(id))
    }
  }

  slots
}

// One of us dropped a request that the other's JOIN relies on.
fn requests_pulled_from_joins(mine: Branch, theirs: Branch) -> List<Slot> {
  mine.base.wishes.filter_map((pair, wish) => {
    is_pulled = (mine.relies_on(pair, wish) and theirs.has_withdrawn(pair, wish))
      or (theirs.relies_on(pair, wish) and mine.has_withdrawn(pair, wish))
    if is_pulled { Slot.wish(pair) } else { none }
  })
}

// A JOIN no longer relies on a request once its own side has dropped that too.
fn Branch.relies_on(self, pair: Pair, wish: Wish) -> Bool {
  @history.relied_on.has(pair)
    and @heirs_of(pair) is some(heirs)
    and @layout.wishes.get(heirs) == wish
}

// A request that went with a dropped household has nobody left to protect, so it doesn't count.
fn Branch.has_withdrawn(self, pair: Pair, wish: Wish) -> Bool {
  @heirs_of(pair) is some(heirs) and @layout.wishes.get(heirs) != wish
}

// One of us gave an id to a new household, and the other changed something of the old one's.
fn changes_for_the_replaced(mine: Branch, theirs: Branch) -> List<Slot> {
  (by_me, by_them) = (mine.replaced(), theirs.replaced())
  var slots = List<Slot>()
  if by_me.is_empty() and by_them.is_empty() { return slots }

  for slot in Set.of(household_slots(mine.layout) + household_slots(theirs.layout)) {
    (was, my, their) = (mine.base.entry(slot), mine.layout.entry(slot), theirs.layout.entry(slot))
    for owner in [slot] + slot.owners() {
      match (by_me.has(owner), by_them.has(owner)) {
        (true, false) if their != was => slots.push(owner)
        (false, true) if my != was => slots.push(slot)
        // We may have added the same household, but what the old one had isn't its own.
        (true, true) if my != their and not was.is_removal() => slots.push(owner)
        else => {}
      }
    }
  }

  slots
}

// A slot that's empty on both sides is left out, since nothing in it can go to the wrong household.
fn household_slots(layout: Layout) -> List<Slot> {
  layout.households.map((id, _) => Slot.household(id)) + layout.slots_owned_by_households()
}
