// The seating rules. A Plan is a Layout that keeps them all, and only this module can make one.
import ./layout { Household, Layout }
import ./names { Id }

pub type Plan { pub readonly layout: Layout }
  claim is_sound(@layout)

// One place where a Layout breaks a rule.
pub type Fault = duplicate(first: Id, second: Id, guest: Text)

pub type Faults = List<Fault> where not it.is_empty()

pub data Unsound { faults: Faults }

pub fn Plan.empty() -> Plan { Plan { layout: Layout {} } }

pub fn Plan.of(take layout: Layout) -> Plan fails Unsound {
  claim succeeds == is_sound(old layout)
  claim if succeeds { identical(result.layout, old layout) }

  faults = repeated_guests(layout.households)
  if not faults.is_empty() { fail Unsound { faults } }
  Plan { layout }
}

// A Plan is saved as its Layout, and checked again when it's read.
pub Plan is StandIn {
  fn stand_in(self) -> Layout { @layout }
  fn from_stand_in(take value: Layout) -> Plan? {
    Plan.of(value) catch _ { none }
  }
}

// ## The rules

pub spec fn is_sound(layout: Layout) -> Bool { lists_each_guest_once(layout.households) }

spec fn lists_each_guest_once(households: Map<Id, Household>) -> Bool {
  every id, household in households {
    every other_id, other in households {
      every i in 0..household.guests.size {
        every j in 0..other.guests.size {
          if household.guests[i].key == other.guests[j].key { id == other_id and i == j }
        }
      }
    }
  }
}

// ## Finding where they're broken

fn repeated_guests(households: Map<Id, Household>) -> List<Fault> {
  claim result.is_empty() == lists_each_guest_once(households)

  var faults = List<Fault>(), seen = Map<Str, Listing>()
  for id, household in households {
    invariant every key, listing in seen {
      is_listing(households, listing, key) and not _rest.has(listing.household)
    }

    invariant faults.is_empty() or not lists_each_guest_once(households)
    invariant if faults.is_empty() {
      every other_id, other in households {
        _rest.has(other_id) or has_seen(seen, other_id, other, other.guests.size)
      }
    }

    spec later = _rest
    for position, guest in household.guests {
      invariant every key, listing in seen {
        is_listing(households, listing, key)
          and if listing.household == id {
            listing.position < position
          } else {
            not later.has(listing.household)
          }
      }

      invariant faults.is_empty() or not lists_each_guest_once(households)
      invariant if faults.is_empty() {
        every other_id, other in households {
          other_id == id
            or later.has(other_id)
            or has_seen(seen, other_id, other, other.guests.size)
        }
      }

      invariant if faults.is_empty() { has_seen(seen, id, household, position) }

      if seen.get(guest.key) is some(first) {
        faults.push(:duplicate(first.household, id, guest.name))
      } else {
        seen[guest.key] = Listing { household: id, position }
      }
    }
  }

  faults
}

// Where a guest is listed.
data Listing { household: read Id, position: Int }

spec fn is_listing(households: Map<Id, Household>, listing: Listing, key: Str) -> Bool {
  households.get(listing.household) is some(household)
    and 0 <= listing.position < household.guests.size
    and household.guests[listing.position].key == key
}

// Whether `seen` has the first `count` guests of a household.
spec fn has_seen(seen: Map<Str, Listing>, id: Id, household: Household, count: Int) -> Bool {
  every i in 0..min(count, household.guests.size) {
    seen.get(household.guests[i].key) is some(listing)
      and listing.household == id
      and listing.position == i
  }
}
