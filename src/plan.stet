// The seating rules. A Plan is a Layout that keeps them all, and only this module can make one.
import ./layout { Household, Layout, Pair, Seat, Side, Table }
import ./names { Id }

// There's one exception: what an earlier release saved may have twins (see twins.stet).
pub type Plan { pub readonly layout: Layout, pub readonly has_twins: Bool = false }
  claim is_well_seated(@layout)
  claim @has_twins != lists_each_guest_once(@layout.households)

// One place where a Layout breaks a rule.
pub type Fault =
  | duplicate(first: Id, second: Id, guest: Text)
  | stray_seat(household: Id, table: Id)  // The household or its table doesn't exist.
  | honor(household: Id, table: Id)
  | chairs(table: Id, guests: Int, limit: Int)
  | share(table: Id, side: Side, guests: Int, limit: Int)
  | stray_wish(Pair)  // One of the households doesn't exist.
  | apart(Pair, table: Id)
  | together(Pair)
  | reserved(household: Id, table: Id)  // The table is kept for a group that it isn't in.
  | stray_group(household: Id)          // The household doesn't exist.
  | stray_reserve(table: Id)            // The table doesn't exist.

pub type Faults = List<Fault> where not it.is_empty()

pub data Unsound { faults: Faults }

pub fn Plan.empty() -> Plan { Plan { layout: Layout {} } }

pub fn Plan.of(take layout: Layout) -> Plan fails Unsound {
  claim succeeds == is_sound(old layout)
  claim if succeeds { identical(result.layout, old layout) }

  faults = faults_of(layout)
  if not faults.is_empty() { fail Unsound { faults } }
  Plan { layout }
}

// Returns none if the layout breaks any rule but the one against listing a guest twice.
pub fn Plan.allowing_twins(take layout: Layout) -> Plan? {
  claim (result is not none) == is_well_seated(old layout)
  claim if result is some(plan) { identical(plan.layout, old layout) }

  if not seating_faults(layout).is_empty() { return none }
  has_twins = not repeated_guests(layout.households).is_empty()
  Plan { layout, has_twins }
}

// A Plan is saved as its Layout, and checked again when it's read.
pub Plan is StandIn {
  fn stand_in(self) -> Layout { @layout }
  fn from_stand_in(take value: Layout) -> Plan? { Plan.allowing_twins(value) }
}

// ## The rules

pub spec fn is_sound(layout: Layout) -> Bool {
  lists_each_guest_once(layout.households) and is_well_seated(layout)
}

pub spec fn has_no_twins(layout: Layout) -> Bool { lists_each_guest_once(layout.households) }

pub spec fn is_well_seated(layout: Layout) -> Bool {
  seats_are_proper(layout)
    and tables_have_room(layout)
    and wishes_are_met(layout)
    and groups_are_proper(layout)
    and reservations_are_kept(layout)
}

// Each seat is a real household's at a real table, and a table of honor is for the honored.
spec fn seats_are_proper(layout: Layout) -> Bool {
  every id, seat in layout.seats {
    layout.households.get(id) is some(household)
      and layout.tables.get(seat.table) is some(table)
      and (household.is_honored or not table.is_honor)
  }
}

spec fn tables_have_room(layout: Layout) -> Bool {
  every id, table in layout.tables {
    guests_at(layout, id, :bride) + guests_at(layout, id, :groom) <= table.chairs
      and guests_at(layout, id, :bride) <= table.bride_share
      and guests_at(layout, id, :groom) <= table.groom_share
  }
}

spec fn guests_at(layout: Layout, table: Str, side: Side) -> Int {
  layout.seats.entry_list().sum(entry => guests_in(layout, entry.key, entry.value, table, side))
}

// How many guests one seat brings to a table, from one side.
spec fn guests_in(layout: Layout, id: Id, seat: Seat, table: Str, side: Side) -> Int {
  household = layout.households.get(id) else return 0
  if seat.table == table and household.side == side { household.guests.size } else { 0 }
}

spec fn lists_each_guest_once(households: Map<Id, Household>) -> Bool {
  every id, household in households {
    every other_id, other in households {
      every i in 0..household.guests.size {
        every j in 0..other.guests.size {
          if household.guests[i].identity() == other.guests[j].identity() {
            id == other_id and i == j
          }
        }
      }
    }
  }
}

// Companions share a table, or wait together. A keep-apart pair never shares one.
spec fn wishes_are_met(layout: Layout) -> Bool {
  every pair, wish in layout.wishes {
    layout.households.has(pair.first)
      and layout.households.has(pair.second)
      and match (layout.seats.get(pair.first), layout.seats.get(pair.second)) {
        (some(one), some(other)) => (one.table == other.table) == (wish is :together)
        (none, none) => true
        else => wish is :apart
      }
  }
}

// Only a real household has a group, and only a real table is reserved.
spec fn groups_are_proper(layout: Layout) -> Bool {
  (every id, _ in layout.groups { layout.households.has(id) })
    and every id, _ in layout.reservations { layout.tables.has(id) }
}

// Whoever sits at a reserved table is in the group that it's kept for.
spec fn reservations_are_kept(layout: Layout) -> Bool {
  every id, seat in layout.seats {
    if layout.reservations.get(seat.table) is some(group) { layout.groups.get(id) == group }
  }
}

// The same rule, of the names that a list shows and not of the keys that were saved with them.
pub proof fn no_name_has_two_places(layout: Layout, one: Id, i: Int, other: Id, j: Int) {
  require is_sound(layout), layout.has_true_keys()
  claim if layout.households.get(one)?.guests.get(i) is some(first)
      and layout.households.get(other)?.guests.get(j) is some(second)
      and names.are_one_guest(first.name, second.name) {
    one == other and i == j
  }
}

// The rule on reservations, from the side of a group that has a table.
pub proof fn no_stranger_has_our_table(plan: Plan, table: Id, group: Id, household: Id) {
  claim if plan.layout.reservations.get(table) == group
      and plan.layout.groups.get(household) != group {
    plan.layout.table_of(household) != table
  }
}

// A draft's entries may come back from the store in another order.
pub proof fn seating_ignores_order(one: Layout, other: Layout) {
  require one.has_same_entries(other), is_well_seated(one)
  claim is_well_seated(other)

  prove every id: Id { one.entry(:seat(id)) == other.entry(:seat(id)) }
  prove every id: Id { one.entry(:table(id)) == other.entry(:table(id)) }
  prove every id: Id { one.entry(:household(id)) == other.entry(:household(id)) }
  prove every pair: Pair { one.entry(:wish(pair)) == other.entry(:wish(pair)) }
  prove every id: Id { one.entry(:group(id)) == other.entry(:group(id)) }
  prove every id: Id { one.entry(:reserve(id)) == other.entry(:reserve(id)) }
  prove one.seats == other.seats
  prove seats_are_proper(other)
  prove wishes_are_met(other)
  prove groups_are_proper(other)
  prove reservations_are_kept(other)

  permutation_of_equal_maps(one.seats, other.seats)
  prove every id, _ in other.tables {
    every side: Side { guests_at(one, id, side) == guests_at(other, id, side) }
  } by {
    permutation_sum(
      one.seats.entry_list(),
      other.seats.entry_list(),
      entry => guests_in(one, entry.key, entry.value, id, side),
    )
    sum_same(
      other.seats.entry_list(),
      entry => guests_in(one, entry.key, entry.value, id, side),
      entry => guests_in(other, entry.key, entry.value, id, side),
    )
  }
}

pub proof fn moves_make_no_twins(before: Layout, after: Layout) {
  require every id: Id { after.entry(:household(id)) == before.entry(:household(id)) }
  claim if lists_each_guest_once(before.households) { lists_each_guest_once(after.households) }

  prove every id, household in after.households { before.households.get(id) == household }
}

// ## Finding where they're broken

pub fn faults_of(layout: Layout) -> List<Fault> {
  claim result.is_empty() == is_sound(layout)
  claim explains(result, layout)

  repeated_guests(layout.households) + seating_faults(layout)
}

// The duplicates name each household that has a repeated guest, and other faults are the seating's.
pub spec fn explains(faults: [Fault], layout: Layout) -> Bool {
  names_every_repeat(faults, layout.households)
    and faults.all(fault => fault is :duplicate(_, _, _)) == is_well_seated(layout)
}

spec fn names_every_repeat(faults: [Fault], households: Map<Id, Household>) -> Bool {
  every id, household in households {
    every other_id, other in households {
      every i in 0..household.guests.size {
        every j in 0..other.guests.size {
          if household.guests[i].identity() == other.guests[j].identity() {
            (id == other_id and i == j) or has_duplicate_in(faults, id)
          }
        }
      }
    }
  }
}

pub spec fn has_duplicate_in(faults: [Fault], id: Id) -> Bool {
  any fault in faults {
    fault is :duplicate(first, second, _) and (first == id or second == id)
  }
}

fn seating_faults(layout: Layout) -> List<Fault> {
  claim result.is_empty() == is_well_seated(layout)
  claim every fault in result { fault is not :duplicate(_, _, _) }

  // An edit is told only its first fault, and no number of chairs would make up for a reservation.
  intruders(layout)
    + wrong_seats(layout)
    + crowded_tables(layout)
    + broken_wishes(layout)
    + stray_groups(layout)
}

fn intruders(layout: Layout) -> List<Fault> {
  claim if seats_are_proper(layout) { result.is_empty() == reservations_are_kept(layout) }

  var faults = List<Fault>()
  for id, seat in layout.seats {
    group = layout.reservations.get(seat.table) else continue

    // wrong_seats reports a seat that has no household.
    if layout.groups.get(id) != group and layout.households.has(id) {
      faults.push(:reserved(id, seat.table))
    }
  }

  faults
}

fn stray_groups(layout: Layout) -> List<Fault> {
  claim result.is_empty() == groups_are_proper(layout)

  var faults = List<Fault>()
  for id, _ in layout.groups {
    if not layout.households.has(id) { faults.push(:stray_group(id)) }
  }

  for id, _ in layout.reservations {
    if not layout.tables.has(id) { faults.push(:stray_reserve(id)) }
  }

  faults
}

fn broken_wishes(layout: Layout) -> List<Fault> {
  claim result.is_empty() == wishes_are_met(layout)

  var faults = List<Fault>()
  for pair, wish in layout.wishes {
    (one, other) = (layout.table_of(pair.first), layout.table_of(pair.second))
    if not layout.households.has(pair.first) or not layout.households.has(pair.second) {
      faults.push(:stray_wish(pair))
    } else if wish is :together and one != other {
      faults.push(:together(pair))
    } else if wish is :apart and one == other and one is some(table) {
      faults.push(:apart(pair, table))
    }
  }

  faults
}

fn wrong_seats(layout: Layout) -> List<Fault> {
  claim result.is_empty() == seats_are_proper(layout)

  var faults = List<Fault>()
  for id, seat in layout.seats {
    if layout.households.get(id) is some(household)
        and layout.tables.get(seat.table) is some(table) {
      if table.is_honor and not household.is_honored { faults.push(:honor(id, seat.table)) }
    } else {
      faults.push(:stray_seat(id, seat.table))
    }
  }

  faults
}

fn crowded_tables(layout: Layout) -> List<Fault> {
  claim result.is_empty() == tables_have_room(layout)

  loads = loads_of(layout)
  var faults = List<Fault>()
  for id, table in layout.tables {
    if crowding(id, table, loads.get(id) else Load {}) is some(fault) { faults.push(fault) }
  }

  faults
}

fn crowding(id: Id, table: Table, load: Load) -> Fault? {
  if load.total() > table.chairs { return :chairs(id, load.total(), table.chairs) }
  if load.bride > table.bride_share { return :share(id, :bride, load.bride, table.bride_share) }
  if load.groom > table.groom_share { return :share(id, :groom, load.groom, table.groom_share) }
  none
}

// A number of guests from each side.
pub data Load { bride: Int = 0, groom: Int = 0 }

pub fn Load.total(self) -> Int { @bride + @groom }

pub fn Load.plus(self, other: Load) -> Load {
  Load { bride: @bride + other.bride, groom: @groom + other.groom }
}

pub fn Load.minus(self, other: Load) -> Load {
  Load { bride: @bride - other.bride, groom: @groom - other.groom }
}

pub fn Load.add(edit self, household: Household) {
  match household.side {
    :bride => @bride += household.guests.size
    :groom => @groom += household.guests.size
  }
}

// Returns the load of each table that has guests.
pub fn loads_of(layout: Layout) -> Map<Id, Load> {
  claim every table: Id {
    (result.get(table)?.bride else 0) == guests_at(layout, table, :bride)
      and (result.get(table)?.groom else 0) == guests_at(layout, table, :groom)
  }

  var loads = Map<Id, Load>()
  for at in 0..layout.seats.size {
    invariant every table: Id {
      (loads.get(table)?.bride else 0) == guests_in_first(layout, at, table, :bride)
        and (loads.get(table)?.groom else 0) == guests_in_first(layout, at, table, :groom)
    }

    // wrong_seats reports a seat that has no household.
    household = layout.households.get(layout.seats.key_at(at)) else continue
    loads.get_or_insert(layout.seats.value_at(at).table, Load {}).add(household)
  }

  loads
}

fn repeated_guests(households: Map<Id, Household>) -> List<Fault> {
  claim result.is_empty() == lists_each_guest_once(households)
  claim names_every_repeat(result, households)
  claim every fault in result { fault is :duplicate(_, _, _) }

  var faults = List<Fault>(), seen = Map<Text, Listing>()
  for id, household in households {
    // Everyone in `seen` is in an earlier household, so to meet one again is a real duplicate.
    invariant every identity, listing in seen {
      is_listing(households, listing, identity) and not _rest.has(listing.household)
    }

    invariant faults.is_empty() or not lists_each_guest_once(households)
    invariant every other_id, other in households {
      _rest.has(other_id) or has_seen(seen, faults, other_id, other, other.guests.size)
    }

    spec later = _rest
    for position, guest in household.guests {
      invariant every identity, listing in seen {
        is_listing(households, listing, identity)
          and if listing.household == id {
            listing.position < position
          } else {
            not later.has(listing.household)
          }
      }

      invariant faults.is_empty() or not lists_each_guest_once(households)
      invariant every other_id, other in households {
        other_id == id
          or later.has(other_id)
          or has_seen(seen, faults, other_id, other, other.guests.size)
      }

      invariant has_seen(seen, faults, id, household, position)

      identity = guest.identity()
      if seen.get(identity) is some(first) {
        faults.push(:duplicate(first.household, id, guest.name))
      } else {
        seen.put(identity, Listing { household: id, position })
      }
    }
  }

  faults
}

// Where a guest is listed.
data Listing { household: read Id, position: Int }

spec fn is_listing(households: Map<Id, Household>, listing: Listing, identity: Str) -> Bool {
  households.get(listing.household) is some(household)
    and 0 <= listing.position < household.guests.size
    and household.guests[listing.position].identity() == identity
}

// Whether each of a household's first `count` guests is in `seen`, or was reported as a duplicate.
spec fn has_seen(
  seen: Map<Text, Listing>,
  faults: [Fault],
  id: Id,
  household: Household,
  count: Int,
) -> Bool {
  every i in 0..min(count, household.guests.size) {
    seen.get(household.guests[i].identity()) is some(listing)
      and ((listing.household == id and listing.position == i)
        or (has_duplicate_in(faults, id) and has_duplicate_in(faults, listing.household)))
  }
}

spec fn guests_in_first(layout: Layout, count: Int, table: Str, side: Side) -> Int {
  require 0 <= count <= layout.seats.size

  layout.seats.entry_list()[..count]
    .sum(entry => guests_in(layout, entry.key, entry.value, table, side))
}
