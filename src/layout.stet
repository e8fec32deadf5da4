// What a table plan is made of. A Layout may break the rules, which are in plan.stet.
import ./names { Guest, Id }

pub const max_chairs = 100

pub type Chairs = Int where 0 <= it <= max_chairs

// A share is the most chairs that one side's guests may fill.
pub data Table { chairs: Chairs, is_honor: Bool, bride_share: Chairs, groom_share: Chairs }

pub type Side = bride | groom

pub type Guests = List<Guest> where 1 <= it.size <= max_chairs

pub data Household { side: Side, is_honored: Bool, guests: Guests }

pub spec fn Household.has_true_keys(self) -> Bool {
  every guest in @guests { guest.has_true_key() }
}

// A whole household's place. Nobody can move one that's pinned until it's unpinned.
pub data Seat { table: Id, is_pinned: Bool = false }

pub type Wish = together | apart

// Two households, in order, so that a pair can be written only one way.
pub data Pair { first: Id, second: Id } where first < second

pub fn Pair.of(a: Id, b: Id) -> Pair? {
  if a < b {
    Pair { first: a, second: b }
  } else if b < a {
    Pair { first: b, second: a }
  } else {
    none
  }
}

// Returns none if the household isn't one of the pair.
pub fn Pair.partner_of(self, id: Id) -> read Id? {
  if @first == id { @second } else if @second == id { @first } else { none }
}

pub fn Pair.words(self) -> Text { "{@first} {@second}" }

pub data Layout {
  tables: Map<Id, Table> = Map(),
  households: Map<Id, Household> = Map(),
  seats: Map<Id, Seat> = Map(),  // by household
  wishes: Map<Pair, Wish> = Map(),
  groups: Map<Id, Id> = Map(),        // by household
  reservations: Map<Id, Id> = Map(),  // The group that a table is kept for, by table.
}

pub spec fn Layout.has_true_keys(self) -> Bool {
  every _, household in @households { household.has_true_keys() }
}

pub spec fn Layout.lists_guest(self, identity: Str) -> Bool {
  any _, household in @households {
    any guest in household.guests { guest.identity() == identity }
  }
}

pub fn Layout.identities(self) -> Set<Text> {
  claim every identity: Text { result.has(identity) == @lists_guest(identity) }

  var identities = Set<Text>()
  for _, household in @households {
    invariant every identity: Text {
      identities.has(identity) == any id, done in @households {
        not _rest.has(id) and any guest in done.guests { guest.identity() == identity }
      }
    }

    identities.extend(household.guests.map(guest => guest.identity()))
  }

  identities
}

pub fn Layout.table_of(self, household: Id) -> read Id? { @seats.get(household)?.table }

pub fn Layout.is_pinned(self, household: Id) -> Bool { @seats.get(household)?.is_pinned else false }

// A group exists while a household or a reservation names it.
pub fn Layout.group_names(self) -> Set<Id> { Set.of(@groups.values() + @reservations.values()) }

// Returns the group that all of these households are in, if there is one.
pub fn Layout.common_group(self, households: [Id]) -> read Id? {
  group = try @groups.get(try households.first())
  if households.all(id => @groups.get(id) == group) { group } else { none }
}

pub fn Layout.guest_count(self) -> Int {
  var count = 0
  for _, household in @households { count += household.guests.size }
  count
}

// Returns the households at each table that has any.
pub fn Layout.occupants(self) -> Map<Id, List<Id>> {
  var occupants = Map<Id, List<Id>>()
  for id, seat in @seats { occupants.get_or_insert(seat.table, []).push(id) }
  occupants
}

// Sets one entry of a Layout, or with none removes it.
pub type Change =
  | table(Id, Table?)
  | household(Id, Household?)
  | seat(Id, Seat?)
  | wish(Pair, Wish?)
  | group(household: Id, group: Id?)
  | reserve(table: Id, group: Id?)

// Names one entry of a Layout.
pub type Slot = table(Id) | household(Id) | seat(Id) | wish(Pair) | group(Id) | reserve(Id)

// Saved drafts use these words as keys, so changing them takes a migration.
pub fn Slot.words(self) -> Text {
  match self {
    :table(id) => "table {id}"
    :household(id) => "household {id}"
    :seat(id) => "seat {id}"
    :wish(pair) => "request {pair.words()}"
    :group(id) => "group {id}"
    :reserve(id) => "reserve {id}"
  }
}

// The households or the table that a slot belongs to, and is removed with.
pub fn Slot.owners(self) -> List<Slot> {
  match self {
    :seat(id) | :group(id) => [:household(id)]
    :wish(pair) => [:household(pair.first), :household(pair.second)]
    :reserve(id) => [:table(id)]
    :table(_) | :household(_) => []
  }
}

// Lists the slots of the seats, groups and requests that there are.
pub fn Layout.slots_owned_by_households(self) -> List<Slot> {
  @seats.map((id, _) => Slot.seat(id))
    + @groups.map((id, _) => Slot.group(id))
    + @wishes.map((pair, _) => Slot.wish(pair))
}

pub proof fn words_name_one_slot(one: Slot, other: Slot) {
  claim if one.words() == other.words() { one == other }
}

pub fn Change.slot(self) -> Slot {
  match self {
    :table(id, _) => :table(id)
    :household(id, _) => :household(id)
    :seat(id, _) => :seat(id)
    :wish(pair, _) => :wish(pair)
    :group(id, _) => :group(id)
    :reserve(id, _) => :reserve(id)
  }
}

pub fn slots_of(changes: [Change]) -> Set<Slot> { Set.of(changes.map(change => change.slot())) }

pub fn Change.is_removal(self) -> Bool { self == Layout {}.entry(@slot()) }

pub spec fn Change.has_true_keys(self) -> Bool {
  if self is :household(_, some(household)) { household.has_true_keys() }
}

// Returns what's in a slot, as the change that would put it there.
pub fn Layout.entry(self, slot: Slot) -> Change {
  match slot {
    :table(id) => :table(id, @tables.get(id))
    :household(id) => :household(id, @households.get(id))
    :seat(id) => :seat(id, @seats.get(id))
    :wish(pair) => :wish(pair, @wishes.get(pair))
    :group(id) => :group(id, @groups.get(id))
    :reserve(id) => :reserve(id, @reservations.get(id))
  }
}

pub fn Layout.apply(edit self, change: Change) {
  claim every slot: Slot {
    @entry(slot) == if slot == change.slot() { change } else { (old self).entry(slot) }
  }

  match change {
    :table(id, table) => set_entry(edit @tables, id, table)
    :household(id, household) => set_entry(edit @households, id, household)
    :seat(id, seat) => set_entry(edit @seats, id, seat)
    :wish(pair, wish) => set_entry(edit @wishes, pair, wish)
    :group(id, group) => set_entry(edit @groups, id, group)
    :reserve(id, group) => set_entry(edit @reservations, id, group)
  }
}

fn set_entry<K: Key + Copy + Owned, V: Copy + Owned>(edit map: Map<K, V>, key: K, value: V?) {
  if value is some(present) { map[key] = present } else { map.swap_remove(key) }
}

pub fn Layout.changed_by(self, changes: [Change]) -> Layout {
  claim holds_changes(result, self, changes)

  var changed = copy self
  changed.apply_all(changes)
  changed
}

pub fn Layout.apply_all(edit self, changes: [Change]) {
  claim holds_changes(self, old self, changes)

  for at, change in changes {
    invariant holds_changes(self, old self, changes[..at])

    @apply(change)
  }
}

// Each slot holds the last change to it, or else what it held before.
pub spec fn holds_changes(after: Layout, before: Layout, changes: [Change]) -> Bool {
  every slot: Slot {
    after.entry(slot) == last_change(changes, slot, before.entry(slot))
  }
}

pub spec fn last_change(changes: [Change], slot: Slot, otherwise: Change) -> Change {
  claim if changes.any(change => change.slot() == slot) {
    changes.has(result) and result.slot() == slot
  } else {
    result == otherwise
  }

  last = changes.last() else return otherwise
  if last.slot() == slot { last } else { last_change(changes[..changes.size - 1], slot, otherwise) }
}

pub proof fn changes_keep_true_keys(after: Layout, before: Layout, changes: [Change]) {
  require holds_changes(after, before, changes)
  require before.has_true_keys(), every change in changes { change.has_true_keys() }
  claim after.has_true_keys()

  prove every id, household in after.households { household.has_true_keys() } by {
    prove after.entry(:household(id)) == before.entry(:household(id))
      or changes.has(after.entry(:household(id)))
  }
}

pub spec fn Layout.has_same_entries(self, other: Layout) -> Bool {
  every slot: Slot { @entry(slot) == other.entry(slot) }
}

// For each household, the others that it has this wish with.
pub type Links = Map<Id, List<Id>>

pub fn Layout.links(self, kind: Wish) -> Links {
  var links = Map<Id, List<Id>>()
  for pair, wish in @wishes {
    if wish != kind { continue }
    links.get_or_insert(pair.first, []).push(pair.second)
    links.get_or_insert(pair.second, []).push(pair.first)
  }

  links
}

// A party is a household with its companions, their companions and so on. It moves as one.
pub fn party_of(companions: Links, household: Id) -> List<Id> {
  var party = Set<Id>(), unvisited: List<Id> = [household]
  while unvisited.pop() is some(id) {
    if party.add(id) and companions.get(id) is some(others) { unvisited.extend(others) }
  }

  party.keys()
}
