// What a table plan is made of. A Layout may break the rules, which are in plan.stet.
import ./names { Guest, Id }

pub const max_chairs = 100

pub type Chairs = Int where 0 <= it <= max_chairs

// A share is the most chairs that one side's guests may fill.
pub data Table { chairs: Chairs, is_honor: Bool, bride_share: Chairs, groom_share: Chairs }

pub type Side = bride | groom

pub type Guests = List<Guest> where 1 <= it.size <= max_chairs

pub data Household { side: Side, is_honored: Bool, guests: Guests }

// A whole household's place. Nobody can move one that's pinned until it's unpinned.
pub data Seat { table: Id, is_pinned: Bool = false }

pub data Layout {
  tables: Map<Id, Table> = Map(),
  households: Map<Id, Household> = Map(),
  seats: Map<Id, Seat> = Map(),  // by household
}

pub fn Layout.table_of(self, household: Id) -> read Id? { @seats.get(household)?.table }

pub fn Layout.is_pinned(self, household: Id) -> Bool { @seats.get(household)?.is_pinned else false }

// Sets one entry of a Layout, or with none removes it.
pub type Change = table(Id, Table?) | household(Id, Household?) | seat(Id, Seat?)

pub fn Layout.apply(edit self, change: Change) {
  match change {
    :table(id, table) => set_entry(edit @tables, id, table)
    :household(id, household) => set_entry(edit @households, id, household)
    :seat(id, seat) => set_entry(edit @seats, id, seat)
  }
}

fn set_entry<K: Key + Copy + Owned, V: Copy + Owned>(edit map: Map<K, V>, key: K, value: V?) {
  if value is some(present) { map[key] = present } else { map.swap_remove(key) }
}

pub fn Layout.changed_by(self, changes: [Change]) -> Layout {
  var changed = copy self
  for change in changes { changed.apply(change) }
  changed
}
