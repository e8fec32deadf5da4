// The ushers' lists. A cursor holds on to one committed plan, so a commit that comes while it's
// being read can't make it skip a guest or show one twice.
import ./layout { Layout }
import ./names { Id }
import ./plan { Plan }

pub type Order = name | table

pub type Cursor {
  pub readonly plan: Frozen<Plan>,
  entries: List<Entry>,
  pub readonly position: Size = 0,
} where position <= entries.size
  claim has_everyone_once(@entries, @plan.layout)

// A guest, by their position in a household.
data Entry { household: Id, guest: Size }

pub fn Cursor.new(take plan: Frozen<Plan>, order: Order) -> Cursor {
  claim identical(result.plan, old plan) and result.position == 0

  entries = match order {
    :name => by_name(plan.layout)
    :table => by_table(plan.layout)
  }

  Cursor { plan, entries }
}

pub fn Cursor.remaining(self) -> Size { @entries.size - @position }

// Returns up to `count` more rows.
pub fn Cursor.fetch(edit self, count: Size) -> List<Text> {
  claim result.size == min(count, (old self).remaining())
  claim is_next_page(result, old self, self)

  page = @entries[@position..].first_items(count)
  rows = page.map(entry => row_for(entry, @plan.layout))
  @position += rows.size
  rows
}

fn row_for(entry: Entry, layout: Layout) -> Text {
  claim is_row_for(result, entry, layout)

  table = layout.table_of(entry.household) else "-"
  "{table} {entry.household} {layout.households[entry.household].guests[entry.guest].name}"
}

fn by_name(layout: Layout) -> List<Entry> {
  claim has_everyone_once(result, layout)

  entries_of(layout, layout.households.keys())
    .sorted_by(entry => layout.households[entry.household].guests[entry.guest].key[..])
}

// Each household's guests stay together, and those who have no table come last.
fn by_table(layout: Layout) -> List<Entry> {
  claim has_everyone_once(result, layout)

  households = names.sorted_ids(layout.households).sorted_by(id => {
    table = layout.table_of(id)
    (table is none, names.id_order(table else id))
  })

  prove every id, _ in layout.households { households.count_of(id) == 1 } by {
    prove layout.households.keys().count_of(id) == 1
    prove names.sorted_ids(layout.households).count_of(id) == 1
  }

  entries_of(layout, households)
}

fn entries_of(layout: Layout, households: [Id]) -> List<Entry> {
  claim every entry: Entry {
    result.count_of(entry)
      == if is_guest(entry, layout) { households.count_of(entry.household) } else { 0 }
  }

  var entries = List<Entry>()
  for at, household in households {
    // Each guest of the households so far has been listed as often as their household.
    invariant every entry: Entry {
      entries.count_of(entry)
        == if is_guest(entry, layout) { households[..at].count_of(entry.household) } else { 0 }
    }

    spec earlier = entries
    for guest in 0..layout.households[household].guests.size {
      invariant every entry: Entry {
        entries.count_of(entry)
          == earlier.count_of(entry)
            + if entry.household == household and entry.guest < guest { 1 } else { 0 }
      }

      entries.push(Entry { household, guest })
    }
  }

  entries
}

// ## What a list has to show

spec fn has_everyone_once(entries: [Entry], layout: Layout) -> Bool {
  every entry: Entry {
    entries.count_of(entry) == if is_guest(entry, layout) { 1 } else { 0 }
  }
}

spec fn is_guest(entry: Entry, layout: Layout) -> Bool {
  layout.households.get(entry.household) is some(household) and entry.guest < household.guests.size
}

// Each page begins where the last one ended, so pages of any sizes make up the whole list.
pub spec fn is_next_page(rows: [Text], before: Cursor, after: Cursor) -> Bool {
  identical(after.plan, before.plan)
    and after.entries == before.entries
    and after.position == before.position + rows.size
    and every i, row in rows {
      is_row_for(row, before.entries[before.position + i], before.plan.layout)
    }
}

// A row has a table or "-", a household and a guest's name.
spec fn is_row_for(row: Str, entry: Entry, layout: Layout) -> Bool {
  household = layout.households.get(entry.household) else return false
  guest = household.guests.get(entry.guest) else return false
  match layout.seats.get(entry.household) {
    some(seat) => row == seat.table + " " + entry.household + " " + guest.name
    none => row == "- " + entry.household + " " + guest.name
  }
}
