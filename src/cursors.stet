// The ushers' lists. A cursor holds on to one committed plan, so a commit that comes while it's
// being read can't make it skip a guest or show one twice.
import ./layout { Layout }
import ./names { Id }
import ./plan { Plan }

pub type Order = name | table

pub type Cursor { plan: Frozen<Plan>, entries: List<Entry>, position: Size = 0 }
  where position <= entries.size

// A guest, by their position in a household.
data Entry { household: Id, guest: Size }

pub fn Cursor.new(take plan: Frozen<Plan>, order: Order) -> Cursor {
  entries = match order {
    :name => by_name(plan.layout)
    :table => by_table(plan.layout)
  }

  Cursor { plan, entries }
}

pub fn Cursor.remaining(self) -> Size { @entries.size - @position }

// Returns up to `count` more rows. Each has a table or "-", a household and a guest's name.
pub fn Cursor.fetch(edit self, count: Size) -> List<Text> {
  page = @entries[@position..].first_items(count)
  rows = page.map(entry => {
    table = @plan.layout.table_of(entry.household) else "-"
    "{table} {entry.household} {@plan.layout.households[entry.household].guests[entry.guest].name}"
  })

  @position += rows.size
  rows
}

fn by_name(layout: Layout) -> List<Entry> {
  entries_of(layout, layout.households.keys())
    .sorted_by(entry => layout.households[entry.household].guests[entry.guest].key[..])
}

// Each household's guests stay together, and those who have no table come last.
fn by_table(layout: Layout) -> List<Entry> {
  households = names.sorted_ids(layout.households).sorted_by(id => {
    table = layout.table_of(id)
    (table is none, names.id_order(table else id))
  })

  entries_of(layout, households)
}

fn entries_of(layout: Layout, households: [Id]) -> List<Entry> {
  var entries = List<Entry>()
  for household in households {
    for guest in 0..layout.households[household].guests.size {
      entries.push(Entry { household, guest })
    }
  }

  entries
}
