// The ushers' lists. A cursor holds on to one committed plan, so a commit that comes while it's
// being read can't make it skip a guest or show one twice.
import ./layout { Layout }
import ./names { Guest, Id }
import ./plan { Plan }

pub type Order = name | table

pub type Cursor {
  pub readonly plan: Frozen<Plan>,
  entries: List<Entry>,
  pub readonly position: Size = 0,
} where position <= entries.size
  claim has_everyone_once(@entries, @plan.layout)

// A guest, by their household's position in the plan and their own in the household. A connection's
// cursors have to fit in the memory that talk.stet allows for it, so this owns no text.
data Entry { household: Size, guest: Size }

pub fn Cursor.new(take plan: Frozen<Plan>, order: Order) -> Cursor {
  claim identical(result.plan, old plan) and result.position == 0

  entries = match order {
    :name => by_name(plan.layout)
    :table => by_table(plan.layout)
  }

  Cursor { plan, entries }
}

pub fn Cursor.remaining(self) -> Size { @entries.size - @position }

// Returns up to `count` more rows.
pub fn Cursor.fetch(edit self, count: Size) -> List<Text> {
  claim result.size == min(count, (old self).remaining())
  claim is_next_page(result, old self, self)

  page = @entries[@position..].first_items(count)
  rows = page.map(entry => row_for(entry, @plan.layout))
  @position += rows.size
  rows
}

fn row_for(entry: Entry, layout: Layout) -> Text {
  claim is_row_for(result, entry, layout)

  household = entry.id_in(layout)
  "{layout.table_of(household) else "-"} {household} {entry.guest_in(layout).name}"
}

fn Entry.id_in(self, layout: Layout) -> read Id { layout.households.key_at(@household) }

fn Entry.guest_in(self, layout: Layout) -> read Guest {
  layout.households.value_at(@household).guests[@guest]
}

fn by_name(layout: Layout) -> List<Entry> {
  claim has_everyone_once(result, layout)

  entries_of(layout).sorted_by(entry => entry.guest_in(layout).sort_key())
}

// Each household's guests stay together, and those who have no table come last.
fn by_table(layout: Layout) -> List<Entry> {
  claim has_everyone_once(result, layout)

  entries_of(layout).sorted_by(entry => {
    household = entry.id_in(layout)
    table = layout.table_of(household)
    (table is none, names.id_order(table else household), names.id_order(household))
  })
}

fn entries_of(layout: Layout) -> List<Entry> {
  claim has_everyone_once(result, layout)

  var entries = List<Entry>()
  for household in 0..layout.households.size {
    // Each guest of the households so far has been listed once.
    invariant every entry: Entry {
      entries.count_of(entry)
        == if is_guest(entry, layout) and entry.household < household { 1 } else { 0 }
    }

    spec earlier = entries
    for guest in 0..layout.households.value_at(household).guests.size {
      invariant every entry: Entry {
        entries.count_of(entry)
          == earlier.count_of(entry)
            + if entry.household == household and entry.guest < guest { 1 } else { 0 }
      }

      entries.push(Entry { household, guest })
    }
  }

  entries
}

// ## What a list has to show

spec fn has_everyone_once(entries: [Entry], layout: Layout) -> Bool {
  every entry: Entry {
    entries.count_of(entry) == if is_guest(entry, layout) { 1 } else { 0 }
  }
}

spec fn is_guest(entry: Entry, layout: Layout) -> Bool {
  entry.household < layout.households.size
    and entry.guest < layout.households.value_at(entry.household).guests.size
}

// Each page begins where the last one ended, so pages of any sizes make up the whole list.
pub spec fn is_next_page(rows: [Text], before: Cursor, after: Cursor) -> Bool {
  identical(after.plan, before.plan)
    and after.entries == before.entries
    and after.position == before.position + rows.size
    and every i, row in rows {
      is_row_for(row, before.entries[before.position + i], before.plan.layout)
    }
}

// A row has a table or "-", a household and a guest's name.
spec fn is_row_for(row: Str, entry: Entry, layout: Layout) -> Bool {
  if not is_guest(entry, layout) { return false }
  id = layout.households.key_at(entry.household)
  guest = layout.households.value_at(entry.household).guests[entry.guest]
  match layout.seats.get(id) {
    some(seat) => row == seat.table + " " + id + " " + guest.name
    none => row == "- " + id + " " + guest.name
  }
}
