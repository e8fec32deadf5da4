// The commands that only read.
import ./edits
import ./layout { Household, Layout }
import ./names { Id }
import ./protocol { Query }

// Returns the reply.
pub fn run(layout: Layout, query: Query) -> Text {
  match query {
    :tables => listing(table_rows(layout))
    :households => listing(sorted_ids(layout.households).map(id => household_row(layout, id)))
    :show(id) => {
      edits.check_household(layout, id)
      guests = layout.households[id].guests.map(guest => "guest {guest.name}")
      listing([household_row(layout, id)] + guests)
    }
  }
}

pub fn listing(rows: [Text]) -> Text {
  var reply = ""
  for row in rows { reply.add("* {row}\n") }
  reply + "OK {rows.size}"
}

fn table_rows(layout: Layout) -> List<Text> {
  sorted_ids(layout.tables).map(id => {
    table = layout.tables[id]
    honor = if table.is_honor { " honor" } else { "" }
    "{id} {table.chairs} bride={table.bride_share} groom={table.groom_share}{honor}"
  })
}

fn household_row(layout: Layout, id: Id) -> Text {
  household = layout.households[id]
  honored = if household.is_honored { " honored" } else { "" }
  "{id} {household.side.name} {household.guests.size}{honored}"
}

fn sorted_ids<V>(map: Map<Id, V>) -> List<Id> { map.keys().sorted_by(id => names.id_order(id)) }
