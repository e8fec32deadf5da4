// The commands that only read.
import ./edits
import ./layout { Household, Layout }
import ./names { Id }
import ./plan { Load }
import ./protocol { Query }

// Returns the reply.
pub fn run(layout: Layout, query: Query) -> Text {
  match query {
    :tables => listing(table_rows(layout))
    :households(none) => list_households(layout, _ => true)
    :households(some(table)) => {
      edits.check_table(layout, table)
      list_households(layout, id => layout.table_of(id) == table)
    }
    :waiting => list_households(layout, id => not layout.seats.has(id))
    :requests => listing(layout.wishes.map((pair, wish) => "{wish.name} {pair.words()}").sorted())
    :show(id) => {
      edits.check_household(layout, id)
      guests = layout.households[id].guests.map(guest => "guest {guest.name}")
      listing([household_row(layout, id)] + guests)
    }
  }
}

pub fn listing(rows: [Text]) -> Text {
  var reply = ""
  for row in rows { reply.add("* {row}\n") }
  reply + "OK {rows.size}"
}

fn table_rows(layout: Layout) -> List<Text> {
  loads = plan.loads_of(layout)
  sorted_ids(layout.tables).map(id => {
    table = layout.tables[id]
    honor = if table.is_honor { " honor" } else { "" }
    load = loads.get(id) else Load {}
    shares = "bride={load.bride}/{table.bride_share} groom={load.groom}/{table.groom_share}"
    "{id} {load.total()}/{table.chairs} {shares}{honor}"
  })
}

fn list_households(layout: Layout, is_wanted: fn(Id) -> Bool) -> Text {
  listing(sorted_ids(layout.households).filter(is_wanted).map(id => household_row(layout, id)))
}

fn household_row(layout: Layout, id: Id) -> Text {
  household = layout.households[id]
  honored = if household.is_honored { " honored" } else { "" }
  place = if layout.table_of(id) is some(table) { " at {table}" } else { " waiting" }
  pinned = if layout.is_pinned(id) { " pinned" } else { "" }
  "{id} {household.side.name} {household.guests.size}{honored}{place}{pinned}"
}

fn sorted_ids<V>(map: Map<Id, V>) -> List<Id> { map.keys().sorted_by(id => names.id_order(id)) }
