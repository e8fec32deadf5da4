// The commands that only read.
import ./layout { Layout }
import ./names
import ./protocol { Query }

// Returns the reply.
pub fn run(layout: Layout, query: Query) -> Text {
  match query {
    :tables => listing(table_rows(layout))
  }
}

pub fn listing(rows: [Text]) -> Text {
  var reply = ""
  for row in rows { reply.add("* {row}\n") }
  reply + "OK {rows.size}"
}

fn table_rows(layout: Layout) -> List<Text> {
  layout.tables.keys().sorted_by(id => names.id_order(id)).map(id => {
    table = layout.tables[id]
    honor = if table.is_honor { " honor" } else { "" }
    "{id} {table.chairs} bride={table.bride_share} groom={table.groom_share}{honor}"
  })
}
