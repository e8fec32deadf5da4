// The stored data.
import server/saved_state
import server/store
import ./layout { Layout }
import ./protocol { Edit }
import ./rejection { Rejection }

pub type State { pub readonly layout: Layout = Layout {} }

pub State is store.Tables

pub const database = saved_state.Database<State>.new()

pub State is saved_state.Stored {
  fn rules(_before: State, _after: State, edit _tx: saved_state.Tx) {}
}

pub fn State.apply(edit self, request: Edit) {
  :add_table(id, table) = request
  if @layout.tables.has(id) { fail Rejection.exists(id) }
  @layout.tables[id] = table
}
