// The stored data.
import server/saved_state
import server/store
import ./edits
import ./layout { Layout }
import ./plan { Plan }
import ./protocol { Edit }
import ./rejection { Rejection }

// These are several times what the largest weddings need.
const max_tables = 2_000
const max_households = 10_000
const max_guests = 20_000
const max_wishes = 10_000

pub type State { pub readonly plan: Plan = Plan.empty() }

pub State is store.Tables

pub const database = saved_state.Database<State>.new()

pub fn State.new() -> State { State {} }

pub State is saved_state.Stored {
  fn rules(_before: State, _after: State, edit _tx: saved_state.Tx) {}
}

pub fn State.apply(edit self, request: Edit) {
  changed = @plan.layout.changed_by(edits.changes_for(@plan.layout, request))
  check_quotas(changed)
  @plan = Plan.of(changed) catch e { fail Rejection.breaks_rule(e.faults[0]) }
}

fn check_quotas(layout: Layout) {
  if layout.tables.size > max_tables { fail Rejection.full("tables") }
  if layout.households.size > max_households { fail Rejection.full("households") }
  if layout.wishes.size > max_wishes { fail Rejection.full("requests") }

  var guests = 0
  for _, household in layout.households { guests += household.guests.size }
  if guests > max_guests { fail Rejection.full("guests") }
}
