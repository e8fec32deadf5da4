// Turns a member's command into changes. Whether the result keeps the rules is up to plan.stet.
import ./layout { Change, Layout }
import ./names { Id }
import ./protocol { Edit }
import ./rejection { Rejection }

pub fn changes_for(layout: Layout, request: Edit) -> List<Change> {
  match request {
    :add_table(id, table) => {
      if layout.tables.has(id) { fail Rejection.exists(id) }
      [:table(id, table)]
    }
    :set_table(id, table) => {
      check_table(layout, id)
      [:table(id, table)]
    }
    :drop_table(id) => {
      check_table(layout, id)
      [:table(id, none)]
    }
    :add_household(id, household) => {
      if layout.households.has(id) { fail Rejection.exists(id) }
      [:household(id, household)]
    }
    :set_household(id, household) => {
      check_household(layout, id)
      [:household(id, household)]
    }
    :drop_household(id) => {
      check_household(layout, id)
      [:household(id, none)]
    }
  }
}

pub fn check_table(layout: Layout, id: Id) {
  if not layout.tables.has(id) { fail Rejection.no_table(id) }
}

pub fn check_household(layout: Layout, id: Id) {
  if not layout.households.has(id) { fail Rejection.no_household(id) }
}
