// The commands that only read. They show a member their own draft.
import ./edits
import ./layout { Household, Layout }
import ./names { Id, sorted_ids }
import ./plan { Load }
import ./protocol { Query }
import ./replies { flag, listing }
import ./state { State }

// Returns the reply.
pub fn run(state: State, member: Str, query: Query) -> Text {
  draft = state.draft(member)
  layout = draft.view()
  match query {
    :status =>
      "OK latest={state.version} base={state.base_version(member)} changes={draft.changes.size}"
    :diff => replies.changes(draft.changes)
    :tables => listing(table_rows(layout))
    :households(none) => list_households(layout, _ => true)
    :households(some(table)) => {
      edits.check_table(layout, table)
      list_households(layout, id => layout.table_of(id) == table)
    }
    :waiting => list_households(layout, id => not layout.seats.has(id))
    :requests => listing(layout.wishes.map((pair, wish) => "{wish.name} {pair.words()}").sorted())
    :groups => listing(group_rows(layout))
    :show(id) => {
      edits.check_household(layout, id)
      guests = layout.households[id].guests.map(guest => "guest {guest.name}")
      listing([household_row(layout, id)] + guests)
    }
  }
}

fn table_rows(layout: Layout) -> List<Text> {
  loads = plan.loads_of(layout)
  sorted_ids(layout.tables).map(id => {
    table = layout.tables[id]
    honor = flag("honor", table.is_honor)
    load = loads.get(id) else Load {}
    shares = "bride={load.bride}/{table.bride_share} groom={load.groom}/{table.groom_share}"
    reserved = if layout.reservations.get(id) is some(group) { " for={group}" } else { "" }
    "{id} {load.total()}/{table.chairs} {shares}{honor}{reserved}"
  })
}

data Tally { guests: Int = 0, waiting: Int = 0, tables: Set<Id> = Set() }

fn group_rows(layout: Layout) -> List<Text> {
  var tallies = Map.of(layout.group_names().keys(), group => (copy group, Tally {}))
  for id, group in layout.groups {
    edit tally = tallies[group]
    guests = layout.households[id].guests.size
    tally.guests += guests
    if layout.table_of(id) is some(table) {
      tally.tables.add(table)
    } else {
      tally.waiting += guests
    }
  }

  sorted_ids(tallies).map(group => {
    tally = tallies[group]
    ids = tally.tables.keys().sorted_by(id => names.id_order(id))
    tables = if ids.is_empty() { "-" } else { ids.join(",") }
    "{group} guests={tally.guests} waiting={tally.waiting} tables={tables}"
  })
}

fn list_households(layout: Layout, is_wanted: fn(Id) -> Bool) -> Text {
  listing(sorted_ids(layout.households).filter(is_wanted).map(id => household_row(layout, id)))
}

fn household_row(layout: Layout, id: Id) -> Text {
  household = layout.households[id]
  honored = flag("honored", household.is_honored)
  place = if layout.table_of(id) is some(table) { " at {table}" } else { " waiting" }
  pinned = flag("pinned", layout.is_pinned(id))
  group = if layout.groups.get(id) is some(name) { " group={name}" } else { "" }
  "{id} {household.side.name} {household.guests.size}{honored}{place}{pinned}{group}"
}
