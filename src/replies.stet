// The wording of replies. A reply is any number of rows that begin with "* ", and then one line
// that begins with "OK" or "ERR".
import ./chain { Move }
import ./fill { Filling }
import ./layout { Change, Household, Table }
import ./merge { Conflict }
import ./plan { Fault }
import ./rejection { Rejection }

pub fn listing(rows: [Text]) -> Text { with_rows(rows, "OK {rows.size}") }

pub fn page(rows: [Text], left: Size) -> Text {
  // The claims about FETCH call this too, so they wouldn't notice if it left a guest out.
  claim result.bytes.starts_with(rows.flat_map(row => "* " + row.bytes + "\n") + "OK ")

  with_rows(rows, "OK {rows.size} left={left}")
}

pub fn suggestion(moves: [Move]) -> Text { listing(moves.map(move => move_row(move))) }

pub fn filling(found: Filling) -> Text {
  rows = found.moves.map(move => move_row(move)) + found.waiting.map(id => "waiting {id}")
  with_rows(rows, "OK {found.moves.size} left={found.waiting.size}")
}

fn move_row(move: Move) -> Text {
  "move {move.household} from {move.from else "-"} to {move.to}"
}

fn with_rows(rows: [Text], last_line: Str) -> Text {
  claim result.bytes == rows.flat_map(row => "* " + row.bytes + "\n") + last_line.bytes

  var reply = ""
  for row in rows { reply.add("* {row}\n") }
  reply + last_line
}

// Returns a word to add to a row, if it applies.
pub fn flag(word: Str, applies: Bool) -> Text {
  if applies { " {word}" } else { "" }
}

pub fn changes(list: [Change]) -> Text { listing(list.map(change => change_row(change))) }

fn change_row(change: Change) -> Text {
  value: Text = match change {
    :table(_, some(table)) => table_words(table)
    :household(_, some(household)) => household_words(household)
    :seat(_, some(seat)) => "at {seat.table}{flag("pinned", seat.is_pinned)}"
    :seat(_, none) => "waiting"
    :wish(_, some(wish)) => wish.name
    :group(_, group) | :reserve(_, group) => group else "-"
    :table(_, none) | :household(_, none) | :wish(_, none) => "dropped"
  }

  "{change.slot().words()} {value}"
}

fn table_words(table: Table) -> Text {
  "{table.chairs} bride={table.bride_share} groom={table.groom_share}{flag("honor", table.is_honor)}"
}

fn household_words(household: Household) -> Text {
  guests = household.guests.map(guest => guest.name).join("; ")
  "{household.side.name}{flag("honored", household.is_honored)}: {guests}"
}

pub fn rejected(reason: Rejection) -> Text {
  match reason {
    :unknown => "ERR unknown"
    :usage(form) => "ERR usage {form}"
    :bad(argument) => "ERR bad {argument}"
    :forbidden => "ERR forbidden"
    :exists(id) => "ERR exists {id}"
    :no_table(id) => "ERR no_table {id}"
    :no_household(id) => "ERR no_household {id}"
    :no_group(id) => "ERR no_group {id}"
    :no_request(pair) => "ERR no_request {pair.words()}"
    :contradicts(pair) => "ERR contradicts {pair.words()}"
    :occupied(id) => "ERR occupied {id}"
    :pinned(id) => "ERR pinned {id}"
    :unseated(id) => "ERR unseated {id}"
    :breaks_rule(fault) => "ERR {fault_words(fault)}"
    :conflict(conflicts) =>
      with_rows(conflicts.map(conflict => conflict_words(conflict)), "ERR conflict")
    :tangled => "ERR tangled"
    :no_chain(failure) => "ERR {failure.name}"
    :no_suggestion => "ERR no_suggestion"
    :stale => "ERR stale"
    :no_cursor => "ERR no_cursor"
    :busy => "ERR busy"
    :full(what) => "ERR full {what}"
  }
}

fn conflict_words(conflict: Conflict) -> Text {
  match conflict {
    :clash(slot) => "clash {slot.words()}"
    :fault(fault) => fault_words(fault)
  }
}

fn fault_words(fault: Fault) -> Text {
  match fault {
    :duplicate(first, second, guest) => "duplicate {first} {second} {guest}"
    :stray_seat(household, table) => "stray_seat {household} {table}"
    :honor(household, table) => "honor {household} {table}"
    :chairs(table, guests, limit) => "chairs {table} {guests}/{limit}"
    :share(table, side, guests, limit) => "share {table} {side.name} {guests}/{limit}"
    :stray_wish(pair) => "stray_request {pair.words()}"
    :apart(pair, table) => "apart {pair.words()} {table}"
    :together(pair) => "together {pair.words()}"
    :reserved(household, table) => "reserved {household} {table}"
    :stray_group(household) => "stray_group {household}"
    :stray_reserve(table) => "stray_reserve {table}"
  }
}
