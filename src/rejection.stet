// Why a request was rejected. A rejected request changes nothing.
import ./layout { Pair }
import ./names { Id }
import ./plan { Fault }

pub type Rejection =
  | unknown      // There's no such command.
  | usage(Text)  // The command's words don't fit this form.
  | bad(Text)    // This argument is malformed or out of range.
  | exists(Id)
  | no_table(Id)
  | no_household(Id)
  | no_request(Pair)
  | contradicts(Pair)  // The pair has already asked for the opposite.
  | occupied(table: Id)
  | pinned(household: Id)
  | unseated(household: Id)
  | breaks_rule(Fault)
  | full(Text)  // The plan would have too many of these.

pub fn Rejection.reply(self) -> Text {
  match self {
    :unknown => "ERR unknown"
    :usage(form) => "ERR usage {form}"
    :bad(argument) => "ERR bad {argument}"
    :exists(id) => "ERR exists {id}"
    :no_table(id) => "ERR no_table {id}"
    :no_household(id) => "ERR no_household {id}"
    :no_request(pair) => "ERR no_request {pair.words()}"
    :contradicts(pair) => "ERR contradicts {pair.words()}"
    :occupied(id) => "ERR occupied {id}"
    :pinned(id) => "ERR pinned {id}"
    :unseated(id) => "ERR unseated {id}"
    :breaks_rule(fault) => "ERR {fault_words(fault)}"
    :full(what) => "ERR full {what}"
  }
}

fn fault_words(fault: Fault) -> Text {
  match fault {
    :duplicate(first, second, guest) => "duplicate {first} {second} {guest}"
    :stray_seat(household, table) => "stray_seat {household} {table}"
    :honor(household, table) => "honor {household} {table}"
    :chairs(table, guests, limit) => "chairs {table} {guests}/{limit}"
    :share(table, side, guests, limit) => "share {table} {side.name} {guests}/{limit}"
    :stray_wish(pair) => "stray_request {pair.words()}"
    :apart(pair, table) => "apart {pair.words()} {table}"
    :together(pair) => "together {pair.words()}"
  }
}
