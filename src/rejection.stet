// Why a request was rejected. A rejected request changes nothing.
import ./layout { Pair }
import ./merge { Conflict }
import ./names { Id }
import ./plan { Fault }

pub type Rejection =
  | unknown      // There's no such command.
  | usage(Text)  // The command's words don't fit this form.
  | bad(Text)    // This argument is malformed or out of range.
  | exists(Id)
  | no_table(Id)
  | no_household(Id)
  | no_request(Pair)
  | contradicts(Pair)  // The pair has already asked for the opposite.
  | occupied(table: Id)
  | pinned(household: Id)
  | unseated(household: Id)
  | breaks_rule(Fault)
  | conflict(List<Conflict>)
  | full(Text)  // The plan would have too many of these.
