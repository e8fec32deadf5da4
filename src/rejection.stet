// Why a request was rejected. A rejected request changes nothing.
import ./layout { Pair }
import ./merge { Conflict }
import ./names { Id }
import ./plan { Fault }
import ./search

pub type Rejection =
  | unknown      // There's no such command.
  | usage(Text)  // The command's words don't fit this form.
  | bad(Text)    // This argument is malformed or out of range.
  | forbidden    // Ushers can't do that.
  | exists(Id)
  | no_table(Id)
  | no_household(Id)
  | no_request(Pair)
  | contradicts(Pair)  // The pair has already asked for the opposite.
  | occupied(table: Id)
  | pinned(household: Id)
  | unseated(household: Id)
  | breaks_rule(Fault)
  | conflict(List<Conflict>)
  | tangled  // A rebase would take too long.
  | no_chain(search.Failure)
  | no_suggestion
  | stale  // The draft has changed, so the suggested moves no longer apply.
  | no_cursor
  | busy
  | full(Text)  // There would be too many of these.
