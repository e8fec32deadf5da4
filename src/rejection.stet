// Why a request is refused. README.md explains each to users, so keep its table of errors in step.
import ./names
import ./layout
import ./plan
import ./merge
import ./search

pub type Rejection =
  | unknown           // There's no such command.
  | usage(Text)       // The command's words don't fit this form.
  | bad(Text)         // This argument is malformed or out of range.
  | forbidden         // Ushers can't do that.
  | exists(names.Id)  // That id is taken. SET changes what it names.
  | no_table(names.Id)
  | no_household(names.Id)
  | no_group(names.Id)  // No household or reservation names it.
  | no_request(layout.Pair)
  | contradicts(layout.Pair)       // The pair has already asked for the opposite.
  | occupied(table: names.Id)      // A table can't be dropped while anyone sits at it.
  | pinned(household: names.Id)    // It would have to move, and it's pinned.
  | unseated(household: names.Id)  // It can't be pinned until it has a table.
  | breaks_rule(plan.Fault)
  | conflict(List<merge.Conflict>)  // The draft can't be merged with the latest plan.
  | tangled  // A rebase would take too long.
  | no_chain(search.Failure)  // The reply says no_room or gave_up.
  | no_suggestion  // There's nothing to accept.
  | stale  // The draft has changed, so the suggested moves no longer apply.
  | no_cursor
  | busy        // The server is overloaded or stopping.
  | full(Text)  // There would be too many of these.
