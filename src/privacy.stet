// Proves that no reply to a query or a command depends on anyone else's draft.
// Nothing calls this code.
//
// `commands.run` claims that until others commit, their commands leave the state looking the same
// to this member. Here, two states that look the same are shown to give the same replies.
import ./commands
import ./protocol { Command, Query }
import ./queries
import ./rejection { Rejection }
import ./state { State }

type Outcome = replied(Text) | refused(Rejection)

fn outcome_of_query(state: State, member: Str, query: Query) -> Outcome {
  :replied(queries.run(state, member, query) catch refusal { return :refused(refusal) })
}

fn outcome_of_command(edit state: State, member: Str, command: Command) -> Outcome {
  :replied(commands.run(edit state, member, command) catch refusal { return :refused(refusal) })
}

pub fn queries_keep_secrets(one: State, other: State, member: Str, query: Query) -> ProofOnly<Bool>
    fails nothing {
  proved require one.is_valid(), other.is_valid(), one.looks_the_same(other, member)
  claim result

  proof state.only_own_rows_are_read(one, other, member)
  (first, second) = (outcome_of_query(one, member, query), outcome_of_query(other, member, query))
  proof_only(identical(first, second))
}

pub fn commands_keep_secrets(
  edit one: State,
  edit other: State,
  member: Str,
  command: Command,
) -> ProofOnly<Bool> fails nothing {
  proved require one.is_valid(), other.is_valid(), one.looks_the_same(other, member)
  claim result

  proof state.only_own_rows_are_read(one, other, member)
  first = outcome_of_command(edit one, member, command)
  second = outcome_of_command(edit other, member, command)

  // One kind of command at a time, which keeps each search small.
  prove if command is :discard { identical(first, second) }
  prove if command is :commit { identical(first, second) }
  prove if command is :rebase { identical(first, second) }
  prove if command is :follow(_) { identical(first, second) }
  prove if command is :change(_) { identical(first, second) }
  proof_only(identical(first, second))
}
