// Answers one client's requests. A write gets its reply only once it's safely on disk.
import cores
import server/rules
import ./chain { Move }
import ./commands
import ./names { Id }
import ./protocol { Command }
import ./queries
import ./rejection { Rejection }
import ./replies
import ./sign_in { Member }
import ./state { database }
import ./suggestions

pub type Session {
  member: Member,
  suggestion: List<Move>? = none,  // The last one, until it's accepted.
}

pub fn Session.new(take member: Member) -> Session { Session { member } }

pub fn Session.respond(edit self, line: [u8]) -> Text {
  match protocol.parse(line) {
    :query(query) => queries.run(database.state(), @member.name, query)
    :command(command) => save(@member, command)
    :suggest(household, table) => @suggest(household, table)
    :accept => save(@member, :follow(@suggestion.take() else fail Rejection.no_suggestion))
  }
}

fn Session.suggest(edit self, household: Id, table: Id?) -> Text {
  @suggestion = none  // If this one fails, ACCEPT mustn't follow an earlier one.
  view = database.state().draft(@member.name).view()

  // A search can take a while, so it runs beside the other clients' requests.
  moves = cores.compute(() => suggestions.suggest(view, household, table)) else fail Rejection.busy
  @suggestion = moves
  replies.listing(moves.map(move => "move {move.household} from {move.from else "-"} to {move.to}"))
}

fn save(member: Member, command: Command) -> Text {
  database.change(rules.no_caller(), (state, _) => commands.run(edit state, member.name, command))
}
