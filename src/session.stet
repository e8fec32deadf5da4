// Answers one client's requests. A write gets its reply only once it's safely on disk.
import cores
import server/rules
import server/saved_state
import ./chain { Move }
import ./commands
import ./cursors { Cursor, Order }
import ./layout { Layout }
import ./merge { Draft }
import ./names { Id }
import ./protocol { Command, PageSize }
import ./queries
import ./rejection { Rejection }
import ./replies
import ./sign_in { Caller, Member }
import ./state { State, database }
import ./suggestions { Suggestion }

const max_cursors = 8

pub type Session {
  caller: Caller,
  suggestion: Suggestion? = none,  // The last one, until it's accepted.
  cursors: Map<Int, Cursor> = Map(),
  cursors_opened: Int = 0,
  pub readonly has_quit: Bool = false,
}
  claim every number, _ in @cursors { number <= @cursors_opened }

pub fn Session.new(take caller: Caller) -> Session { Session { caller } }

// Every request that touches a draft gets its owner from here.
fn Session.member(self) -> Member {
  :member(member) = @caller else fail Rejection.forbidden
  member
}

pub fn Session.respond(edit self, line: [u8]) -> Text {
  // A request reaches no draft but that of the member who signed in.
  claim before commands.run(_, member, _) { old @caller is :member(me) and member == me.name }
  claim before State.draft(_, member) { old @caller is :member(me) and member == me.name }

  // Nor does it change who that is, for the requests that follow.
  claim identical(@caller, old @caller)

  // ACCEPT follows the suggestion that was kept, and any other write is the one that was asked for.
  claim before commands.run(_, _, command) {
    match protocol.parse(line) {
      :accept => old @suggestion is some(kept) and command == :follow(kept)
      :command(asked) => command == asked
      else => false
    }
  }

  // Only a SUGGEST, a FILL or an ACCEPT replaces it.
  claim identical(@suggestion, old @suggestion)
    or protocol.parse(line) is :suggest(_, _) | :fill(_) | :accept

  // Nothing disturbs a cursor but a FETCH or a CLOSE that names it.
  claim every number, cursor in old @cursors {
    identical(@cursors.get(number), some(cursor))
      or protocol.parse(line) is :fetch(named, _) | :close(named) and named == number
  }

  match protocol.parse(line) {
    :query(query) => queries.run(database.state(), @member().name, query)
    :command(command) => save(@member(), command)
    :suggest(household, table) => @suggest(database.state().draft(@member().name), household, table)
    :fill(group) => @fill(database.state().draft(@member().name), group)
    :accept => {
      member = @member()
      save(member, :follow(@suggestion.take() else fail Rejection.no_suggestion))
    }
    :open(order) => @open(database.state(), order)
    :fetch(number, count) => @fetch(number, count)
    :close(number) => {
      if @cursors.swap_remove(number) is none { fail Rejection.no_cursor }
      "OK"
    }
    :help => replies.listing(protocol.command_forms())
    :quit => {
      @has_quit = true
      "OK"
    }
  }
}

fn Session.open(edit self, state: State, order: Order) -> Text {
  claim succeeds == (old @cursors.size < max_cursors)
  claim if succeeds {
    @cursors.get(@cursors_opened) is some(cursor)
      and identical(cursor.plan, state.latest())
      and cursor.position == 0
      and result == "OK {@cursors_opened} version={state.version} guests={cursor.remaining()}"
  }

  if @cursors.size >= max_cursors { fail Rejection.full("cursors") }
  cursor = Cursor(state.latest(), order)
  guests = cursor.remaining()
  @cursors_opened += 1
  @cursors[@cursors_opened] = cursor
  "OK {@cursors_opened} version={state.version} guests={guests}"
}

fn Session.fetch(edit self, number: Int, count: PageSize) -> Text {
  claim succeeds == (old @cursors).has(number)
  claim if succeeds {
    (old @cursors).get(number) is some(before)
      and @cursors.get(number) is some(after)
      and any rows: List<Text> {
        rows.size == min(count, before.remaining())
          and cursors.is_next_page(rows, before, after)
          and result == replies.page(rows, after.remaining())
      }
  }

  edit cursor = @cursors.get(number) else fail Rejection.no_cursor
  rows = cursor.fetch(count)
  replies.page(rows, cursor.remaining())
}

fn Session.suggest(edit self, draft: Draft, household: Id, table: Id?) -> Text {
  // What's shown, and kept for ACCEPT, does what was asked.
  claim if succeeds {
    @suggestion is some(kept)
      and suggestions.seats_as_asked(kept.moves, draft.view(), household, table)
      and result == replies.suggestion(kept.moves)
  } else {
    @suggestion is none
  }

  @propose(draft, view => {
    moves = suggestions.suggest(view, household, table)
    (moves, replies.suggestion(moves))
  })
}

fn Session.fill(edit self, draft: Draft, group: Id?) -> Text {
  // What's shown is what's kept for ACCEPT.
  claim if succeeds {
    suggestions.fill(draft.view(), group) returns found
      and @suggestion?.moves == found.moves
      and suggestions.seats_only_the_waiting(found.moves, draft.view())
      and result == replies.filling(found)
  } else {
    @suggestion is none
  }

  @propose(draft, view => {
    filling = suggestions.fill(view, group)
    (filling.moves, replies.filling(filling))
  })
}

// `find` returns some moves, which are kept for ACCEPT, and the reply that shows them.
fn Session.propose(
  edit self,
  draft: Draft,
  find: pure fn(Layout) -> (List<Move>, Text) fails Rejection,
) -> Text {
  claim identical(self, Session { ..old self, suggestion: @suggestion })
  claim if succeeds {
    find(draft.view()) returns found and @suggestion?.moves == found.0 and result == found.1
  } else {
    @suggestion is none
  }

  @suggestion = none  // If this one fails, ACCEPT mustn't follow an earlier one.

  // A search can take a while, so it runs beside the other clients' requests.
  view = draft.view()
  (moves, reply) = cores.compute(() => find(view)) else fail Rejection.busy
  @suggestion = Suggestion.of(moves, draft, view)
  reply
}

fn save(member: Member, command: Command) -> Text {
  // A write is confirmed only if the store took it, and with the command's own reply.
  claim if succeeds { saved_state.Database.change returned _ }
  claim if succeeds {
    any commands.run(_, name, asked) returned reply {
      name == member.name and asked == command and reply == result
    }
  }

  database.change(rules.no_caller(), (state, _) => commands.run(edit state, member.name, command))
}
