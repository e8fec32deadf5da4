// Finds out who a client is, from the token in its first line.
import net
import settings
import server/auth_throttle
import server/config

pub type Roster { committee: config.Tokens, ushers: config.Tokens }

pub fn roster_from_env() -> Roster {
  committee = config.tokens_from_env("COMMITTEE")
  ushers = if settings.has("USHERS") {
    config.tokens_from_env("USHERS")
  } else {
    config.empty_tokens()
  }

  if ushers.overlaps(committee) {
    fail config.exit_error(2, "USHERS and COMMITTEE can't share a token")
  }

  Roster { committee, ushers }
}

// An usher may only read the committed plan's lists.
pub type Caller = member(Member) | usher(name: Text)

// A committee member who has signed in. Only this module can make one.
pub type Member { pub readonly name: Text }

pub type Refusal = login | denied | busy

pub fn Roster.admit(self, socket: net.Conn, line: [u8]) -> Caller {
  text = line.utf8() else fail Refusal.login
  [verb, token] = text.words().list() else fail Refusal.login
  if not verb.equals_no_case_ascii("LOGIN") { fail Refusal.login }

  if owner_of(socket, token, @committee) is some(name) { return :member(Member { name }) }
  :usher(owner_of(socket, token, @ushers) else fail Refusal.denied)
}

fn owner_of(socket: net.Conn, token: Str, tokens: config.Tokens) -> Text? {
  match auth_throttle.verify_token_text(socket, token, tokens) {
    :valid(name) => name
    :invalid => none
    :try_later => fail Refusal.busy
  }
}

pub fn Caller.name(self) -> Str {
  match self {
    :member(member) => member.name
    :usher(name) => name
  }
}
