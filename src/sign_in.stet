// Finds out who a client is, from the token in its first line.
import net
import server/auth_throttle
import server/config

pub type Roster { committee: config.Tokens }

pub fn roster_from_env() -> Roster { Roster { committee: config.tokens_from_env("COMMITTEE") } }

// A committee member who has signed in. Only this module can make one.
pub type Member { pub readonly name: Text }

pub type Refusal = login | denied | busy

pub fn Roster.admit(self, socket: net.Conn, line: [u8]) -> Member {
  text = line.utf8() else fail Refusal.login
  [verb, token] = text.words().list() else fail Refusal.login
  if not verb.equals_no_case_ascii("LOGIN") { fail Refusal.login }

  match auth_throttle.verify_token_text(socket, token, @committee) {
    :valid(name) => Member { name }
    :invalid => fail Refusal.denied
    :try_later => fail Refusal.busy
  }
}
