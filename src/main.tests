// These tests run the real main on a simulated network, disk and clock.
import server/scenarios { power_loss, start, write_bytes }

with scenarios

fn with_server(scenario: fn()) {
  committee = ["ada", "bola", "chidi"].map(name => "{name}:{token_of(name)}").join(",")
  scenarios.run(main, settings: ["--listen", "127.0.0.1:8090", "COMMITTEE={committee}"], scenario)
}

fn token_of(name: Str) -> Text { "Long-Enough-Token-Of-{name}" }

// Sends a request on the named connection, which stays open. Returns the reply, which is empty if
// there wasn't one.
fn send(connection: Str, request: Str) -> Text {
  write_bytes(connection, "{request}\n", 10s).bytes().utf8_lossy().trim_end()
}

// Opens a connection that's named after the member, unless it's given another name.
fn log_in(name: Str, connection: Str? = none) {
  expect send(connection else name, "LOGIN {token_of(name)}") == "OK {name}"
}

test "a client without a good token is turned away, and its later lines aren't run" {
  with_server(() => {
    for (first_line, refusal) in [
      ("TABLES", "login"),
      ("LOGIN", "login"),
      ("LOGIN ada", "denied"),
      ("LOGIN {token_of("ada").lower_ascii()}", "denied"),
    ] {
      reply = write_bytes(first_line, "{first_line}\nADD TABLE t1 10\n", 1s)
      expect reply.bytes() == "ERR {refusal}\n"
      expect reply.is_closed()
    }

    log_in("ada")
    expect send("ada", "TABLES") == "OK 0"
  })
}

test "tables are listed in order, and survive a power failure" {
  with_server(() => {
    log_in("ada", "before")
    expect send("before", "ADD TABLE t10 8 bride=3") == "OK"
    expect send("before", "ADD TABLE t2 10 honor") == "OK"
    expect send("before", "ADD TABLE t2 12") == "ERR exists t2"

    power_loss()
    start([])
    log_in("ada", "after")
    expect send("after", "TABLES")
      == "* t2 0/10 bride=0/10 groom=0/10 honor\n* t10 0/8 bride=0/3 groom=0/8\nOK 2"
  })
}

test "a line that's too long closes the connection" {
  with_server(() => {
    log_in("ada")
    reply = write_bytes("ada", "TABLES{" ".repeat(20_000)}\nTABLES\n", 1s)
    expect reply.bytes() == "ERR too_long\n"
    expect reply.is_closed()
  })
}

test "households are loaded, amended and dropped, and no guest is loaded twice" {
  with_server(() => {
    log_in("ada")
    expect send("ada", "ADD HOUSEHOLD ade bride honored: Adébáyọ̀, Ọlá; Adébáyọ̀, Fúnmi") == "OK"
    expect send("ada", "ADD HOUSEHOLD ade groom: Eze, Obi") == "ERR exists ade"
    expect send("ada", "ADD HOUSEHOLD bank groom: Eze, Obi; adebayo ola")
      == "ERR duplicate ade bank adebayo ola"
    expect send("ada", "ADD HOUSEHOLD bank groom: Eze, Obi; Eze, Obi")
      == "ERR duplicate bank bank Eze, Obi"
    expect send("ada", "SET HOUSEHOLD bank groom: Eze, Obi") == "ERR no_household bank"
    expect send("ada", "ADD HOUSEHOLD bank groom: Eze, Obi") == "OK"
    expect send("ada", "SET HOUSEHOLD bank groom: Eze, Obi; Eze, Ngozi") == "OK"
    expect send("ada", "HOUSEHOLDS")
      == "* ade bride 2 honored waiting\n* bank groom 2 waiting\nOK 2"
    expect send("ada", "SHOW bank")
      == "* bank groom 2 waiting\n* guest Eze, Obi\n* guest Eze, Ngozi\nOK 3"
    expect send("ada", "DROP HOUSEHOLD bank") == "OK"
    expect send("ada", "SHOW bank") == "ERR no_household bank"
  })
}
