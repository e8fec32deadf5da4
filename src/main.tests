// These tests run the real main on a simulated network, disk and clock.
import server/scenarios { power_loss, start, write_bytes }

with scenarios

fn with_server(scenario: fn()) {
  scenarios.run(main, settings: ["--listen", "127.0.0.1:8090"], scenario)
}

// Sends a request on the named connection, which stays open. Returns the reply, which is empty if
// there wasn't one.
fn send(connection: Str, request: Str) -> Text {
  write_bytes(connection, "{request}\n", 10s).bytes().utf8_lossy().trim_end()
}

test "tables are listed in order, and survive a power failure" {
  with_server(() => {
    expect send("before", "ADD TABLE t10 8 bride=3") == "OK"
    expect send("before", "ADD TABLE t2 10 honor") == "OK"
    expect send("before", "ADD TABLE t2 12") == "ERR exists t2"

    power_loss()
    start([])
    expect send("after", "TABLES")
      == "* t2 10 bride=10 groom=10 honor\n* t10 8 bride=3 groom=8\nOK 2"
  })
}

test "a line that's too long closes the connection" {
  with_server(() => {
    reply = write_bytes("client", "TABLES{" ".repeat(20_000)}\nTABLES\n", 1s)
    expect reply.bytes() == "ERR too_long\n"
    expect reply.is_closed()
  })
}
