// These tests run the real main on a simulated network, disk and clock.
import random
import tasks
import server/scenarios { power_loss, run_command, set_disk_fault, start, wait, write_bytes }
import ./commands { random_line }
import ./helpers { associations, families, household }

with scenarios

fn with_server(scenario: fn()) {
  committee = ["ada", "bola", "chidi"].map(name => "{name}:{token_of(name)}").join(",")
  scenarios.run(
    main,
    settings: [
      "--listen",
      "127.0.0.1:8090",
      "COMMITTEE={committee}",
      "USHERS=door:{token_of("door")}",
    ],
    scenario,
  )
}

fn token_of(name: Str) -> Text { "Long-Enough-Token-Of-{name}" }

// Sends a request on the named connection, which stays open. Returns the reply, which is empty if
// there wasn't one.
fn send(connection: Str, request: Str) -> Text {
  write_bytes(connection, "{request}\n", 10s).bytes().utf8_lossy().trim_end()
}

// Opens a connection that's named after the member, unless it's given another name.
fn log_in(name: Str, connection: Str? = none) {
  expect send(connection else name, "LOGIN {token_of(name)}") == "OK {name}"
}

test "a client without a good token is turned away, and its later lines aren't run" {
  with_server(() => {
    for (first_line, refusal) in [
      ("TABLES", "login"),
      ("LOGIN", "login"),
      ("HELLO {token_of("ada")}", "login"),
      ("LOGIN ada", "denied"),
      ("LOGIN {token_of("ada").lower_ascii()}", "denied"),
    ] {
      reply = write_bytes(first_line, "{first_line}\nADD TABLE t1 10\n", 1s)
      expect reply.bytes() == "ERR {refusal}\n"
      expect reply.is_closed()
    }

    log_in("ada")
    expect send("ada", "TABLES") == "OK 0"
  })
}

test "the server won't start if an usher's token is also a member's" {
  settings = ["COMMITTEE=ada:{token_of("ada")}", "USHERS=door:{token_of("ada")}"]
  scenarios.run(main, autostart: false, settings: settings.map(setting => setting[..]), () => {
    ended = run_command("--listen 127.0.0.1:8090")
    expect ended.exit_code == 2
    expect ended.stderr.contains("USHERS and COMMITTEE can't share a token")
  })
}

test "tables are listed in order, and survive a power failure" {
  with_server(() => {
    log_in("ada", "before")
    expect send("before", "ADD TABLE t10 8 bride=3") == "OK"
    expect send("before", "ADD TABLE t2 10 honor") == "OK"
    expect send("before", "ADD TABLE t2 12") == "ERR exists t2"

    power_loss()
    start([])
    log_in("ada", "after")
    expect send("after", "TABLES")
      == "* t2 0/10 bride=0/10 groom=0/10 honor\n* t10 0/8 bride=0/3 groom=0/8\nOK 2"
  })
}

test "a line that's too long closes the connection" {
  with_server(() => {
    log_in("ada")
    reply = write_bytes("ada", "TABLES{" ".repeat(20_000)}\nTABLES\n", 1s)
    expect reply.bytes() == "ERR too_long\n"
    expect reply.is_closed()
  })
}

test "households are loaded, amended and dropped, and no guest is loaded twice" {
  with_server(() => {
    log_in("ada")
    expect send("ada", "ADD HOUSEHOLD ade bride honored: Adébáyọ̀, Ọlá; Adébáyọ̀, Fúnmi") == "OK"
    expect send("ada", "ADD HOUSEHOLD ade groom: Eze, Obi") == "ERR exists ade"
    expect send("ada", "ADD HOUSEHOLD bank groom: Eze, Obi; adebayo ola")
      == "ERR duplicate ade bank adebayo ola"
    expect send("ada", "ADD HOUSEHOLD bank groom: Eze, Obi; Eze, Obi")
      == "ERR duplicate bank bank Eze, Obi"
    expect send("ada", "SET HOUSEHOLD bank groom: Eze, Obi") == "ERR no_household bank"
    expect send("ada", "ADD HOUSEHOLD bank groom: Eze, Obi") == "OK"
    expect send("ada", "SET HOUSEHOLD bank groom: Eze, Obi; Eze, Ngozi") == "OK"
    expect send("ada", "HOUSEHOLDS")
      == "* ade bride 2 honored waiting\n* bank groom 2 waiting\nOK 2"
    expect send("ada", "SHOW bank")
      == "* bank groom 2 waiting\n* guest Eze, Obi\n* guest Eze, Ngozi\nOK 3"
    expect send("ada", "DROP HOUSEHOLD bank") == "OK"
    expect send("ada", "SHOW bank") == "ERR no_household bank"
  })
}

fn send_all(connection: Str, requests: [Str]) {
  for request in requests { expect send(connection, request) == "OK" }
}

// Signs the committee in, and commits a table for four and three households of two.
fn set_up_hall() {
  for name in ["ada", "bola", "chidi"] { log_in(name) }
  send_all("ada", ["ADD TABLE t1 4", household("ade", 2), household("eze", 2), household("obi", 2)])
  expect send("ada", "COMMIT") == "OK 1"
}

// With `only: []` there are no faults, and just the order of the server's tasks changes.
test "of two drafts that commit at once, only one seats its half of a keep-apart pair" {
  with_server(() => {
    set_up_hall()
    send_all("ada", ["APART ade eze"])
    expect send("ada", "COMMIT") == "OK 2"
    send_all("ada", ["SEAT ade t1"])
    send_all("bola", ["SEAT eze t1"])

    replies = simulate(only: [], () => tasks.map(["ada", "bola"], name => send(name, "COMMIT")))
    expect replies.sorted() == ["* apart ade eze t1\nERR conflict", "OK 3"]
    winner = if replies[0] == "OK 3" { "ade" } else { "eze" }
    expect send("chidi", "HOUSEHOLDS t1") == "* {winner} bride 2 at t1\nOK 1"
  })
}

test "of three members who seat and commit at once, two get the table's chairs" {
  with_server(() => {
    set_up_hall()
    work = [("ada", "ade"), ("bola", "eze"), ("chidi", "obi")]
    _ = simulate(
      only: [],
      () => tasks.map(work, ((name, id)) => send(name, "SEAT {id} t1\nCOMMIT")),
    )

    log_in("ada", "later")
    send_all("later", ["DISCARD"])
    expect send("later", "TABLES") == "* t1 4/4 bride=4/4 groom=0/4\nOK 1"
    expect send("later", "STATUS") == "OK latest=3 base=3 changes=0"
  })
}

test "a member's connections share one draft" {
  with_server(() => {
    set_up_hall()
    log_in("ada", "phone")
    work = [("ada", "ade"), ("phone", "eze")]
    replies = simulate(only: [], () => tasks.map(work, ((name, id)) => send(name, "SEAT {id} t1")))
    expect replies == ["OK", "OK"]
    expect send("phone", "DIFF") == "* seat ade at t1\n* seat eze at t1\nOK 2"
  })
}

// This runs many times, each with a different fault inside `simulate`: a crash, a power loss, a
// full disk or a failed sync, at each write and sync in turn.
test "whatever fails, a draft is either committed whole or kept, and a confirmed commit stays" {
  with_server(() => {
    set_up_hall()
    send_all("ada", ["SEAT ade t1", "SEAT eze t1"])
    reply = simulate(() => send("ada", "COMMIT"))

    log_in("ada", "ada-later")
    log_in("bola", "bola-later")

    // A commit whose connection broke may still be on its way to the disk. Any write waits for it.
    send_all("bola-later", ["DISCARD"])
    seen = (send("ada-later", "STATUS"), send("bola-later", "TABLES"))
    was_saved = seen == ("OK latest=2 base=2 changes=0", "* t1 4/4 bride=4/4 groom=0/4\nOK 1")
    was_kept = seen == ("OK latest=1 base=1 changes=2", "* t1 0/4 bride=0/4 groom=0/4\nOK 1")
    expect was_saved or (was_kept and reply != "OK 2")
  })
}

test "a COMMIT that's repeated while the first is being saved isn't confirmed until that's done" {
  with_server(() => {
    set_up_hall()
    log_in("ada", "again")
    send_all("ada", ["SEAT ade t1"])
    set_disk_fault(:slow(2s))
    expect write_bytes("ada", "COMMIT\n", 100ms).bytes().is_empty()
    expect send("again", "COMMIT") == "OK 2"

    power_loss()
    set_disk_fault(:ok)
    start([])
    log_in("bola", "later")
    expect send("later", "HOUSEHOLDS t1") == "* ade bride 2 at t1\nOK 1"
  })
}

test "a commit that can't be saved says so, and can be sent again" {
  with_server(() => {
    set_up_hall()
    send_all("ada", ["SEAT ade t1"])
    set_disk_fault(:full)
    expect send("ada", "COMMIT") == "ERR down"
    expect send("bola", "HOUSEHOLDS t1") == "OK 0"

    set_disk_fault(:ok)
    log_in("ada", "again")
    for _ in 0..2 { expect send("again", "COMMIT") == "OK 2" }
  })
}

// In Ada's draft, "big" fits at t1 only if "ade" moves to t2.
fn set_up_squeeze() {
  set_up_hall()
  send_all("ada", ["ADD TABLE t2 2", household("big", 3), "SEAT ade t1"])
  expect send("ada", "SEAT big t1") == "ERR chairs t1 5/4"
  expect send("ada", "SUGGEST big") == "* move big from - to t1\n* move ade from t1 to t2\nOK 2"
}

test "a suggestion changes nothing until it's accepted, and then only the draft" {
  with_server(() => {
    set_up_squeeze()
    expect send("ada", "HOUSEHOLDS t1") == "* ade bride 2 at t1\nOK 1"
    expect send("bola", "ACCEPT") == "ERR no_suggestion"
    expect send("ada", "ACCEPT") == "OK"
    expect send("ada", "ACCEPT") == "ERR no_suggestion"
    expect send("ada", "HOUSEHOLDS t1") == "* big bride 3 at t1\nOK 1"
    expect send("ada", "HOUSEHOLDS t2") == "* ade bride 2 at t2\nOK 1"
    expect send("bola", "HOUSEHOLDS t1") == "OK 0"
    expect send("ada", "SUGGEST big t1") == "OK 0"
  })
}

test "a suggestion is checked again when it's accepted" {
  (meanwhile, reply) = each(
    ("PIN ade", "ERR stale"),
    ("UNSEAT ade", "ERR stale"),
    ("SEAT eze t2", "ERR chairs t2 4/2"),
    ("DROP HOUSEHOLD big", "ERR stray_seat big t1"),
  )
  with_server(() => {
    set_up_squeeze()
    send_all("ada", [meanwhile])
    before = send("ada", "DIFF")
    expect send("ada", "ACCEPT") == reply
    expect send("ada", "DIFF") == before
  })
}

test "a search that fails says why, and withdraws the last suggestion" {
  with_server(() => {
    set_up_squeeze()
    send_all("ada", ["PIN ade"])
    expect send("ada", "SUGGEST big") == "ERR no_room"
    expect send("ada", "SUGGEST ade t2") == "ERR pinned ade"
    expect send("ada", "SUGGEST big t9") == "ERR no_table t9"
    expect send("ada", "SUGGEST uche") == "ERR no_household uche"
    expect send("ada", "ACCEPT") == "ERR no_suggestion"
  })
}

// Signs two members in, and commits the hall that has associations.
fn set_up_associations() {
  for name in ["ada", "bola"] { log_in(name) }
  send_all("ada", associations())
  expect send("ada", "COMMIT") == "OK 1"
}

test "FILL suggests a seat for everyone, and ACCEPT gives them all" {
  with_server(() => {
    set_up_associations()
    send_all("ada", ["RESERVE t10 oldboys"])
    expect send("ada", "FILL") == """
      * move a from - to t1
      * move b from - to t2
      * move c from - to t1
      * move d from - to t2
      * move elder from - to high
      * move m from - to t10
      * move n from - to t10
      * move p from - to t3
      OK 8 left=0
      """
    expect send("ada", "WAITING").ends_with("\nOK 8")
    expect send("ada", "ACCEPT") == "OK"
    expect send("ada", "GROUPS") == """
      * choir guests=8 waiting=0 tables=high,t1,t2
      * oldboys guests=4 waiting=0 tables=t10
      OK 2
      """
    expect send("ada", "FILL") == "OK 0 left=0"
  })
}

test "FILL lists those who don't fit, and its moves are all refused if one no longer applies" {
  (meanwhile, refusal) = each(("SEAT p t1", "ERR stale"), ("RESERVE t1 band", "ERR reserved a t1"))
  with_server(() => {
    set_up_associations()
    send_all("ada", [
      "SET TABLE high 1 honor",
      "DROP TABLE t3",
      "RESERVE t10 band",
      "SET TABLE t2 4 groom=1",
    ])
    expect send("ada", "FILL") == """
      * move a from - to t1
      * move b from - to t2
      * move c from - to t1
      * move d from - to t2
      * move p from - to t2
      * waiting elder
      * waiting m
      * waiting n
      OK 5 left=3
      """
    send_all("ada", [meanwhile])
    before = send("ada", "HOUSEHOLDS")
    expect send("ada", "ACCEPT") == refusal
    expect send("ada", "HOUSEHOLDS") == before
  })
}

test "FILL takes a group's name, for as long as the group exists" {
  with_server(() => {
    set_up_associations()
    send_all("ada", ["RESERVE t3 choir", "TOGETHER c d", "APART a b", "SEAT p t1", "PIN p"])
    expect send("ada", "FILL choir").ends_with("\nOK 5 left=0")
    send_all("ada", ["RESERVE t10 band"])
    expect send("ada", "FILL band") == "OK 0 left=0"
    expect send("ada", "GROUPS").starts_with("* band guests=0 waiting=0 tables=-\n")
    send_all("ada", ["RELEASE t10"])
    expect send("ada", "FILL band") == "ERR no_group band"
  })
}

test "a FILL or a SUGGEST that's refused withdraws the last suggestion" {
  (request, refusal) = each(("FILL band", "ERR no_group band"), ("SUGGEST m t1", "ERR no_room"))
  with_server(() => {
    set_up_associations()
    send_all("ada", ["RESERVE t1 choir", "SEAT a t1"])
    expect send("ada", "FILL").ends_with("\nOK 7 left=0")
    expect send("ada", request) == refusal
    expect send("ada", "ACCEPT") == "ERR no_suggestion"
  })
}

// Sends each request in turn, and returns the last line of each reply.
fn last_lines(connection: Str, requests: [Str]) -> List<Text> {
  requests.map(request => copy (send(connection, request).lines().last() else ""))
}

test "two members fill their groups at once, and both commits survive a restart" {
  with_server(() => {
    set_up_associations()
    expect last_lines("ada", ["RESERVE t1 oldboys", "COMMIT"]) == ["OK", "OK 2"]
    work = [("ada", "choir"), ("bola", "oldboys")]
    replies = simulate(only: [], () => tasks.map(work, ((name, group)) => last_lines(name, [
      "FILL {group}",
      "ACCEPT",
    ])))
    expect replies == [["OK 4 left=0", "OK"], ["OK 2 left=0", "OK"]]
    expect (send("ada", "COMMIT"), send("bola", "COMMIT")) == ("OK 3", "OK 4")

    power_loss()
    start([])
    log_in("ada", "later")
    expect send("later", "GROUPS") == """
      * choir guests=8 waiting=0 tables=high,t2,t3
      * oldboys guests=4 waiting=0 tables=t1
      OK 2
      """
  })
}

test "of a reservation and a stranger's seat that commit at once, only one does" {
  with_server(() => {
    set_up_associations()
    send_all("ada", ["RESERVE t1 choir"])
    expect send("ada", "DIFF") == "* reserve t1 choir\nOK 1"
    send_all("bola", ["SEAT p t1", "SEAT m t2"])

    replies = simulate(only: [], () => tasks.map(["ada", "bola"], name => send(name, "COMMIT")))
    expect replies.sorted() == ["* reserved p t1\nERR conflict", "OK 2"]
    if replies[0] == "OK 2" {
      expect send("bola", "REBASE") == "* seat p at t1\nOK 1"
      expect send("bola", "COMMIT") == "OK 3"
    } else {
      expect send("ada", "REBASE") == "* reserve t1 choir\nOK 1"
    }
  })
}

// Signs two members in, and commits the hall where a family is in two households.
fn set_up_families() {
  for name in ["ada", "bola"] { log_in(name) }
  send_all("ada", families())
  expect send("ada", "COMMIT") == "OK 1"
}

test "HELP lists JOIN, and a joined household is on the ushers' list after a restart" {
  with_server(() => {
    set_up_families()
    expect send("ada", "HELP").contains("\n* JOIN household other\n")
    send_all("ada", ["JOIN ade son"])
    expect send("ada", "COMMIT") == "OK 2"

    power_loss()
    start([])
    log_in("door")
    expect send("door", "OPEN name") == "OK 1 version=2 guests=9"
    expect send("door", "FETCH 1 3").ends_with("\n* t1 ade Adébáyọ̀, Túndé\nOK 3 left=6")
  })
}

test "after a restart, a JOIN is still one change, and a committed one is still known" {
  with_server(() => {
    set_up_families()
    log_in("chidi")
    send_all("ada", ["SET HOUSEHOLD son bride: Adébáyọ̀, Babátúndé", "JOIN ade son"])
    send_all("bola", ["SET HOUSEHOLD ade bride: Adébáyọ̀, Ọlá; Adébáyọ̀, Fúnmi; Adébáyọ̀, Bísí"])
    for name in ["bola", "chidi"] { send_all(name, ["JOIN musa obi"]) }
    expect send("bola", "COMMIT") == "OK 2"

    power_loss()
    start([])
    for name in ["ada", "chidi"] { log_in(name, "{name}-later") }
    expect last_lines("ada-later", ["COMMIT", "REBASE", "COMMIT", "OPEN name"])
      == ["ERR conflict", "OK 3", "OK 2", "OK 1 version=2 guests=10"]
    expect send("chidi-later", "COMMIT") == "OK 3"
  })
}

test "a suggested seat doesn't pass to a household that has since taken the id" {
  (request, member) = (each("SUGGEST obi", "FILL"), each("ada", "bola"))
  with_server(() => {
    set_up_families()
    expect send("ada", request).starts_with("* move obi from - to t1\n")
    send_all(member, ["DROP HOUSEHOLD obi", "ADD HOUSEHOLD obi groom: Obi, Emeka"])
    if member == "bola" { expect send("bola", "COMMIT") == "OK 2" }
    expect send("ada", "ACCEPT") == "ERR stale"
  })
}

test "a suggested seat stays with a household whose names are corrected" {
  with_server(() => {
    set_up_families()
    expect send("ada", "SUGGEST obi") == "* move obi from - to t1\nOK 1"
    send_all("ada", ["SET HOUSEHOLD obi groom: Obi, Adaeze", "ACCEPT"])
  })
}

test "a suggestion outlasts a typing mistake, but not a refused ACCEPT" {
  with_server(() => {
    set_up_families()
    expect send("ada", "SUGGEST obi") == "* move obi from - to t1\nOK 1"
    expect send("ada", "SUGGEST") == "ERR usage SUGGEST household [table]"
    expect last_lines("ada", ["SEAT obi t2", "ACCEPT", "UNSEAT obi", "ACCEPT"])
      == ["OK", "ERR stale", "OK", "ERR no_suggestion"]
  })
}

test "a household that isn't committed keeps its suggested seat only if it keeps a guest" {
  (name, reply, place) =
    each(("Òjó, Bísí", "OK", "at t1"), ("Ojo, Abisola", "ERR stale", "waiting"))
  with_server(() => {
    set_up_families()
    send_all("ada", ["ADD HOUSEHOLD aunt bride: Ojo, Bisi"])
    expect send("ada", "SUGGEST aunt") == "* move aunt from - to t1\nOK 1"
    send_all("ada", ["SET HOUSEHOLD aunt bride: {name}"])
    expect send("ada", "ACCEPT") == reply
    expect send("ada", "SHOW aunt") == "* aunt bride 1 {place}\n* guest {name}\nOK 2"
  })
}

// Returns the row of the first guest in Ada's household with this id, if she has one.
fn head_of(id: Str) -> Text? { copy try send("ada", "SHOW {id}").lines().get(1) }

test "whatever is sent before it, ACCEPT seats the people who were suggested, or nobody" (
  seed: u64,
) {
  set_time_limit(120s)
  var rng = random.new(seed)
  with_server(() => {
    set_up_hall()
    for round in 0..4 {
      for name in ["ada", "bola"] { send_all(name, ["DISCARD"]) }
      _ = last_lines("ada", ["ADD HOUSEHOLD obi bride: Obi {round}", "UNSEAT obi"])
      suggested = head_of("obi")
      _ = send("ada", ["SUGGEST obi", "FILL"][rng.below(2)])
      for step in 0..6 {
        added = "ADD HOUSEHOLD obi bride: Guest {round} {step}"
        lines: List<Text> = [
          "DROP HOUSEHOLD obi",
          "JOIN ade obi",
          added,
          added,
          "COMMIT",
          "COMMIT",
          "REBASE",
          "DISCARD",
        ]
        _ = send(["ada", "bola"][rng.below(2)], lines[rng.below(lines.size)])
      }

      was_waiting = send("ada", "WAITING").contains("* obi ")
      _ = send("ada", "ACCEPT")
      if was_waiting and not send("ada", "WAITING").contains("* obi ") {
        expect head_of("obi") == suggested
      }
    }
  })
}

test "of two members who join one household to different families at once, only one commits" {
  with_server(() => {
    set_up_families()
    work = [("ada", "ade"), ("bola", "musa")]
    joins = simulate(only: [], () => tasks.map(work, ((name, id)) => send(name, "JOIN {id} son")))
    expect joins == ["OK", "OK"]
    replies = simulate(only: [], () => tasks.map(["ada", "bola"], name => send(name, "COMMIT")))
    expect replies.sorted() == ["* duplicate ade musa Adébáyọ̀, Túndé\nERR conflict", "OK 2"]
    expect send("ada", "OPEN name") == "OK 1 version=2 guests=9"
  })
}

test "a cursor shows no draft, and keeps to its plan while others commit" {
  with_server(() => {
    set_up_hall()
    send_all("ada", ["SEAT obi t1", "DROP HOUSEHOLD ade"])
    expect send("ada", "OPEN table") == "OK 1 version=1 guests=6"
    expect send("ada", "FETCH 1 3") == "* - ade ade 1\n* - ade ade 2\n* - eze eze 1\nOK 3 left=3"

    expect send("ada", "COMMIT") == "OK 2"
    expect send("ada", "OPEN table") == "OK 2 version=2 guests=4"
    expect send("ada", "FETCH 2 1") == "* t1 obi obi 1\nOK 1 left=3"
    expect send("ada", "FETCH 1 9") == "* - eze eze 2\n* - obi obi 1\n* - obi obi 2\nOK 3 left=0"
    expect send("ada", "FETCH 1 9") == "OK 0 left=0"
  })
}

// Returns the reply to OPEN, and then every guest's row.
fn read_list(connection: Str, order: Str, page_size: Int) -> List<Text> {
  var lines: List<Text> = [send(connection, "OPEN {order}")]
  loop {
    page = send(connection, "FETCH 1 {page_size}")
    lines.extend(page.lines().filter(line => line.starts_with("* ")).map(line => copy line))
    if page.ends_with(" left=0") { return lines }
    expect page.starts_with("* ")
  }
}

test "a list that's read during a commit is all of the version that it names" {
  head_start = each(0ms, 1ms, 1s)
  with_server(() => {
    set_up_hall()
    log_in("door")
    send_all("ada", ["SEAT obi t1", "DROP HOUSEHOLD ade", household("uche", 1)])
    (committed, by_name, by_table) = simulate(
      only: [],
      () => tasks.all(
        () => send("ada", "COMMIT"),
        () => read_list("door", "name", 1),
        () => {
          _ = tasks.sleep(head_start)
          read_list("bola", "table", 4)
        },
      ),
    )

    (ade, eze) = ("* - ade ade 1|* - ade ade 2", "* - eze eze 1|* - eze eze 2")
    (obi, uche) = ("* t1 obi obi 1|* t1 obi obi 2", "* - uche uche 1")
    first = "OK 1 version=1 guests=6|{ade}|{eze}|* - obi obi 1|* - obi obi 2"
    expect committed == "OK 2"
    expect [first, "OK 1 version=2 guests=5|{eze}|{obi}|{uche}"].has(by_name.join("|"))
    expect [first, "OK 1 version=2 guests=5|{obi}|{eze}|{uche}"].has(by_table.join("|"))
  })
}

test "a connection has up to eight cursors of its own" {
  with_server(() => {
    set_up_hall()
    for number in 1..=8 {
      expect send("ada", "OPEN name") == "OK {number} version=1 guests=6"
    }

    expect send("ada", "OPEN name") == "ERR full cursors"
    expect send("bola", "FETCH 1 1") == "ERR no_cursor"
    expect send("ada", "CLOSE 1") == "OK"
    expect send("ada", "CLOSE 1") == "ERR no_cursor"
    expect send("ada", "OPEN name") == "OK 9 version=1 guests=6"
  })
}

test "an usher can read the lists, and nothing else" {
  with_server(() => {
    set_up_hall()
    log_in("door")
    for request in [
      "SEAT ade t1", "COMMIT", "DISCARD", "REBASE", "SUGGEST ade", "ACCEPT", "DIFF", "REQUESTS",
      "GROUP choir ade", "UNGROUP ade", "RESERVE t1 choir", "RELEASE t1", "GROUPS", "FILL",
      "FILL choir", "JOIN ade son",
    ] {
      expect send("door", request) == "ERR forbidden"
    }

    expect send("door", "OPEN name") == "OK 1 version=1 guests=6"
    expect send("door", "FETCH 1 1") == "* - ade ade 1\nOK 1 left=5"
  })
}

test "a typing mistake keeps the connection, and QUIT ends it but keeps the draft" {
  with_server(() => {
    log_in("ada")
    expect send("ada", "SAET ade t1") == "ERR unknown"
    expect send("ada", "HELP").contains("\n* SEAT household table\n")

    reply = write_bytes("ada", "ADD TABLE t1 4\r\nQUIT\r\nDISCARD\r\n", 10s)
    expect reply.bytes() == "OK\nOK\n"
    expect reply.is_closed()
    log_in("ada", "later")
    expect send("later", "STATUS") == "OK latest=0 base=0 changes=1"
  })
}

test "a silent stranger is dropped, while a member may take a break" {
  with_server(() => {
    log_in("ada")
    expect not write_bytes("stranger", "", 50s).is_closed()
    expect write_bytes("stranger", "", 20s).is_closed()
    wait(5m)
    expect send("ada", "WAITING") == "OK 0"
  })
}

test "a guest gets one place, however the name is punctuated or spaced" {
  with_server(() => {
    for name in ["ada", "bola"] { log_in(name) }
    send_all("ada", ["ADD TABLE t1 10", "ADD TABLE t2 10"])
    expect send("ada", "COMMIT") == "OK 1"

    // Between drafts.
    send_all("ada", ["ADD HOUSEHOLD family bride: Abdul-Rahman, Musa", "SEAT family t1"])
    send_all("bola", ["ADD HOUSEHOLD office groom: Abdulrahman, Musa", "SEAT office t2"])
    expect send("ada", "COMMIT") == "OK 2"
    expect send("bola", "COMMIT") == "* duplicate family office Abdulrahman, Musa\nERR conflict"
    expect send("bola", "REBASE")
      == "* household office groom: Abdulrahman, Musa\n* seat office at t2\nOK 2"
    expect send("bola", "HOUSEHOLDS") == "* family bride 1 at t1\nOK 1"

    // Within a household.
    expect send("ada", "ADD HOUSEHOLD okafor groom: Okafor, J.C.; Okafor, JC")
      == "ERR duplicate okafor okafor Okafor, JC"
    expect send("ada", "ADD HOUSEHOLD bello bride: Bello, Sa'adatu; Bello, Sa‘adatu")
      == "ERR duplicate bello bello Bello, Sa‘adatu"

    // Between households.
    send_all("ada", ["ADD HOUSEHOLD ade bride: Ade, Oluwa Seun"])
    expect send("ada", "SET HOUSEHOLD family bride: Abdul-Rahman, Musa; Ade, Olúwaṣeun")
      == "ERR duplicate family ade Ade, Oluwa Seun"
    send_all("ada", ["SET HOUSEHOLD ade bride: Ade, Oluwaseun"])

    // A namesake can be told apart, and the list still goes word by word.
    send_all("ada", [
      "ADD HOUSEHOLD kano groom: Abdulrahman, Musa (Kano)",
      "ADD HOUSEHOLD eze groom: Ezeani, Ada; Eze-Obi, Ada; Eze, Ngozi",
    ])
    expect send("ada", "COMMIT") == "OK 3"
    expect send("ada", "OPEN name") == "OK 1 version=3 guests=6"
    expect send("ada", "FETCH 1 9") == """
      * t1 family Abdul-Rahman, Musa
      * - kano Abdulrahman, Musa (Kano)
      * - ade Ade, Oluwaseun
      * - eze Eze, Ngozi
      * - eze Eze-Obi, Ada
      * - eze Ezeani, Ada
      OK 6 left=0
      """
  })
}

fn random_request(edit rng: random.Rng) -> Text {
  match rng.below(13) {
    0..=1 =>
      ["TABLES", "HOUSEHOLDS", "WAITING", "REQUESTS", "GROUPS", "STATUS", "DIFF"][rng.below(7)]
    2 => "SHOW h{rng.below(5)}"
    3 => "SUGGEST h{rng.below(5)}"
    4 => "ACCEPT"
    5 => random_list_request(edit rng)
    6 => ["FILL", "FILL g0"][rng.below(2)]
    else => random_line(edit rng)
  }
}

fn random_list_request(edit rng: random.Rng) -> Text {
  match rng.below(6) {
    0 => "OPEN name"
    1 => "OPEN table"
    else => "FETCH {1 + rng.below(4)} {1 + rng.below(4)}"
  }
}

// Returns all that Bola and an usher are told, while Ada works in a draft or does nothing.
fn replies_to_others(seed: u64, is_ada_working: Bool) -> List<Text> {
  var rng = random.new(seed), replies = List<Text>()
  with_server(() => {
    for name in ["ada", "bola", "door"] { log_in(name) }
    send_all("ada", ["ADD TABLE t0 3", "ADD TABLE t1 3", household("h0", 2), household("h1", 2)])
    expect send("ada", "COMMIT") == "OK 1"
    if is_ada_working {
      send_all("ada", ["ADD HOUSEHOLD h2 bride: guest 1", "SEAT h2 t0"])
    }

    for _ in 0..30 {
      secret = random_request(edit rng)
      if is_ada_working and secret != "COMMIT" { expect send("ada", secret) != "" }
      replies.push(send("bola", random_request(edit rng)))
      replies.push(send("door", random_list_request(edit rng)))
    }
  })

  replies
}

test "whatever they send, nobody else can tell whether Ada has a draft" (seed: u64) {
  set_time_limit(120s)
  replies = replies_to_others(seed, true)
  expect not replies.has("")
  expect replies == replies_to_others(seed, false)
}
