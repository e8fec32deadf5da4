import ./replies

fn rejection_of(line: [u8]) -> Text {
  _ = parse(line) catch e { return replies.rejected(e) }
  "accepted"
}

test "a table's shares default to all of its chairs" {
  plain = Table { chairs: 10, is_honor: false, bride_share: 10, groom_share: 10 }
  expect parse("ADD TABLE t1 10") == edit_of(:add_table("t1", plain))
  expect parse("  add Table T1  10 groom=0 honor ")
    == edit_of(:add_table("t1", Table { ..plain, is_honor: true, groom_share: 0 }))
}

test "a malformed line is told what's wrong with it" {
  for (line, reply) in [
    ("", "ERR unknown"),
    ("DANCE", "ERR unknown"),
    ("TABLES now", "ERR usage TABLES"),
    ("ADD TABLE t_1 10", "ERR bad id"),
    ("ADD TABLE - 10", "ERR bad id"),
    ("ADD TABLE t1 0", "ERR bad chairs"),
    ("ADD TABLE t1 101", "ERR bad chairs"),
    ("ADD TABLE t1 99999999999999999999", "ERR bad chairs"),
    ("ADD TABLE t1 10 bride=11", "ERR bad share"),
    ("ADD TABLE t1 10 groom=-1", "ERR bad share"),
    ("ADD TABLE t1 10 bride=1 bride=2", "ERR bad option"),
    ("ADD TABLE t1 10 round", "ERR bad option"),
    ("APART eze EZE", "ERR bad pair"),
    ("JOIN ade", "ERR usage JOIN household other"),
    ("JOIN ade son obi", "ERR usage JOIN household other"),
    ("JOIN ade s_n", "ERR bad id"),
    ("GROUP band", "ERR usage GROUP group household…"),
    ("GROUP -x d", "ERR bad id"),
    ("GROUP band d e_f", "ERR bad id"),
    ("RESERVE t1", "ERR usage RESERVE table group"),
    ("RESERVE t1 -", "ERR bad id"),
    ("FILL choir band", "ERR usage FILL [group]"),
    ("OPEN age", "ERR usage OPEN name|table"),
    ("FETCH one 5", "ERR bad cursor"),
    ("FETCH 1 0", "ERR bad count"),
    ("FETCH 1 1001", "ERR bad count"),
    ("SHOW eze: Ngozi", "ERR usage SHOW household"),
    ("ADD HOUSEHOLD eze uncle: Ngozi", "ERR bad side"),
    ("ADD HOUSEHOLD eze bride royal: Ngozi", "ERR bad option"),
    ("ADD HOUSEHOLD eze bride:", "ERR bad name"),
    ("ADD HOUSEHOLD eze bride: Ngozi;; Obi", "ERR bad name"),
    ("ADD HOUSEHOLD eze bride: {"Obi; ".repeat(100)}Obi", "ERR bad size"),
  ] {
    expect rejection_of(line) == reply
  }
}

test "no line makes the parser panic" (line: List<u8>) { _ = rejection_of(line) }
