import ./helpers { drafted, household, send, send_as }
import ./edits
import ./names
import ./protocol

fn committed_hall() -> State {
  hall = [
    "ADD TABLE t1 4",
    "ADD TABLE t2 4",
    household("ade", 2),
    household("eze", 2),
    "APART ade eze",
  ]
  drafted(hall, [])
}

test "a draft is private until it's committed" {
  var state = committed_hall()
  expect send_as(edit state, "ada", "SEAT ade t1") == "OK"
  expect send_as(edit state, "ada", "DIFF") == "* seat ade at t1\nOK 1"
  for other in ["bola", "ad", "adam"] {
    expect send_as(edit state, other, "HOUSEHOLDS t1") == "OK 0"
    expect send_as(edit state, other, "DIFF") == "OK 0"
    expect send_as(edit state, other, "COMMIT") == "OK 1"
    expect send_as(edit state, other, "DISCARD") == "OK"
  }

  expect send_as(edit state, "ada", "COMMIT") == "OK 2"
  expect send_as(edit state, "bola", "HOUSEHOLDS t1") == "* ade bride 2 at t1\nOK 1"
}

test "a draft stays still while others commit, and a refused commit leaves it as it was" {
  var state = committed_hall()
  expect send_as(edit state, "ada", "SEAT ade t1") == "OK"
  expect send_as(edit state, "bola", "SEAT eze t1") == "OK"
  expect send_as(edit state, "bola", "COMMIT") == "OK 2"
  expect send_as(edit state, "ada", "COMMIT") == "* apart ade eze t1\nERR conflict"
  expect send_as(edit state, "ada", "STATUS") == "OK latest=2 base=1 changes=1"
  expect send_as(edit state, "ada", "HOUSEHOLDS t1") == "* ade bride 2 at t1\nOK 1"

  expect send_as(edit state, "ada", "SEAT ade t2") == "OK"
  expect send_as(edit state, "ada", "COMMIT") == "OK 3"
  expect send_as(edit state, "ada", "HOUSEHOLDS")
    == "* ade bride 2 at t2\n* eze bride 2 at t1\nOK 2"
  expect state.plans.all().keys() == [3]
}

test "a draft ends when it's discarded, or its changes are undone" {
  var state = committed_hall()
  expect send(edit state, "SEAT ade t1") == "OK"
  expect send(edit state, each("DISCARD", "UNSEAT ade")) == "OK"
  expect send_as(edit state, "bola", "DROP TABLE t2") == "OK"
  expect send_as(edit state, "bola", "COMMIT") == "OK 2"
  expect send(edit state, "STATUS") == "OK latest=2 base=2 changes=0"
}

test "DIFF shows each kind of change" {
  var state = committed_hall()
  for line in [
    "DROP HOUSEHOLD eze",
    "SET TABLE t1 9 honor groom=4",
    household("oba", 2, "groom honored"),
    "SEAT oba t1",
    "PIN oba",
    "APART ade oba",
  ] {
    expect send(edit state, line) == "OK"
  }

  expect send(edit state, "DIFF") == """
    * household eze dropped
    * household oba groom honored: oba 1; oba 2
    * request ade eze dropped
    * request ade oba apart
    * seat oba at t1 pinned
    * table t1 9 bride=9 groom=4 honor
    OK 6
    """
}

test "a change that loses a plan that's in use isn't saved" {
  before = committed_hall()
  var after = copy before, tx = saved_state.fake_tx("", Moment.epoch())
  after.plans.remove(1)
  saved_state.run_rules(before, after, edit tx)
  expect tx.broken_rule is not none
}

test "a new version with twins isn't saved, though an old one may stay" {
  after = saved_earlier([("ada", "ADD HOUSEHOLD okafor groom: J.C.; JC"), ("ada", "COMMIT")])
  is_new = each(true, false)
  var tx = saved_state.fake_tx("", Moment.epoch())
  saved_state.run_rules(if is_new { State.new() } else { copy after }, after, edit tx)
  expect (tx.broken_rule is not none) == is_new
}

fn quota_refusal(layout: Layout) -> Rejection? {
  check_quotas(layout) catch e { return e }
  none
}

// test/largest.py reaches the quotas on tables and guests.
test "a plan holds 10,000 households and 10,000 requests" {
  guests: layout.Guests = [names.Guest { name: "A", key: "a" }]
  one = layout.Household { side: :bride, is_honored: false, guests }
  var full = Layout {}
  for i in 0..10_000 {
    full.households["h{i}"] = one
    full.wishes[layout.Pair { first: "a", second: "h{i}" }] = :apart
  }

  expect quota_refusal(full) is none
  expect quota_refusal(full.changed_by([:household("more", one)])) == :full("households")
  expect quota_refusal(full.changed_by([:wish(layout.Pair { first: "a", second: "b" }, :apart)]))
    == :full("requests")
}

// Runs members' edits and commits unchecked, to get what an earlier release could have saved.
pub fn saved_earlier(steps: [(Str, Str)]) -> State {
  var state = State.new()
  for (member, line) in steps {
    draft = state.draft(member)
    match protocol.parse(line) {
      :command(:change(request)) =>
        state.save_changes(member, edits.changes_for(draft.view(), request))
      :command(:commit) => {
        merged = state.latest().layout.changed_by(draft.changes)
        saved = Plan.allowing_twins(merged) else panic("the steps break a seating rule")
        state.version += 1
        state.plans.insert(state.version, Frozen.of(saved))
        state.discard(member)
      }
      else => panic("not an edit or a commit")
    }
  }

  state
}
