import ./edits
import ./helpers { household, state_after }
import ./layout { Pair }
import ./protocol

fn hall() -> Layout {
  state_after([
    "ADD TABLE t1 4",
    "ADD TABLE t2 4 bride=2",
    "ADD TABLE t3 4",
    household("ade", 2),
    household("eze", 2),
    household("obi", 3),
    household("mama", 1, "groom"),
    "SEAT mama t3",
  ])
    .draft("ada")
    .view()
}

fn draft_of(base: Layout, lines: [Str]) -> Draft {
  var view = copy base, changes = Map<Slot, Change>()
  for line in lines {
    :command(:change(request)) = protocol.parse(line) else panic("not an edit")
    for change in edits.changes_for(view, request) {
      view.apply(change)
      changes[change.slot()] = change
    }

    _ = Plan.of(view)
  }

  Draft { base: Frozen.of(Plan.of(base)), changes: changes.values() }
}

// Both drafts begin from the hall, and the first is committed first.
fn merge_both(first: [Str], second: [Str]) -> Layout {
  latest = draft_of(hall(), first).merge_into(hall())
  draft_of(hall(), second).merge_into(latest.layout).layout
}

// Returns the second draft's conflicts. If it has any, the other order mustn't work either.
fn conflicts_of(one: [Str], other: [Str]) -> List<Conflict> {
  _ = merge_both(one, other) catch Conflicts(e) {
    expect merge_both(other, one) fails Conflicts { list: _ }
    return e.list
  }

  []
}

test "compatible drafts both take effect, in either order" {
  (one, other) = (["SEAT ade t1", "PIN mama"], ["SEAT eze t1", "ADD TABLE t4 8"])
  merged = merge_both(one, other)
  expect merged == merge_both(other, one)
  expect merged.table_of("ade") == "t1" and merged.table_of("eze") == "t1"
  expect merged.is_pinned("mama") and merged.tables.has("t4")
}

test "drafts that make the same change agree" {
  expect conflicts_of(["SEAT ade t1"], ["SEAT ade t1"]) == []
}

test "only a draft's final state matters" {
  expect conflicts_of(["SEAT obi t1"], ["SEAT ade t1", "SEAT ade t2"]) == []
}

test "drafts that change one thing differently clash" {
  expect conflicts_of(["SEAT ade t1"], ["SEAT ade t2"]) == [:clash(:seat("ade"))]
  expect conflicts_of(["PIN mama"], ["SEAT mama t1"]) == [:clash(:seat("mama"))]
  expect conflicts_of(["SET TABLE t1 5"], ["DROP TABLE t1"]) == [:clash(:table("t1"))]
  expect conflicts_of([household("uche", 1)], [household("uche", 2)])
    == [:clash(:household("uche"))]
}

test "two drafts can't seat a keep-apart pair at one table between them" {
  pair = Pair { first: "ade", second: "eze" }
  expect conflicts_of(["APART ade eze", "SEAT ade t1"], ["SEAT eze t1"])
    == [:fault(:apart(pair, "t1"))]
  expect conflicts_of(["APART ade eze"], ["SEAT ade t1", "SEAT eze t1"])
    == [:fault(:apart(pair, "t1"))]
}

test "two drafts can't break any other rule between them" {
  pair = Pair { first: "ade", second: "eze" }
  expect conflicts_of(["SEAT ade t1"], ["SEAT obi t1"]) == [:fault(:chairs("t1", 5, 4))]
  expect conflicts_of(["SEAT ade t2"], ["SEAT eze t2"]) == [:fault(:share("t2", :bride, 4, 2))]
  expect conflicts_of(["SEAT ade t1"], ["SET TABLE t1 4 honor"]) == [:fault(:honor("ade", "t1"))]
  expect conflicts_of(["SEAT ade t1"], ["TOGETHER ade eze"]) == [:fault(:together(pair))]
  expect conflicts_of(["SEAT ade t1"], ["DROP TABLE t1"]) == [:fault(:stray_seat("ade", "t1"))]
  expect conflicts_of(["APART ade eze"], ["DROP HOUSEHOLD eze"]) == [:fault(:stray_wish(pair))]
  expect conflicts_of(["ADD HOUSEHOLD bank bride: Ojo"], ["ADD HOUSEHOLD club groom: Òjó"])
    == [:fault(:duplicate("bank", "club", "Òjó"))]
}
