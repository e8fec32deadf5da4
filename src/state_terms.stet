// The terms that claims about the stored data use. They read the tables' rows, and don't call the
// code that they judge.
part of state

// The tables fit together: each plan that's in use is there, and each change is in a draft, under
// its own slot.
pub spec fn State.is_valid(self) -> Bool {
  @has_plan(@version)
    and (every member: Text {
      if @bases.row(member) is some(base) { @has_plan(base) }
    })
    and every key: (Text, Text) {
      if @changes.row(key) is some(change) { @has_draft(key.0) and key.1 == change.slot().words() }
    }
}

pub proof fn new_state_is_valid() { claim State {}.is_valid() }

spec fn State.has_plan(self, version: Int) -> Bool {
  0 <= version <= @version and (version == 0 or @plans.row(version) is not none)
}

pub spec fn State.has_draft(self, member: Str) -> Bool { @bases.row(member) is not none }

// The version and the latest plan are as they were.
pub spec fn State.keeps_plan(self, before: State) -> Bool {
  @version == before.version and identical(@plans.row(@version), before.plans.row(@version))
}

// A member's changes, and the plan that they're changes to, are as they were.
pub spec fn State.keeps_draft(self, before: State, member: Str) -> Bool {
  @bases.row(member) == before.bases.row(member)
    and (if @bases.row(member) is some(base) {
      identical(@plans.row(base), before.plans.row(base))
    })
    and every key: (Text, Text) {
      if key.0 == member { identical(@changes.row(key), before.changes.row(key)) }
    }
}

pub spec fn State.keeps_other_drafts(self, before: State, member: Str) -> Bool {
  every other: Text { other == member or @keeps_draft(before, other) }
}
