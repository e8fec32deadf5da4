// The terms that claims about the stored data use. They read the tables' rows, and don't call the
// code that they judge.
part of state

// The tables fit together: each plan that's in use is there, and each change is in a draft, under
// its own slot.
pub spec fn State.is_valid(self) -> Bool {
  @has_plan(@version)
    and (every member: Text {
      if @bases.row(member) is some(base) { @has_plan(base) }
    })
    and every key: (Text, Text) {
      if @changes.row(key) is some(change) { @has_draft(key.0) and key.1 == change.slot().words() }
    }
}

// Each guest in each plan and draft has the key that their name gives.
pub spec fn State.has_true_keys(self) -> Bool {
  (every version: Int {
    if @plans.row(version) is some(saved) { saved.layout.has_true_keys() }
  })
    and every key: (Text, Text) {
      if @changes.row(key) is some(change) { change.has_true_keys() }
    }
}

pub proof fn new_state_is_valid() { claim State {}.is_valid() and State {}.has_true_keys() }

spec fn State.has_plan(self, version: Int) -> Bool {
  0 <= version <= @version and (version == 0 or @plans.row(version) is not none)
}

pub spec fn State.has_draft(self, member: Str) -> Bool { @bases.row(member) is not none }

// The version, the latest plan and the histories that lead to it are as they were.
pub spec fn State.keeps_plan(self, before: State) -> Bool {
  @version == before.version
    and identical(@plans.row(@version), before.plans.row(@version))
    and identical(@histories, before.histories)
}

// A member's changes and trail, and the plan that they're changes to, are as they were.
pub spec fn State.keeps_draft(self, before: State, member: Str) -> Bool {
  @bases.row(member) == before.bases.row(member)
    and identical(@trails.row(member), before.trails.row(member))
    and (if @bases.row(member) is some(base) {
      identical(@plans.row(base), before.plans.row(base))
    })
    and every key: (Text, Text) {
      if key.0 == member { identical(@changes.row(key), before.changes.row(key)) }
    }
}

pub spec fn State.keeps_other_drafts(self, before: State, member: Str) -> Bool {
  every other: Text { other == member or @keeps_draft(before, other) }
}

// The version that a member's draft began from, or that their next one will.
pub spec fn State.base_of(self, member: Str) -> Int { @bases.row(member) else @version }

pub spec fn State.committed(self, version: Int, slot: Slot) -> Change {
  if version != 0 and @plans.row(version) is some(saved) {
    saved.layout.entry(slot)
  } else {
    Layout {}.entry(slot)
  }
}

// What a member has put in a slot, or else what their draft's base has there.
pub spec fn State.drafted(self, member: Str, slot: Slot) -> Change {
  @changes.row((member, slot.words())) else @committed(@base_of(member), slot)
}

pub spec fn State.holds_draft(self, member: Str, view: Layout) -> Bool {
  every slot: Slot { @drafted(member, slot) == view.entry(slot) }
}

// Whether a member's draft is stored as this layout, on top of this version. If the layout is just
// that version's, they're left with no draft.
pub spec fn State.stores(self, member: Str, view: Layout, before: State, base: Int) -> Bool {
  if @has_draft(member) {
    @base_of(member) == base
      and (every slot: Slot { @committed(base, slot) == before.committed(base, slot) })
      and @holds_draft(member, view)
  } else {
    every slot: Slot { before.committed(base, slot) == view.entry(slot) }
  }
}

// A member's draft, in whatever order it's read back, keeps the seating rules and has no twins but
// those of the earlier layouts.
pub spec fn State.keeps_rules(self, member: Str, earlier: [Layout]) -> Bool {
  every view: Layout {
    if @holds_draft(member, view) {
      plan.is_well_seated(view) and twins.has_no_new_twins(view, earlier)
    }
  }
}

// Whether an edit or an ACCEPT may turn one draft into the other.
pub spec fn may_become(before: Layout, after: Layout) -> Bool {
  is_within_quotas(after) and plan.is_well_seated(after) and twins.has_no_new_twins(after, [before])
}

// A member's draft, which was `before`, is stored as `after` on the same base, and keeps the rules.
pub spec fn State.has_saved(
  self,
  member: Str,
  before: Layout,
  after: Layout,
  earlier: State,
) -> Bool {
  if earlier.is_valid() {
    @stores(member, after, earlier, earlier.base_of(member))
      and if @has_draft(member) { @keeps_rules(member, [before]) }
  }
}

proof fn stored_draft_keeps_rules(state: State, member: Str, checked: Layout, earlier: [Layout]) {
  require plan.is_well_seated(checked), twins.has_no_new_twins(checked, earlier)
  claim if state.holds_draft(member, checked) { state.keeps_rules(member, earlier) }

  if state.holds_draft(member, checked) {
    prove every view: Layout {
      if state.holds_draft(member, view) {
        plan.is_well_seated(view) and twins.has_no_new_twins(view, earlier)
      }
    } by {
      plan.seating_ignores_order(checked, view)
      twins.twins_ignore_order(checked, view, earlier)
    }
  }
}

// Whether two states differ only in other members' drafts, and in the old plans and histories that
// those need.
pub spec fn State.looks_the_same(self, other: State, member: Str) -> Bool {
  @version == other.version
    and identical(@plans.row(@version), other.plans.row(@version))
    and identical(@histories.row(@base_of(member)), other.histories.row(@base_of(member)))
    and @keeps_draft(other, member)
}

pub proof fn only_own_rows_are_read(one: State, other: State, member: Str) {
  require one.is_valid(), other.is_valid(), one.looks_the_same(other, member)
  claim if one.draft(member) returns a and other.draft(member) returns b { identical(a, b) }
  claim if one.view(member) returns a and other.view(member) returns b { identical(a, b) }
  claim if one.latest() returns a and other.latest() returns b { identical(a, b) }

  if one.draft(member) returns a and other.draft(member) returns b {
    same_members_sorted(a.changes, b.changes, (x, y) => x.slot().words() < y.slot().words())
  }
}
