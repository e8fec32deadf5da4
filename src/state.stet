// The stored data: the committed plan, and each member's draft.
part state_terms

import server/saved_state
import server/store
import ./layout { Change, Layout, Slot }
import ./merge { Draft }
import ./plan { Plan }
import ./rebase
import ./rejection { Rejection }
import ./twins

// These are several times what the largest weddings need.
const max_tables = 2_000
const max_households = 10_000
const max_guests = 20_000
const max_wishes = 10_000

// A draft is a committed plan and some changes to it. A member who has no changes has no draft, and
// sees the latest plan.
pub type State {
  pub readonly version: Int = 0,  // The number of commits. Version 0 is the empty plan.
  plans: store.Table<Int, Frozen<Plan>> = store.Table(),  // The latest, and each draft's base.
  // The version that each member's draft began from.
  bases: store.Table<Text, Int> = store.Table(),
  changes: store.Table<(Text, Text), Change> = store.Table(),  // By member, and then by slot.
}

pub State is store.Tables

pub const database = saved_state.Database<State>.new()

pub fn State.new() -> State { State {} }

pub State is saved_state.Stored {
  // This runs after every change, and nothing is saved if a rule is broken.
  fn rules(before: State, after: State, edit tx: saved_state.Tx) {
    are_kept = after.versions_in_use().all(version => version == 0 or after.plans.has(version))
    tx.guard_rule("the latest plan and each draft's base are kept", are_kept)

    adds_twins = after.version != before.version and after.latest().has_twins
    tx.guard_rule("a new version lists each guest once", not adds_twins)

    // Some tests break the rules on purpose.
    if not tx.skips_proof {
      proved require if before.is_valid() { after.is_valid() }
    }
  }
}

// ## Committed plans

pub fn State.latest(self) -> Frozen<Plan> { @plan_at(@version) }

fn State.plan_at(self, version: Int) -> Frozen<Plan> {
  if version == 0 { return Frozen.of(Plan.empty()) }
  @plans.get(version) else panic("a plan is kept while it's in use")
}

fn State.versions_in_use(self) -> List<Int> {
  claim result.has(@version)
  claim every member: Text {
    if @bases.row(member) is some(base) { result.has(base) }
  }

  @bases.all().values() + [@version]
}

fn State.forget_unused_plans(edit self) {
  claim identical(self, State { ..old self, plans: @plans })
  claim @keeps_plan(old self)
  claim every member: Text { @keeps_draft(old self, member) }

  in_use = @versions_in_use()
  for version in @plans.all().keys() {
    if not in_use.has(version) { @plans.remove(version) }
  }
}

// ## Drafts

pub fn State.base_version(self, member: Str) -> Int { @bases.get(member) else @version }

pub fn State.draft(self, member: Str) -> Draft {
  Draft { base: @plan_at(@base_version(member)), changes: @changes.all().under(member).values() }
}

// Adds changes to a member's draft. `changes_for` is given the draft as it stands.
pub fn State.edit_draft(
  edit self,
  member: Str,
  changes_for: fn(Layout) -> List<Change> fails Rejection,
) {
  claim if (old self).is_valid() { @is_valid() }
  claim @keeps_plan(old self) and @keeps_other_drafts(old self, member)

  draft = @draft(member)
  var view = draft.view()
  changes = changes_for(view)
  for change in changes { view.apply(change) }
  check_quotas(view)
  check_rules(view, draft)
  @save_changes(member, changes)
}

// Checks what an edit would make of a draft.
fn check_rules(edited: Layout, draft: Draft) {
  claim succeeds == (plan.is_well_seated(edited) and twins.has_no_new_twins(edited, [draft.view()]))

  var faults = plan.faults_of(edited)
  if faults.any(fault => fault is :duplicate(_, _, _)) {
    faults = twins.excuse(faults, edited, [draft.view()])
  }

  if faults.first() is some(fault) { fail Rejection.breaks_rule(fault) }
}

// Moves a member's draft onto the latest plan, and returns the changes that it had to give up.
pub fn State.rebase(edit self, member: Str) -> List<Change> {
  claim if (old self).is_valid() { @is_valid() }
  claim @keeps_plan(old self) and @keeps_other_drafts(old self, member)

  rebased = rebase.rebase(@draft(member), @latest().layout) else fail Rejection.tangled
  check_quotas(rebased.layout)
  @discard(member)
  @save_changes(member, rebased.kept)
  rebased.dropped
}

fn State.save_changes(edit self, member: Str, changes: [Change]) {
  claim if (old self).is_valid() { @is_valid() }
  claim @keeps_plan(old self) and @keeps_other_drafts(old self, member)

  version = @base_version(member)
  base = @plan_at(version)
  @bases.put(member, version)
  for change in changes {
    key = (member, change.slot().words())
    if change == base.layout.entry(change.slot()) {
      @changes.remove(key)
    } else {
      @changes.put(key, change)
    }
  }

  if @changes.count_under(member) == 0 { @discard(member) }
}

// Does nothing if there's no draft, so it's safe to repeat after a lost reply.
pub fn State.commit(edit self, member: Str) {
  claim if (old self).is_valid() { @is_valid() and @keeps_other_drafts(old self, member) }

  if not @bases.has(member) { return }
  merged = @draft(member).merge_into(@latest().layout) catch e { fail Rejection.conflict(e.list) }
  check_quotas(merged.layout)

  @version += 1
  @plans.insert(@version, Frozen.of(merged))
  @discard(member)
}

pub fn State.discard(edit self, member: Str) {
  claim if (old self).is_valid() { @is_valid() }
  claim @keeps_plan(old self) and @keeps_other_drafts(old self, member)
  claim not @has_draft(member)

  for key in @changes.all().under(member).keys() { @changes.remove(key) }
  @bases.remove(member)
  @forget_unused_plans()
}

fn check_quotas(layout: Layout) {
  if layout.tables.size > max_tables { fail Rejection.full("tables") }
  if layout.households.size > max_households { fail Rejection.full("households") }
  if layout.wishes.size > max_wishes { fail Rejection.full("requests") }
  if layout.guest_count() > max_guests { fail Rejection.full("guests") }
}
