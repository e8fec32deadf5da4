// The stored data: the committed plan, and each member's draft.
part state_terms

import server/saved_state
import server/store
import ./edits
import ./history { History }
import ./layout { Change, Layout, Slot }
import ./merge { Draft }
import ./plan { Plan }
import ./protocol { Edit }
import ./rebase
import ./rejection { Rejection }
import ./suggestions { Suggestion }
import ./trail { Trail }
import ./twins

// These are several times what the largest weddings need.
const max_tables = 2_000
const max_households = 10_000
const max_guests = 20_000
const max_wishes = 10_000

// A draft is a committed plan and some changes to it. A member who has no changes has no draft, and
// sees the latest plan.
pub type State {
  pub readonly version: Int = 0,  // The number of commits. Version 0 is the empty plan.
  plans: store.Table<Int, Frozen<Plan>> = store.Table(),  // The latest, and each draft's base.
  // The version that each member's draft began from.
  bases: store.Table<Text, Int> = store.Table(),
  changes: store.Table<(Text, Text), Change> = store.Table(),  // By member, and then by slot.
  trails: store.Table<Text, Frozen<Trail>> = store.Table(),    // By member. Most drafts have none.
  // For each draft's base, the history of the commits that came after it.
  histories: store.Table<Int, Frozen<History>> = store.Table(),
}

pub State is store.Tables { histories as "trails_since" }

pub const database = saved_state.Database<State>.new()

pub fn State.new() -> State { State {} }

pub State is saved_state.Stored {
  // This runs after every change, and nothing is saved if a rule is broken.
  fn rules(before: State, after: State, edit tx: saved_state.Tx) {
    are_kept = after.versions_in_use().all(version => version == 0 or after.plans.has(version))
    tx.guard_rule("the latest plan and each draft's base are kept", are_kept)

    adds_twins = after.version != before.version and after.latest().has_twins
    tx.guard_rule("a new version lists each guest once", not adds_twins)

    // Some tests break the rules on purpose.
    if not tx.skips_proof {
      proved require if before.is_valid() { after.is_valid() }
    }
  }
}

// ## Committed plans

pub fn State.latest(self) -> Frozen<Plan> {
  claim if @has_true_keys() { result.layout.has_true_keys() }
  claim every slot: Slot { result.layout.entry(slot) == @committed(@version, slot) }

  @plan_at(@version)
}

fn State.plan_at(self, version: Int) -> Frozen<Plan> {
  claim every slot: Slot { result.layout.entry(slot) == @committed(version, slot) }

  if version == 0 { return Frozen.of(Plan.empty()) }
  @plans.get(version) else panic("a plan is kept while it's in use")
}

fn State.versions_in_use(self) -> List<Int> {
  claim result.has(@version)
  claim every member: Text {
    if @bases.row(member) is some(base) { result.has(base) }
  }

  @bases.all().values() + [@version]
}

fn State.forget_unused_plans(edit self) {
  claim identical(self, State { ..old self, plans: @plans })
  claim @keeps_plan(old self)
  claim every member: Text { @keeps_draft(old self, member) }
  claim if (old self).has_true_keys() { @has_true_keys() }

  in_use = @versions_in_use()
  for version in @plans.all().keys() {
    if not in_use.has(version) { @plans.remove(version) }
  }
}

// Adds the newest commit to the history of each older plan that's in use, and forgets the rest.
fn State.extend_histories(edit self, newest: History) {
  claim identical(self, State { ..old self, histories: @histories })

  in_use = Set.of(@bases.all().values())
  for version in @histories.all().keys() {
    if not in_use.has(version) { @histories.remove(version) }
  }

  if newest.is_empty() { return }
  for version in in_use {
    extended = @history_since(version).followed_by(newest, @plan_at(version).layout)
    @histories.put(version, Frozen.of(extended))
  }
}

fn State.history_since(self, version: Int) -> Frozen<History> {
  @histories.get(version) else Frozen.of(History())
}

// ## Drafts

pub fn State.base_version(self, member: Str) -> Int { @bases.get(member) else @version }

fn State.trail_of(self, member: Str) -> Frozen<Trail> {
  @trails.get(member) else Frozen.of(Trail {})
}

pub fn State.draft(self, member: Str) -> Draft {
  claim identical(result.base, @plan_at(@base_of(member)))
  claim identical(result.trail, @trails.row(member) else Frozen.of(Trail {}))
  claim identical(result.history, @histories.row(@base_of(member)) else Frozen.of(History()))
  claim every slot: Slot {
    result.base.layout.entry(slot) == @committed(@base_of(member), slot)
  }

  claim if @is_valid() {
    every change: Change {
      result.changes.has(change) == (@changes.row((member, change.slot().words())) == change)
    }
  }

  claim if @is_valid() {
    result.changes.strictly_sorted((a, b) => a.slot().words() < b.slot().words())
  }

  // A proof can follow this loop's order. `to_list()` would do too, but it copies every key.
  var changes = List<Change>()
  for row in @changes.all().under(member) {
    invariant if @is_valid() {
      every done: Change {
        key = (member, done.slot().words())
        changes.has(done) == (@changes.row(key) == done and not _rest.rows_left().has(key))
      }
    }

    // The changes so far are in order, and come before each row that's left.
    invariant if @is_valid() {
      changes.strictly_sorted((a, b) => a.slot().words() < b.slot().words())
    }

    invariant if @is_valid() {
      every key: (Text, Text) {
        if _rest.rows_left().has(key) {
          key.0 == member and every done in changes { done.slot().words() < key.1 }
        }
      }
    }

    changes.push(row.value())
  }

  version = @base_version(member)
  Draft {
    base: @plan_at(version),
    changes,
    trail: @trail_of(member),
    history: @history_since(version),
  }
}

// What a member sees: their draft, or the latest plan if they have none.
pub fn State.view(self, member: Str) -> Layout {
  claim if @is_valid() {
    every slot: Slot { result.entry(slot) == @drafted(member, slot) }
  }

  claim if @is_valid() and @has_true_keys() { result.has_true_keys() }

  draft = @draft(member)
  view = draft.view()
  proof if @is_valid() and @has_true_keys() {
    layout.changes_keep_true_keys(view, draft.base.layout, draft.changes)
  }

  prove every slot: Slot {
    if @is_valid() { view.entry(slot) == @drafted(member, slot) }
  } by {
    prove view.entry(slot) == layout.last_change(draft.changes, slot, draft.base.layout.entry(slot))
    if @changes.row((member, slot.words())) is some(change) {
      layout.words_name_one_slot(change.slot(), slot)
      prove draft.changes.has(change)
    }
  }

  view
}

// Makes an edit in a member's draft, and notes it in the draft's trail.
pub fn State.edit_draft(edit self, member: Str, request: Edit) {
  claim if (old self).is_valid() { @is_valid() }
  claim @keeps_plan(old self) and @keeps_other_drafts(old self, member)
  claim if (old self).is_valid() and (old self).has_true_keys() { @has_true_keys() }

  claim if (old self).view(member) returns before
      and edits.changes_for(before, request) returns changes
      and before.changed_by(changes) returns after {
    succeeds == may_become(before, after)
      and if succeeds { @has_saved(member, before, after, old self) }
  }

  view = @view(member)
  changes = edits.changes_for(view, request)
  base = @plan_at(@base_version(member))
  next_trail = @trail_of(member).after(request, base.layout, view)
  @add_changes(member, view, changes)
  if next_trail is some(next) { @save_trail(member, next) }
}

// Makes a suggestion's moves in a member's draft. They change only seats, so they leave no trail.
pub fn State.follow(edit self, member: Str, suggestion: Suggestion) {
  claim if (old self).is_valid() { @is_valid() }
  claim @keeps_plan(old self) and @keeps_other_drafts(old self, member)
  claim if (old self).has_true_keys() { @has_true_keys() }

  claim if (old self).view(member) returns before
      and suggestion.follow((old self).draft(member), before) returns changes
      and before.changed_by(changes) returns after {
    succeeds == may_become(before, after)
      and if succeeds { @has_saved(member, before, after, old self) }
  }

  view = @view(member)
  changes = suggestion.follow(@draft(member), view)
  @add_changes(member, view, changes)
}

// Checks and saves changes to a member's draft, which now looks like `view`.
fn State.add_changes(edit self, member: Str, take view: Layout, changes: [Change]) {
  proved require if @view(member) returns before { identical(view, before) }

  claim if (old self).is_valid() { @is_valid() }
  claim @keeps_plan(old self) and @keeps_other_drafts(old self, member)
  claim if (old self).has_true_keys() and (fails or changes.all(change => change.has_true_keys())) {
    @has_true_keys()
  }

  // They're saved exactly when they keep the rules.
  claim if (old self).view(member) returns before and before.changed_by(changes) returns after {
    succeeds == may_become(before, after)
      and if succeeds { @has_saved(member, before, after, old self) }
  }

  spec before_edit = view
  view.apply_all(changes)
  check_quotas(view)
  @check_rules(member, view)
  @save_changes(member, changes)
  proof stored_draft_keeps_rules(self, member, view, [before_edit])
}

// A trail lasts only as long as its draft.
fn State.save_trail(edit self, member: Str, take next: Trail) {
  if @bases.has(member) and not next.is_empty() {
    @trails.put(member, Frozen.of(next))
  } else {
    @trails.remove(member)
  }
}

// Checks what an edit would make of a draft.
fn State.check_rules(self, member: Str, edited: Layout) {
  claim if @view(member) returns before {
    succeeds == (plan.is_well_seated(edited) and twins.has_no_new_twins(edited, [before]))
  }

  var faults = plan.faults_of(edited)
  if faults.any(fault => fault is :duplicate(_, _, _)) {
    faults = twins.excuse(faults, edited, [@view(member)])
  }

  if faults.first() is some(fault) { fail Rejection.breaks_rule(fault) }
}

// Moves a member's draft onto the latest plan, and returns the changes that it had to give up.
pub fn State.rebase(edit self, member: Str) -> List<Change> {
  claim if (old self).is_valid() and (old self).has_true_keys() { @has_true_keys() }
  claim if (old self).is_valid() { @is_valid() }
  claim @keeps_plan(old self) and @keeps_other_drafts(old self, member)

  // The draft becomes what `rebase.rebase` kept, on top of the latest plan.
  claim if succeeds and (old self).is_valid() {
    rebase.rebase((old self).draft(member), (old self).latest().layout) is some(rebased)
      and @stores(member, rebased.layout, old self, @version)
      and result == rebased.dropped
  }

  claim if succeeds
      and (old self).is_valid()
      and @has_draft(member)
      and (old self).view(member) returns before
      and (old self).latest() returns latest {
    @keeps_rules(member, [before, latest.layout])
  }

  draft = @draft(member)
  rebased = rebase.rebase(draft, @latest().layout) else fail Rejection.tangled
  check_quotas(rebased.layout)
  @discard(member)
  @save_changes(member, rebased.kept)
  @save_trail(member, draft.trail.after_rebase(rebased.kept))
  proof if (old self).view(member) returns before and (old self).latest() returns latest {
    stored_draft_keeps_rules(self, member, rebased.layout, [before, latest.layout])
  }

  rebased.dropped
}

fn State.save_changes(edit self, member: Str, changes: [Change]) {
  claim if (old self).has_true_keys() and changes.all(change => change.has_true_keys()) {
    @has_true_keys()
  }

  claim if (old self).is_valid() { @is_valid() }
  claim @keeps_plan(old self) and @keeps_other_drafts(old self, member)

  claim if (old self).is_valid() {
    every slot: Slot {
      layout.last_change(changes, slot, (old self).drafted(member, slot))
        == if @has_draft(member) {
          @drafted(member, slot)
        } else {
          (old self).committed((old self).base_of(member), slot)
        }
    }
  }

  claim if @has_draft(member) {
    @base_of(member) == (old self).base_of(member)
      and identical(@plans.row(@base_of(member)), (old self).plans.row(@base_of(member)))
  }

  version = @base_version(member)
  base = @plan_at(version)
  @bases.put(member, version)
  for at, change in changes {
    invariant every slot: Slot {
      @drafted(member, slot)
        == layout.last_change(changes[..at], slot, (old self).drafted(member, slot))
    }

    prove every slot: Slot {
      if slot.words() == change.slot().words() { slot == change.slot() }
    } by {
      layout.words_name_one_slot(slot, change.slot())
    }

    key = (member, change.slot().words())
    if change == base.layout.entry(change.slot()) {
      @changes.remove(key)
    } else {
      @changes.put(key, change)
    }
  }

  if @changes.count_under(member) == 0 { @discard(member) }
}

// Does nothing if there's no draft, so it's safe to repeat after a lost reply.
pub fn State.commit(edit self, member: Str) {
  claim if (old self).is_valid() and (old self).has_true_keys() { @has_true_keys() }
  claim if (old self).is_valid() { @is_valid() and @keeps_other_drafts(old self, member) }
  claim if fails or not (old self).has_draft(member) { identical(self, old self) }

  // The next version is the merge of this member's draft into the latest plan, and the draft ends.
  claim if succeeds and (old self).is_valid() and (old self).has_draft(member) {
    @version == old @version + 1
      and not @has_draft(member)
      and identical(
        @latest().value,
        (old self).draft(member).merge_into((old self).latest().layout),
      )
  }

  // It's refused only if the merge is, or would be too large.
  claim if (old self).has_draft(member) {
    succeeds
      == ((old self).draft(member).merge_into((old self).latest().layout) returns merged
        and is_within_quotas(merged.layout))
  }

  if not @bases.has(member) { return }
  (draft, latest) = (@draft(member), @latest())
  merged = draft.merge_into(latest.layout) catch e { fail Rejection.conflict(e.list) }
  check_quotas(merged.layout)
  proof if @is_valid() and @has_true_keys() {
    layout.changes_keep_true_keys(merged.layout, latest.layout, draft.changes)
  }

  @version += 1
  @plans.insert(@version, Frozen.of(merged))
  @discard(member)
  news = draft.changes.filter(change => change != latest.layout.entry(change.slot()))
  @extend_histories(History.of_commit(draft.trail, news))
}

pub fn State.discard(edit self, member: Str) {
  claim if (old self).is_valid() { @is_valid() }
  claim @keeps_plan(old self) and @keeps_other_drafts(old self, member)
  claim not @has_draft(member)
  claim if (old self).has_true_keys() { @has_true_keys() }

  for key in @changes.all().under(member).keys() { @changes.remove(key) }
  @bases.remove(member)
  @trails.remove(member)
  @forget_unused_plans()
}

spec fn is_within_quotas(layout: Layout) -> Bool {
  layout.tables.size <= max_tables
    and layout.households.size <= max_households
    and layout.wishes.size <= max_wishes
    and layout.households.values().sum(household => household.guests.size) <= max_guests
}

fn check_quotas(layout: Layout) {
  claim succeeds == is_within_quotas(layout)

  if layout.tables.size > max_tables { fail Rejection.full("tables") }
  if layout.households.size > max_households { fail Rejection.full("households") }
  if layout.wishes.size > max_wishes { fail Rejection.full("requests") }
  if layout.guest_count() > max_guests { fail Rejection.full("guests") }
}
