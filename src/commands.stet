// The commands that write. Each runs as one change to the store, which is undone if it's rejected.
import ./edits
import ./protocol { Command }
import ./rebase
import ./rejection { Rejection }
import ./replies
import ./state { State }

// Returns the reply.
pub fn run(edit state: State, member: Str, command: Command) -> Text {
  claim if (old state).is_valid() {
    state.is_valid() and state.keeps_other_drafts(old state, member)
  }

  claim if (old state).is_valid() and (old state).has_true_keys() { state.has_true_keys() }
  claim command is :commit or state.keeps_plan(old state)
  claim if fails { identical(state, old state) }

  // Whatever the command, the member's draft keeps the seating rules and has no new twins.
  claim if succeeds
      and (old state).is_valid()
      and state.has_draft(member)
      and (old state).view(member) returns before
      and (old state).latest() returns latest {
    if command is :rebase {
      state.keeps_rules(member, [before, latest.layout])
    } else {
      state.keeps_rules(member, [before])
    }
  }

  // COMMIT stores the merge of the member's own draft, and replies with its version.
  claim if command is :commit and succeeds and (old state).is_valid() {
    result == "OK {state.version}"
      and if (old state).has_draft(member) {
        state.version == (old state).version + 1
          and identical(
            state.latest().value,
            (old state).draft(member).merge_into((old state).latest().layout),
          )
      } else {
        identical(state, old state)
      }
  }

  // REBASE stores what it kept, and replies with what it gave up.
  claim if command is :rebase and succeeds and (old state).is_valid() {
    rebase.rebase((old state).draft(member), (old state).latest().layout) is some(rebased)
      and state.stores(member, rebased.layout, old state, state.version)
      and result == replies.changes(rebased.dropped)
  }

  // An edit or an ACCEPT is stored as it was asked for, and DISCARD ends the draft.
  claim if succeeds and (old state).is_valid() and (old state).view(member) returns before {
    match command {
      :change(request) => if edits.changes_for(before, request) returns changes
          and before.changed_by(changes) returns after {
        state.stores(member, after, old state, (old state).base_of(member))
      }
      :follow(suggestion) => if (old state).draft(member) returns draft
          and suggestion.follow(draft, before) returns changes
          and before.changed_by(changes) returns after {
        state.stores(member, after, old state, (old state).base_of(member))
      }
      :discard => not state.has_draft(member)
      :commit | :rebase => true
    }
  }

  match command {
    :change(request) => {
      state.edit_draft(member, request)
      "OK"
    }
    :follow(suggestion) => {
      state.follow(member, suggestion)
      "OK"
    }
    :commit => {
      state.commit(member)
      "OK {state.version}"
    }
    :rebase => replies.changes(state.rebase(member))
    :discard => {
      state.discard(member)
      "OK"
    }
  }
}
