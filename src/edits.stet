// Turns a member's command into changes. Whether the result keeps the rules is up to plan.stet.
part join_terms

import ./layout {
  Change, Guests, Household, Layout, Pair, Seat, Slot, Wish, holds_changes, party_of,
}
import ./names { Guest, Id }
import ./plan
import ./protocol { Edit }
import ./rejection { Rejection }

pub fn changes_for(layout: Layout, request: Edit) -> List<Change> {
  // No edit moves, unseats or drops a pinned household, and only UNPIN lets it go.
  claim if succeeds {
    every change in result {
      match change {
        :seat(id, after) => if layout.seats.get(id) is some(seat) and seat.is_pinned {
          after?.table == seat.table and (after?.is_pinned == true or request == :pin(id, false))
        }
        :household(id, none) => layout.seats.get(id)?.is_pinned != true
        else => true
      }
    }
  }

  // JOIN takes its guests from the draft, and every other edit's are typed.
  claim if succeeds and (layout.has_true_keys() or request is not :join(_, _)) {
    every change in result { change.has_true_keys() }
  }

  claim if request is :join(id, other) {
    succeeds == can_join(layout, id, other)
      and if succeeds and layout.changed_by(result) returns after {
        is_joined(after, layout, id, other)
      }
  }

  match request {
    :add_table(id, table) => {
      if layout.tables.has(id) { fail Rejection.exists(id) }
      [:table(id, table)]
    }
    :set_table(id, table) => {
      check_table(layout, id)
      [:table(id, table)]
    }
    :drop_table(id) => {
      check_table(layout, id)
      if layout.seats.any((_, seat) => seat.table == id) { fail Rejection.occupied(id) }
      [:table(id, none), :reserve(id, none)]
    }
    :add_household(id, typed) => {
      if layout.households.has(id) { fail Rejection.exists(id) }
      [:household(id, typed.household)]
    }
    :set_household(id, typed) => {
      check_household(layout, id)
      [:household(id, typed.household)]
    }
    :drop_household(id) => {
      check_household(layout, id)
      check_not_pinned(layout, id)
      var changes: List<Change> = [:household(id, none), :seat(id, none), :group(id, none)]
      for pair, _ in layout.wishes {
        if pair.first == id or pair.second == id { changes.push(:wish(pair, none)) }
      }

      changes
    }
    :join(id, other) => join(layout, id, other)
    :seat(id, table) => {
      check_household(layout, id)
      check_table(layout, table)
      move(layout, id, table)
    }
    :unseat(id) => {
      check_household(layout, id)
      move(layout, id, none)
    }
    :pin(id, is_pinned) => {
      check_household(layout, id)
      table = layout.table_of(id) else fail Rejection.unseated(id)
      [:seat(id, Seat { table, is_pinned })]
    }
    :add_wish(pair, wish) => {
      check_household(layout, pair.first)
      check_household(layout, pair.second)
      check_no_opposite(layout, pair, wish)
      [:wish(pair, wish)]
    }
    :drop_wish(pair) => {
      if not layout.wishes.has(pair) { fail Rejection.no_request(pair) }
      [:wish(pair, none)]
    }
    :group(group, households) => {
      for id in households { check_household(layout, id) }
      households.map(id => Change.group(id, group))
    }
    :ungroup(id) => {
      check_household(layout, id)
      [:group(id, none)]
    }
    :reserve(table, group) => {
      check_table(layout, table)
      [:reserve(table, group)]
    }
    :release(table) => {
      check_table(layout, table)
      [:reserve(table, none)]
    }
  }
}

// Adds the guests of `other` to a household, and removes `other`.
fn join(layout: Layout, id: Id, other: Id) -> List<Change> {
  claim succeeds == can_join(layout, id, other)
  claim if succeeds {
    every after: Layout {
      if holds_changes(after, layout, result) { is_joined(after, layout, id, other) }
    }
  }

  if id == other { fail Rejection.bad("pair") }
  check_household(layout, id)
  check_household(layout, other)
  first = layout.households[id]
  guests = Guests.of(first.guests + layout.households[other].guests) else fail Rejection.bad("size")
  check_not_pinned(layout, other)

  joined = Household { ..first, guests }
  requests = pass_requests(layout, id, other)
  changes: List<Change> = [
    :household(id, joined),
    :household(other, none),
    :seat(other, none),
    :group(other, none),
  ] + requests

  prove every after: Layout {
    if holds_changes(after, layout, changes) { is_joined(after, layout, id, other) }
  } by {
    prove every slot: Slot {
      changes.has(after.entry(slot)) or after.entry(slot) == layout.entry(slot)
    }

    prove after.entry(:household(id)) == changes[0]
    prove after.entry(:household(other)) == :household(other, none)
    prove after.entry(:seat(other)) == :seat(other, none)
    prove after.entry(:group(other)) == :group(other, none)
    prove every pair: Pair {
      after.entry(:wish(pair)) == :wish(pair, wish_after_join(layout, id, other, pair))
    }
  }

  changes
}

// The newcomers bring their requests with them.
fn pass_requests(layout: Layout, id: Id, other: Id) -> List<Change> {
  proved require id != other
  claim succeeds == requests_agree(layout, id, other)
  claim if succeeds {
    every change in result {
      change is :wish(pair, wish) and wish == wish_after_join(layout, id, other, pair)
    }
  }

  claim if succeeds {
    every pair: Pair {
      wish = wish_after_join(layout, id, other, pair)
      wish == layout.wishes.get(pair) or result.has(:wish(pair, wish))
    }
  }

  var changes = List<Change>()
  for pair, wish in layout.wishes {
    invariant every done, kind in layout.wishes {
      if not _rest.has(done) and done.partner_of(other) is some(partner) {
        changes.has(:wish(done, none))
          and if Pair.of(id, partner) is some(passed) { changes.has(:wish(passed, kind)) }
      }
    }

    third = pair.partner_of(other) else continue
    changes.push(:wish(pair, none))
    if Pair.of(id, third) is some(passed) {
      check_no_opposite(layout, passed, wish)
      changes.push(:wish(passed, wish))
    } else {
      check_no_opposite(layout, pair, :together)  // It's between the two who are being joined.
    }
  }

  changes
}

// Moves a household and its companions.
fn move(layout: Layout, id: Id, to: Id?) -> List<Change> {
  if layout.table_of(id) == to { return [] }
  movable_party(layout, id).map(member => Change.seat(member, to.map(table => Seat { table })))
}

pub fn movable_party(layout: Layout, id: Id) -> List<Id> {
  party = party_of(layout.links(:together), id)
  for member in party { check_not_pinned(layout, member) }
  party
}

// One member's request mustn't quietly cancel another's.
fn check_no_opposite(layout: Layout, pair: Pair, wish: Wish) {
  if layout.wishes.get(pair) is some(earlier) and earlier != wish {
    fail Rejection.contradicts(pair)
  }
}

fn check_not_pinned(layout: Layout, id: Id) {
  if layout.is_pinned(id) { fail Rejection.pinned(id) }
}

pub fn check_table(layout: Layout, id: Id) {
  if not layout.tables.has(id) { fail Rejection.no_table(id) }
}

pub fn check_household(layout: Layout, id: Id) {
  if not layout.households.has(id) { fail Rejection.no_household(id) }
}
