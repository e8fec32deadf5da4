// The terms that claims about JOIN use.
part of edits

// Whether its changes can be worked out. They're then checked against the rules, like any edit's.
spec fn can_join(layout: Layout, id: Id, other: Id) -> Bool {
  id != other
    and layout.households.get(id) is some(first)
    and layout.households.get(other) is some(second)
    and first.guests.size + second.guests.size <= 100
    and layout.seats.get(other)?.is_pinned != true
    and requests_agree(layout, id, other)
}

// The two didn't ask to be apart, or ask opposite things of a third.
spec fn requests_agree(layout: Layout, id: Id, other: Id) -> Bool {
  wish_between(layout, id, other) != :apart and every third: Id {
    if wish_between(layout, id, third) is some(one)
        and wish_between(layout, other, third) is some(two) {
      one == two
    }
  }
}

spec fn wish_between(layout: Layout, one: Id, other: Id) -> Wish? {
  layout.wishes.get(try Pair.of(one, other))
}

// The first household has both lists of guests and of requests, and the second is gone. Nothing
// else changes.
spec fn is_joined(after: Layout, before: Layout, id: Id, other: Id) -> Bool {
  before.households.get(id) is some(first)
    and before.households.get(other) is some(second)
    and after.households.get(id) is some(joined)
    and joined.guests == first.guests + second.guests
    and joined.side == first.side
    and joined.is_honored == first.is_honored
    and not after.households.has(other)
    and not after.seats.has(other)
    and not after.groups.has(other)
    and every slot: Slot {
      match slot {
        :household(one) => one == id or one == other or after.entry(slot) == before.entry(slot)
        :seat(one) | :group(one) => one == other or after.entry(slot) == before.entry(slot)
        :table(_) | :reserve(_) => after.entry(slot) == before.entry(slot)
        :wish(pair) => after.wishes.get(pair) == wish_after_join(before, id, other, pair)
      }
    }
}

spec fn wish_after_join(before: Layout, id: Id, other: Id, pair: Pair) -> Wish? {
  if pair.first == other or pair.second == other { return none }
  if pair.first == id and wish_between(before, other, pair.second) is some(wish) { return wish }
  if pair.second == id and wish_between(before, other, pair.first) is some(wish) { return wish }
  before.wishes.get(pair)
}

// From the guests' side: each is still listed, as they were spelled, and nobody new is.
pub proof fn join_loses_nobody(after: Layout, before: Layout, id: Id, other: Id, guest: Guest) {
  require id != other, is_joined(after, before, id, other)
  claim is_listed(guest, after) == is_listed(guest, before)

  prove every one: Id {
    one == id or one == other or after.entry(:household(one)) == before.entry(:household(one))
  }
}

spec fn is_listed(guest: Guest, layout: Layout) -> Bool {
  any _, household in layout.households { household.guests.has(guest) }
}

// Nor does a JOIN seat the newcomers with a household that they asked to be apart from.
pub proof fn join_keeps_apart(after: Layout, before: Layout, id: Id, other: Id, third: Id) {
  require can_join(before, id, other), is_joined(after, before, id, other)
  require plan.is_well_seated(after), wish_between(before, other, third) == :apart
  claim third != id and (after.table_of(id) is none or after.table_of(id) != after.table_of(third))

  if Pair.of(id, third) is some(pair) { prove after.entry(:wish(pair)) == :wish(pair, :apart) }
}
