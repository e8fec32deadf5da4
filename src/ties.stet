// Which changes a rebase has to give up together. tie_rules.stet says what's tied in a draft.
import ./layout { Change, Slot }

// For each slot, the others that have to be given up with it.
pub type Ties { followers: Map<Slot, List<Slot>> = Map() }

pub fn Ties.new() -> Ties { Ties {} }

// Whether giving up `leader` gives up `follower` too.
pub spec fn Ties.pulls(self, leader: Slot, follower: Slot) -> Bool {
  @followers.get(leader) is some(followers) and followers.has(follower)
}

pub spec fn Ties.are_tied(self, one: Slot, other: Slot) -> Bool {
  @pulls(one, other) and @pulls(other, one)
}

// Giving up either gives up the other.
pub fn Ties.tie(edit self, one: Slot, other: Slot) {
  claim @are_tied(one, other)
  claim @includes(old self)

  @tie_one_way(one, other)
  @tie_one_way(other, one)
}

// Giving up `leader` gives up `follower`, but `follower` can be given up by itself.
pub fn Ties.tie_one_way(edit self, leader: Slot, follower: Slot) {
  claim @pulls(leader, follower)
  claim @includes(old self)

  @followers.get_or_insert(leader, []).push(follower)
}

spec fn Ties.includes(self, earlier: Ties) -> Bool {
  every leader: Slot {
    every follower: Slot {
      if earlier.pulls(leader, follower) { @pulls(leader, follower) }
    }
  }
}

// Adds every slot that has to be given up with these, however long the chain of ties.
pub fn Ties.add_followers(self, edit slots: Set<Slot>) {
  claim every slot in old slots { slots.has(slot) }
  claim every slot in slots { @has_followers_in(slot, slots) }

  var unvisited = slots.keys()
  while unvisited.pop() is some(slot) {
    invariant every done in slots { unvisited.has(done) or @has_followers_in(done, slots) }

    followers = @followers.get(slot) else continue
    for at, follower in followers {
      invariant every done in slots {
        done == slot or unvisited.has(done) or @has_followers_in(done, slots)
      }

      invariant every done in followers[..at] { slots.has(done) }

      if slots.add(follower) { unvisited.push(follower) }
    }
  }
}

// Whether `slots` has all of the leader's followers.
pub spec fn Ties.has_followers_in(self, leader: Slot, slots: Set<Slot>) -> Bool {
  every follower: Slot {
    if @pulls(leader, follower) { slots.has(follower) }
  }
}

// No change is kept once one that it has to go with is given up.
pub spec fn Ties.hold_in(self, kept: [Change], all: [Change]) -> Bool {
  every one in kept {
    every other in all {
      if @pulls(other.slot(), one.slot()) { kept.has(other) }
    }
  }
}

pub proof fn ties_go_together(
  before: [Change],
  after: [Change],
  all: [Change],
  gone: Set<Slot>,
  ties: Ties,
) {
  require ties.hold_in(before, all)
  require every slot in gone { ties.has_followers_in(slot, gone) }
  require every change in after { before.has(change) and not gone.has(change.slot()) }
  require every change in before { gone.has(change.slot()) or after.has(change) }
  claim ties.hold_in(after, all)
}
