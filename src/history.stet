// What has become of a committed plan's households since then, which comparing it with a later plan
// doesn't show. The state keeps the history of the commits since each draft's base.
import server/store
import ./layout { Change, Layout, Pair, slots_of }
import ./names { Id }
import ./trail { Fate, Passed, Trail }

// How a household left the plan. Its id may be another's by now.
pub type Departure =
  | dropped
  | joined(into: Id)  // `into` is where its guests are now, after any later JOINs.

pub type History {
  pub readonly departures: Map<Id, Departure> = Map(),
  pub readonly relied_on: Set<Pair> = Set(),  // As in a Trail.
  // This is always empty. Without it, the last release would refuse to open the saved data.
  unused: Set<Passed> = Set(),
}

pub History is store.Row { departures as "fates", unused as "passed" }

pub fn History.new() -> History { History {} }

pub fn History.is_empty(self) -> Bool { self == History {} }

// A draft's trail in these terms, to compare it with the commits since its base.
pub fn History.of_draft(trail: Trail) -> History {
  var departures = Map<Id, Departure>()
  for id, fate in trail.fates { departures[id] = departure_of(fate) }
  History { departures, relied_on: trail.relied_on }
}

fn departure_of(fate: Fate) -> Departure {
  match fate {
    :replaced => :dropped
    :joined(into) => :joined(into)
  }
}

// The history of one draft's commit. `news` is its changes that weren't already committed.
pub fn History.of_commit(trail: Trail, news: [Change]) -> History {
  slots = slots_of(news)
  var history = History.of_draft(trail)
  history.departures.retain((id, _) => slots.has(:household(id)))
  history.relied_on.extend(trail.passed_pairs())

  // A later commit may use the id again, and then no plan would show the DROP.
  for change in news {
    if change is :household(id, none) and not history.departures.has(id) {
      history.departures[id] = :dropped
    }
  }

  history
}

// This history begins at `base`, and `next` begins where it ends.
pub fn History.followed_by(self, next: History, base: Layout) -> History {
  var history = copy self
  for _, edit departure in history.departures {
    if departure is :joined(into) and next.departures.get(into) is some(later) { departure = later }
  }

  // What's added under a dropped id may be the same people, so a JOIN of it counts as theirs.
  for id, departure in next.departures {
    if base.households.has(id) and history.departures.get(id) is not some(:joined(_)) {
      history.departures[id] = departure
    }
  }

  history.relied_on.add_all(next.relied_on.filter(pair => base.wishes.has(pair)))
  history
}
