// Members send random commands, and these tests follow the people through each COMMIT and REBASE.
// A name such as "p7 s31" is one spelling of person p7, which the server has no way to know.
import random
import ./helpers { send_as, state_after }
import ./layout { Household, Layout, Pair }
import ./names { Guest, Id }
import ./state { State }

// What a COMMIT or a REBASE had to combine, and what it made of them.
data Meeting {
  base: Layout,
  mine: Layout,
  theirs: Layout,
  result: Layout,
  gave_up: Bool,  // Whether the reply listed any change.
  asked: Set<Feud>,
  withdrawn: Set<Feud>,
}

// The heads of two households, when a member asked to keep them apart.
type Feud = (Text, Text)

type Committee {
  rng: random.Rng,
  last_number: Int = 0,
  asked: Set<Feud> = Set(),
  withdrawn: Set<Feud> = Set(),
}

fn Committee.fresh_number(edit self) -> Int {
  @last_number += 1
  @last_number
}

fn Committee.new_person(edit self) -> Text { "p{@fresh_number()} s0" }

// There are few ids, so they're often used again.
fn Committee.new_household(edit self, view: Layout) -> Text {
  free = List.filled_by(6, i => "h{i}").filter(id => not view.households.has(id))
  id = @rng.choice(free) else "h{@fresh_number() + 6}"
  "ADD HOUSEHOLD {id} bride: {@new_person()}"
}

// Corrects every name, and may add someone.
fn Committee.correction(edit self, id: Str, household: Household) -> Text {
  spelling = @fresh_number()
  var guests = household.guests.map(guest => "{person_of(guest)} s{spelling}")
  if @rng.below(4) == 0 { guests.push(@new_person()) }
  "SET HOUSEHOLD {id} bride: {guests.join("; ")}"
}

fn Committee.any_id(edit self, view: Layout) -> Id {
  copy view.households.key_at(@rng.below(view.households.size))
}

fn Committee.new_request(edit self, view: Layout) -> Text {
  (one, other) = (@any_id(view), @any_id(view))
  @asked.add((head_of(view.households[one]), head_of(view.households[other])))
  "APART {one} {other}"
}

fn Committee.withdrawal(edit self, view: Layout) -> Text {
  dropped = view.wishes.key_at(@rng.below(view.wishes.size))
  for one in view.households[dropped.first].guests {
    for other in view.households[dropped.second].guests {
      @withdrawn.extend([(person_of(one), person_of(other)), (person_of(other), person_of(one))])
    }
  }

  "DROP REQUEST {dropped.words()}"
}

fn Committee.next_line(edit self, view: Layout) -> Text {
  if view.households.size < 3 { return @new_household(view) }
  (one, other) = (@any_id(view), @any_id(view))
  match @rng.below(29) {
    0..=3 => "JOIN {one} {other}"
    4..=6 => @correction(one, view.households[one])
    7..=9 => @new_household(view)
    10 => "DROP HOUSEHOLD {one}"
    11..=14 => "SEAT {one} t{@rng.below(3)}"
    15 => "{["PIN", "UNPIN", "UNSEAT"][@rng.below(3)]} {one}"
    16 => "GROUP g{@rng.below(2)} {one}"
    17..=20 => "COMMIT"
    21..=22 => "REBASE"
    23..=25 if not view.wishes.is_empty() => @withdrawal(view)
    else => @new_request(view)
  }
}

// Commits a hall where many households have asked to be apart.
fn Committee.new_hall(edit self) -> State {
  var state = state_after(["ADD TABLE t0 6", "ADD TABLE t1 6", "ADD TABLE t2 6"])
  for _ in 0..5 {
    expect send_as(edit state, "ada", @new_household(state.view("ada"))) == "OK"
  }

  for _ in 0..8 {
    _ = send_as(edit state, "ada", @new_request(state.view("ada")))
  }

  expect send_as(edit state, "ada", "COMMIT") == "OK 1"
  state
}

// Members get in each other's way most while a hall is new, so only the first has a long session.
fn random_meetings(seed: u64) -> List<Meeting> {
  var committee = Committee { rng: random.new(seed) }, meetings = List<Meeting>()
  for steps in [150, 30, 30, 30, 30, 30] {
    var state = committee.new_hall()
    for _ in 0..steps {
      if committee.take_step(edit state) is some(meeting) { meetings.push(meeting) }
    }
  }

  meetings
}

fn Committee.take_step(edit self, edit state: State) -> Meeting? {
  member = ["ada", "bola", "chidi"][@rng.below(3)]
  (draft, latest) = (state.draft(member), state.latest())
  (base, mine) = (draft.base.layout, draft.view())
  line = @next_line(mine)
  reply = send_as(edit state, member, line)
  if line is not "COMMIT" | "REBASE" or reply.ends_with("ERR conflict") { return none }
  (result, gave_up) = (state.view(member), reply.starts_with("* "))
  Meeting {
    base,
    mine,
    theirs: latest.layout,
    result,
    gave_up,
    asked: @asked,
    withdrawn: @withdrawn,
  }
}

fn person_of(guest: Guest) -> Text { copy guest.name.cut(' ').0 }

// No JOIN or correction changes who comes first in a household.
fn head_of(household: Household) -> Text { person_of(household.guests[0]) }

fn people_in(layout: Layout) -> Set<Text> {
  Set.of(layout.households.values().flat_map(home => home.guests.map(guest => person_of(guest))))
}

test "however drafts meet, nobody is lost, has two places or is put back on the list" (seed: u64) {
  set_time_limit(120s)
  for meeting in random_meetings(seed) {
    (listed, theirs) = (people_in(meeting.result), people_in(meeting.theirs))
    expect listed.size == meeting.result.guest_count()
    expect people_in(meeting.mine).intersection(theirs).difference(listed).keys() == []
    expect people_in(meeting.base).difference(theirs).intersection(listed).keys() == []
  }
}

// Returns the request that keeps each feud apart, for those that have one.
fn requests_for(feuds: Set<Feud>, layout: Layout) -> Map<Feud, Pair> {
  var homes = Map<Text, Id>(), requests = Map<Feud, Pair>()
  for id, household in layout.households {
    for guest in household.guests { homes[person_of(guest)] = id }
  }

  for feud in feuds {
    pair = Pair.of(homes.get(feud.0) else continue, homes.get(feud.1) else continue) else continue
    if layout.wishes.has(pair) { requests[feud] = pair }
  }

  requests
}

test "however drafts meet, a request that both have stays, and there's none that nobody made" (
  seed: u64,
) {
  set_time_limit(120s)
  for meeting in random_meetings(seed) {
    (mine, theirs) =
      (requests_for(meeting.asked, meeting.mine), requests_for(meeting.asked, meeting.theirs))
    kept = requests_for(meeting.asked, meeting.result)

    // A JOIN can bring two people under someone else's request, which doesn't make it theirs.
    standing = requests_for(meeting.asked.difference(meeting.withdrawn), meeting.base).keys()
    expect standing.filter(feud => mine.has(feud) and theirs.has(feud) and not kept.has(feud)) == []
    expect Set.of(kept.values()) == Set.of(meeting.result.wishes.keys())
  }
}

// Returns each household's seat and pin, or else its group, by its head.
fn details_by_head(layout: Layout, is_seat: Bool) -> Map<Text, Text> {
  Map.of_pairs(layout.households.map((id, household) => {
    seat = "{layout.table_of(id) else "-"} {layout.is_pinned(id)}"
    (head_of(household), if is_seat { seat } else { "{layout.groups.get(id) else "-"}" })
  }))
}

test "however drafts meet, a household has just the seat and the group that were meant for it" (
  seed: u64,
) {
  set_time_limit(120s)
  for meeting in random_meetings(seed) {
    for (is_seat, blank) in [(true, "- false"), (false, "-")] {
      [base, mine, theirs, result] = [
        meeting.base,
        meeting.mine,
        meeting.theirs,
        meeting.result,
      ].map(layout => details_by_head(layout, is_seat)) else panic("there are four")
      for head, detail in result {
        committed = theirs.get(head) else blank
        if mine.get(head) is some(drafted) and drafted != (base.get(head) else blank) {
          expect detail == drafted or (meeting.gave_up and detail == committed)
        } else {
          expect (head, detail) == (head, committed)
        }
      }
    }
  }
}
