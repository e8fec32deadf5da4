// Members send random commands, and these tests follow the people through each COMMIT and REBASE.
// A name such as "p7 s31" is one spelling of person p7, which the server has no way to know.
import random
import ./helpers { send_as, state_after }
import ./layout { Household, Layout, Pair }
import ./names { Guest, Id }
import ./state { State }

// What a COMMIT or a REBASE had to combine, and what it made of them.
data Meeting { base: Layout, mine: Layout, theirs: Layout, result: Layout, asked: Set<Feud> }

// The heads of two households, when a member asked to keep them apart.
type Feud = (Text, Text)

type Committee { rng: random.Rng, last_number: Int = 0, asked: Set<Feud> = Set() }

fn Committee.fresh_number(edit self) -> Int {
  @last_number += 1
  @last_number
}

fn Committee.new_person(edit self) -> Text { "p{@fresh_number()} s0" }

fn Committee.new_household(edit self) -> Text {
  "ADD HOUSEHOLD h{@fresh_number()} bride: {@new_person()}"
}

// Corrects every name, and may add someone.
fn Committee.correction(edit self, id: Str, household: Household) -> Text {
  spelling = @fresh_number()
  var guests = household.guests.map(guest => "{person_of(guest)} s{spelling}")
  if @rng.below(4) == 0 { guests.push(@new_person()) }
  "SET HOUSEHOLD {id} bride: {guests.join("; ")}"
}

fn Committee.any_id(edit self, view: Layout) -> Id {
  copy view.households.key_at(@rng.below(view.households.size))
}

fn Committee.new_request(edit self, view: Layout) -> Text {
  (one, other) = (@any_id(view), @any_id(view))
  @asked.add((head_of(view.households[one]), head_of(view.households[other])))
  "APART {one} {other}"
}

fn Committee.next_line(edit self, view: Layout) -> Text {
  if view.households.size < 3 { return @new_household() }
  (one, other) = (@any_id(view), @any_id(view))
  match @rng.below(26) {
    0..=3 => "JOIN {one} {other}"
    4..=6 => @correction(one, view.households[one])
    7..=8 => @new_household()
    9 => "DROP HOUSEHOLD {one}"
    10..=13 => "SEAT {one} t{@rng.below(3)}"
    14..=17 => "COMMIT"
    18..=19 => "REBASE"
    20..=22 if not view.wishes.is_empty() =>
      "DROP REQUEST {view.wishes.key_at(@rng.below(view.wishes.size)).words()}"
    else => @new_request(view)
  }
}

// Commits a hall where many households have asked to be apart.
fn Committee.new_hall(edit self) -> State {
  tables = List.filled_by(3, i => "ADD TABLE t{i} 6")
  households = List.filled_by(5, _ => @new_household())
  var state = state_after(tables + households)
  for _ in 0..8 {
    _ = send_as(edit state, "ada", @new_request(state.view("ada")))
  }

  expect send_as(edit state, "ada", "COMMIT") == "OK 1"
  state
}

// Members get in each other's way most while a hall is new, so only the first has a long session.
fn random_meetings(seed: u64) -> List<Meeting> {
  var committee = Committee { rng: random.new(seed) }, meetings = List<Meeting>()
  for steps in [150, 30, 30, 30, 30, 30] {
    var state = committee.new_hall()
    for _ in 0..steps {
      if committee.take_step(edit state) is some(meeting) { meetings.push(meeting) }
    }
  }

  meetings
}

fn Committee.take_step(edit self, edit state: State) -> Meeting? {
  member = ["ada", "bola", "chidi"][@rng.below(3)]
  (draft, latest) = (state.draft(member), state.latest())
  (base, mine) = (draft.base.layout, draft.view())
  line = @next_line(mine)
  reply = send_as(edit state, member, line)
  if line is not "COMMIT" | "REBASE" or reply.ends_with("ERR conflict") { return none }
  Meeting { base, mine, theirs: latest.layout, result: state.view(member), asked: @asked }
}

fn person_of(guest: Guest) -> Text { copy guest.name.cut(' ').0 }

// No JOIN or correction changes who comes first in a household.
fn head_of(household: Household) -> Text { person_of(household.guests[0]) }

fn people_in(layout: Layout) -> Set<Text> {
  Set.of(layout.households.values().flat_map(home => home.guests.map(guest => person_of(guest))))
}

test "however drafts meet, nobody is lost, has two places or is put back on the list" (seed: u64) {
  set_time_limit(120s)
  for meeting in random_meetings(seed) {
    (listed, theirs) = (people_in(meeting.result), people_in(meeting.theirs))
    expect listed.size == meeting.result.guest_count()
    expect people_in(meeting.mine).intersection(theirs).difference(listed).keys() == []
    expect people_in(meeting.base).difference(theirs).intersection(listed).keys() == []
  }
}

// Returns the request that keeps each feud apart, for those that have one.
fn requests_for(feuds: Set<Feud>, layout: Layout) -> Map<Feud, Pair> {
  var homes = Map<Text, Id>(), requests = Map<Feud, Pair>()
  for id, household in layout.households {
    for guest in household.guests { homes[person_of(guest)] = id }
  }

  for feud in feuds {
    pair = Pair.of(homes.get(feud.0) else continue, homes.get(feud.1) else continue) else continue
    if layout.wishes.has(pair) { requests[feud] = pair }
  }

  requests
}

test "however drafts meet, a request that both have stays, and there's none that nobody made" (
  seed: u64,
) {
  set_time_limit(120s)
  for meeting in random_meetings(seed) {
    (mine, theirs) =
      (requests_for(meeting.asked, meeting.mine), requests_for(meeting.asked, meeting.theirs))
    kept = requests_for(meeting.asked, meeting.result)
    expect mine.keys().filter(feud => theirs.has(feud) and not kept.has(feud)) == []
    expect Set.of(kept.values()) == Set.of(meeting.result.wishes.keys())
  }
}
