// A layout's parties and tables, in a form that's quick to try seatings in. Each is known by its
// position in its list.
import ./chain { Move }
import ./layout { Layout, Table, party_of }
import ./names { Id }
import ./plan { Load }

pub data Hall {
  parties: List<Party> = [],
  tables: List<Station> = [],              // In table order.
  party_positions: Map<Id, Size> = Map(),  // By household.
}

pub data Party {
  members: List<Id>,
  load: Load = Load {},
  is_honored: Bool = true,    // Whether every member is.
  is_pinned: Bool = false,    // Whether any member is.
  holds_honor: Bool = false,  // Whether its home is a table of honor.
  group: Int? = none,         // The one that every member is in, if a table is reserved for it.
  rivals: List<Size> = [],
  home: Size? = none,
  place: Size? = none,
}

// A table, and who's at it.
pub data Station {
  id: Id,
  table: Table,
  reserved_for: Int? = none,
  load: Load = Load {},
  movable: List<Size> = [],  // The unpinned parties whose home it is, smallest first.
}

// It has these households' parties, in this order. They have to include everyone who's seated.
pub fn Hall.new(layout: Layout, households: [Id]) -> Hall {
  var hall = Hall {}, group_numbers = Map<Id, Int>()
  for id in names.sorted_ids(layout.tables) {
    var station = Station { id, table: layout.tables[id] }
    if layout.reservations.get(id) is some(group) {
      station.reserved_for = group_numbers.get_or_insert(group, group_numbers.size)
    }

    hall.tables.push(station)
  }

  hall.add_parties(layout, households, group_numbers)
  hall
}

fn Hall.add_parties(edit self, layout: Layout, households: [Id], group_numbers: Map<Id, Int>) {
  companions = layout.links(:together)
  var table_positions = Map<Id, Size>()
  for at, station in @tables { table_positions[station.id] = at }

  for household in households {
    if @party_positions.has(household) { continue }
    var party = Party { members: party_of(companions, household) }
    for id in party.members {
      @party_positions[id] = @parties.size
      party.load.add(layout.households[id])
      if not layout.households[id].is_honored { party.is_honored = false }
      if layout.is_pinned(id) { party.is_pinned = true }
    }

    if layout.common_group(party.members) is some(group) { party.group = group_numbers.get(group) }
    if layout.table_of(household) is some(table) {
      party.home = table_positions[table]
      party.holds_honor = layout.tables[table].is_honor
    }

    @parties.push(party)
  }

  for pair, wish in layout.wishes {
    if wish is :apart
        and @party_positions.get(pair.first) is some(one)
        and @party_positions.get(pair.second) is some(other) {
      @parties[one].rivals.push(other)
      @parties[other].rivals.push(one)
    }
  }

  for party in List
      .filled_by(@parties.size, i => Size(i))
      .sorted_by(i => @parties[i].load.total()) {
    home = @parties[party].home else continue
    @put(party, home)
    if not @parties[party].is_pinned { @tables[home].movable.push(party) }
  }
}

// An honored party is offered a place of honor, if the hall has any.
pub fn Hall.is_due_honor(self, party: Size) -> Bool {
  @parties[party].is_honored and @tables.any(station => station.table.is_honor)
}

// Whether a party may sit at a table at all, whoever else is there.
pub fn Hall.admits(self, party: Size, table: Size) -> Bool {
  (guests, station) = (@parties[party], @tables[table])
  if station.reserved_for is some(group) and guests.group != group { return false }
  guests.is_honored or not station.table.is_honor
}

pub fn Hall.has_room(self, party: Size, table: Size) -> Bool {
  station = @tables[table]
  load = station.load.plus(@parties[party].load)
  load.total() <= station.table.chairs
    and load.bride <= station.table.bride_share
    and load.groom <= station.table.groom_share
}

pub fn Hall.has_rival_at(self, party: Size, table: Size) -> Bool {
  @parties[party].rivals.any(rival => @parties[rival].place == table)
}

// Companions who also have to be apart can't sit anywhere.
pub fn Hall.is_own_rival(self, party: Size) -> Bool { @parties[party].rivals.has(party) }

pub fn Hall.put(edit self, party: Size, table: Size) {
  @parties[party].place = table
  @tables[table].load = @tables[table].load.plus(@parties[party].load)
}

pub fn Hall.lift(edit self, party: Size) {
  table = @parties[party].place.take() else panic("only a party that's at a table is lifted")
  @tables[table].load = @tables[table].load.minus(@parties[party].load)
}

pub fn Hall.free_chairs(self) -> Int {
  @tables.sum(station => station.table.chairs - station.load.total())
}

// Returns the moves that take a party from its home to where it has been put.
pub fn Hall.moves_of(self, position: Size) -> List<Move> {
  party = @parties[position]
  to = party.place else panic("a party that was placed has a table")
  party.members.map(household => Move {
    household,
    from: party.home.map(at => @tables[at].id),
    to: @tables[to].id,
  })
}
