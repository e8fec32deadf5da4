// What a suggested chain of moves may do. Every suggestion passes through here before it's shown,
// and again when it's accepted, so the search itself needn't be trusted.
import ./layout { Change, Layout, Seat, Slot }
import ./names { Id }

pub data Move { household: Id, from: Id?, to: Id }

// Returns none unless each move may be made in this layout. Whether everyone then fits is up to
// plan.stet.
pub fn changes_for(before: Layout, moves: [Move]) -> List<Change>? {
  claim if result is some(changes) { is_considerate(before, before.changed_by(changes)) }
  claim if result is some(changes) { makes_just(moves, before, before.changed_by(changes)) }
  claim if result is some(changes) {
    every change in changes { change is :seat(_, _) }
  }

  if not moves.all(move => move.is_allowed(before)) or not agree(moves) { return none }

  changes = moves.map(move => Change.seat(move.household, Seat { table: move.to }))

  proof if before.changed_by(changes) returns after {
    changes_make_the_moves(before, after, changes, moves)
  }

  changes
}

fn Move.is_allowed(self, before: Layout) -> Bool {
  if before.table_of(@household) != @from or before.is_pinned(@household) { return false }
  if @from is some(from) and is_honor(before, from) { is_honor(before, @to) } else { true }
}

// A FILL can have a move for every household, which is too many to compare in pairs.
fn agree(moves: [Move]) -> Bool {
  claim result == every move in moves { not move.is_contradicted_by(moves) }

  tables = Map.of(moves, move => (copy move.household, copy move.to))
  moves.all(move => tables.get(move.household) == move.to)
}

spec fn Move.is_contradicted_by(self, moves: [Move]) -> Bool {
  moves.any(other => other.household == @household and other.to != @to)
}

fn is_honor(before: Layout, table: Id) -> Bool { before.tables.get(table)?.is_honor else false }

// Each household goes from and to the tables that its move names, and nobody else's seat changes.
pub spec fn makes_just(moves: [Move], before: Layout, after: Layout) -> Bool {
  (every move in moves {
    before.seats.get(move.household)?.table == move.from
      and after.seats.get(move.household)?.table == move.to
  })
    and every id: Id {
      moves.any(move => move.household == id) or after.seats.get(id) == before.seats.get(id)
    }
}

// Only seats change, so no household is split. Nobody loses a seat, a pin or a place of honor.
pub spec fn is_considerate(before: Layout, after: Layout) -> Bool {
  (every slot: Slot { slot is :seat(_) or after.entry(slot) == before.entry(slot) })
    and every id, seat in before.seats { keeps_place(before, seat, after.seats.get(id)) }
}

spec fn keeps_place(before: Layout, seat: Seat, after: Seat?) -> Bool {
  after is some(new_seat)
    and (if seat.is_pinned { new_seat == seat })
    and (if before.tables.get(seat.table)?.is_honor == true {
      before.tables.get(new_seat.table)?.is_honor == true
    })
}

proof fn changes_make_the_moves(before: Layout, after: Layout, changes: [Change], moves: [Move]) {
  require layout.holds_changes(after, before, changes)
  require changes.size == moves.size
  require every i, move in moves { changes[i] == :seat(move.household, Seat { table: move.to }) }
  require every move in moves {
    move.is_allowed(before) and not move.is_contradicted_by(moves)
  }

  claim makes_just(moves, before, after)

  prove every i, move in moves { after.seats.get(move.household)?.table == move.to } by {
    prove changes[i].slot() == :seat(move.household)
  }

  prove every id: Id {
    moves.any(move => move.household == id) or after.seats.get(id) == before.seats.get(id)
  } by {
    prove after.entry(:seat(id)) == layout.last_change(changes, :seat(id), before.entry(:seat(id)))
  }
}
