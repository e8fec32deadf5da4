// A move names a household by its id, which may be another family's by the time it's accepted. So a
// suggestion keeps a roll of the guests that it was for.
import sha256
import ./chain { Move }
import ./layout { Guests, Layout }
import ./merge { Draft }
import ./names { Id }

// It has hashes and not names, since a connection may keep a FILL's 20,000 guests for an hour.
pub data Roll { hashes: Set<u64> = Set() }

pub fn Roll.of(moves: [Move], draft: Draft, view: Layout) -> Roll {
  Roll { hashes: Set.of(moves.flat_map(move => hashes_of(move.household, draft, view))) }
}

// Whether each household still has a guest who is on the roll. A move of one that's gone is left to
// the seating rules.
pub fn Roll.recognizes(self, moves: [Move], draft: Draft, view: Layout) -> Bool {
  moves.all(move => {
    not view.households.has(move.household)
      or hashes_of(move.household, draft, view).any(hash => @hashes.has(hash))
  })
}

// A household also goes by the names that the draft's base has for it, which a SET doesn't change.
fn hashes_of(id: Id, draft: Draft, view: Layout) -> List<u64> {
  now = view.households[id].guests
  if not draft.trail.fates.has(id) and draft.base.layout.households.get(id) is some(before) {
    if before.guests != now { return hash_guests(id, now) + hash_guests(id, before.guests) }
  }

  hash_guests(id, now)
}

fn hash_guests(id: Id, guests: Guests) -> List<u64> {
  guests.map(guest => {
    sha256.sha256("{id} {guest.identity()}").be64(0) else panic("a hash has 32 bytes")
  })
}
