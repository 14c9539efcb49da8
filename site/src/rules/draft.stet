// A plate that the player is cooking. It needn't be fit to serve, and nothing on it is eaten.
import ./notation { noodle_tiles }
import ./plate { Plate, Slice, slice_count }
import ./tile { Diner, Side, Tile, gap }

pub type RingCount = Int where 2 <= it <= 4

pub fn meatball(side: Side, diner: Diner) -> Tile { Tile { under: :meatball(side, diner) } }

// All that a place can take. Links and saves give a tile by its position here, so keep the order.
pub const ingredients: List<Tile> = noodle_tiles.map(entry => entry.1)
  + Diner.all.flat_map(diner => Side.all.map(side => meatball(side, diner)))

// Whose meatball this is, if it's one.
pub fn owner_of(tile: Tile) -> Diner? {
  if tile.under is some(:meatball(_, diner)) { diner } else { none }
}

// Whether the kitchen could have made this plate.
spec fn is_cookable(plate: Plate) -> Bool {
  2 <= plate.ring_count() <= 4
    and (every slice in 0..slice_count {
      every ring in 0..plate.ring_count() { ingredients.has(plate.slices[slice][ring]) }
    })
    // Nobody has two seats, or two meatballs.
    and (every one in 0..slice_count {
      every other in 0..slice_count {
        one == other or plate.seats[one] is none or plate.seats[one] != plate.seats[other]
      }
    })
    and every one in 0..slice_count {
      every other in 0..slice_count {
        every ring in 0..plate.ring_count() {
          every other_ring in 0..plate.ring_count() {
            owner = owner_of(plate.slices[one][ring])
            (one == other and ring == other_ring)
              or owner is none
              or owner != owner_of(plate.slices[other][other_ring])
          }
        }
      }
    }
}

pub type Draft { pub readonly plate: Plate }
  claim is_cookable(@plate)

pub fn Draft.empty(ring_count: RingCount) -> Draft {
  claim result.plate.ring_count() == ring_count
  claim every slice in 0..slice_count {
    result.plate.seats[slice] is none
      and every ring in 0..ring_count { result.plate.slices[slice][ring] == gap }
  }

  slices = List.filled(slice_count, List.filled(ring_count, gap))
  Draft { plate: Plate { slices, seats: List<Diner?>.filled(slice_count, none) } }
}

pub fn Draft.of(plate: Plate) -> Draft? {
  claim (result is not none) == is_cookable(plate)
  claim if result is some(draft) { draft.plate == plate }

  if not (2 <= plate.ring_count() <= 4) { return none }
  for slice in 0..slice_count {
    if is_seated_twice(plate, slice) or has_stray_tile(plate, slice) { return none }
  }

  Draft { plate }
}

fn has_stray_tile(plate: Plate, slice: Slice) -> Bool {
  claim result == any ring in 0..plate.ring_count() {
    not ingredients.has(plate.slices[slice][ring]) or has_twin(plate, slice, ring)
  }

  for ring in 0..plate.ring_count() {
    if not ingredients.has(plate.slices[slice][ring]) or has_twin(plate, slice, ring) {
      return true
    }
  }

  false
}

fn is_seated_twice(plate: Plate, seat: Slice) -> Bool {
  diner = plate.seats[seat] else return false
  for other in 0..slice_count {
    if other != seat and plate.seats[other] == diner { return true }
  }

  false
}

// Whether this place has a meatball, and its owner has another.
fn has_twin(plate: Plate, slice: Slice, ring: Size) -> Bool {
  owner = owner_of(plate.slices[slice][ring]) else return false
  for other in 0..slice_count {
    for other_ring in 0..plate.ring_count() {
      is_elsewhere = other != slice or other_ring != ring
      if is_elsewhere and owner_of(plate.slices[other][other_ring]) == owner { return true }
    }
  }

  false
}

// Seats a diner, who leaves any other seat. With none, it empties the seat.
pub fn Draft.seat(edit self, seat: Slice, diner: Diner?) {
  claim @plate.slices == old @plate.slices and @plate.seats[seat] == diner
  claim every other in 0..slice_count {
    was = (old @plate).seats[other]
    other == seat or @plate.seats[other] == if was == diner { none } else { was }
  }

  var seats = @plate.seats.map(sitter => if sitter == diner { none } else { sitter })
  seats[seat] = diner
  @plate = Plate { slices: copy @plate.slices, seats }
}

// Lays a tile. If it's a meatball, the one that its diner had leaves a gap.
pub fn Draft.lay(edit self, slice: Slice, ring: Size, tile: Tile) {
  require ring < @plate.ring_count() and ingredients.has(tile)
  claim @plate.seats == old @plate.seats and @plate.ring_count() == old @plate.ring_count()
  claim @plate.slices[slice][ring] == tile
  claim every other in 0..slice_count {
    every other_ring in 0..@plate.ring_count() {
      was = (old @plate).slices[other][other_ring]
      has_moved = owner_of(tile) is some(diner) and owner_of(was) == diner
      (other == slice and other_ring == ring)
        or @plate.slices[other][other_ring] == if has_moved { gap } else { was }
    }
  }

  owner = owner_of(tile)
  var slices = @plate.slices.map(
    tiles => tiles.map(lying => if owner is not none and owner_of(lying) == owner {
      gap
    } else {
      lying
    })
  )
  slices[slice][ring] = tile
  @plate = Plate { slices, seats: copy @plate.seats }
}
