// Eating: finished noodles are slurped away, emptied tiles vanish, and the rest slide inward.
import ./noodle { Noodle, follow, is_served }
import ./plate { Plate, Slice, slice_count }
import ./tile { Piece, Tile, gap }

pub fn has_meal(plate: Plate) -> Bool {
  claim terminates
  claim never panics
  claim result == any seat: Slice { is_served(plate, seat) }

  for seat in 0..slice_count {
    if is_served(plate, seat) { return true }
  }

  false
}

// One piece in one place, for the claims below.
data Spot { slice: Slice, ring: Size, piece: Piece }

spec fn holds(plate: Plate, spot: Spot) -> Bool {
  spot.ring < plate.ring_count() and plate.slices[spot.slice][spot.ring].has(spot.piece)
}

spec fn runs_along(noodle: Noodle, spot: Spot) -> Bool {
  any step in noodle.steps {
    step.slice == spot.slice and step.ring == spot.ring and step.piece == spot.piece
  }
}

fn without(plate: Plate, noodle: Noodle) -> Plate {
  require noodle.steps.all(step => step.ring < plate.ring_count())
  claim result.ring_count() == plate.ring_count()
  claim every seat: Slice {
    result.seats[seat] == if seat == noodle.seat { none } else { plate.seats[seat] }
  }

  claim every spot: Spot {
    holds(result, spot) == (holds(plate, spot) and not runs_along(noodle, spot))
  }

  var slices = copy plate.slices, seats = copy plate.seats
  for step in noodle.steps {
    slices[step.slice][step.ring] = slices[step.slice][step.ring].without(step.piece)
  }

  seats[noodle.seat] = none
  Plate { slices, seats }
}

// The plate once every finished noodle has been eaten, and before anything slides.
pub fn slurped(plate: Plate) -> Plate {
  claim terminates
  claim never panics
  claim result.ring_count() == plate.ring_count()

  // Just the diners whose forks reach their own meatballs are fed.
  claim every seat: Slice {
    result.seats[seat] == if is_served(plate, seat) { none } else { plate.seats[seat] }
  }

  // Their noodles go, and every other piece stays where it was, even on the same tile.
  claim every spot: Spot {
    is_eaten = any seat: Slice {
      is_served(plate, seat) and runs_along(follow(plate, seat), spot)
    }

    holds(result, spot) == (holds(plate, spot) and not is_eaten)
  }

  var rest = copy plate
  for seat in 0..slice_count {
    if is_served(plate, seat) { rest = without(rest, follow(plate, seat)) }
  }

  rest
}

fn is_emptied(before: Tile, after: Tile) -> Bool { after.is_gap() and not before.is_gap() }

// How many rings the tile in `ring` slides inward: one for each tile that was emptied inside it.
pub fn slide_distance(before: [Tile], after: [Tile], ring: Size) -> Int {
  require ring <= before.size == after.size
  claim result == range_list(0, ring).count(i => after[i].is_gap() and not before[i].is_gap())

  var distance = 0
  for inner in 0..ring {
    if is_emptied(before[inner], after[inner]) { distance += 1 }
  }

  distance
}

// Closes up one slice, given its tiles from before and after a slurp.
fn closed_up(before: [Tile], after: [Tile]) -> List<Tile> {
  require before.size == after.size
  claim result.size == after.size
  claim result.filter(tile => not tile.is_gap()) == after.filter(tile => not tile.is_gap())
  claim every ring in 0..after.size {
    if not after[ring].is_gap() {
      result[ring - slide_distance(before, after, ring)] == after[ring]
    }
  }

  var tiles = List<Tile>()
  for ring, tile in after {
    invariant tiles.size == ring - slide_distance(before, after, ring)
    invariant every done in 0..ring {
      landing = done - slide_distance(before, after, done)
      if not after[done].is_gap() { 0 <= landing < tiles.size and tiles[landing] == after[done] }
    }

    if not is_emptied(before[ring], tile) { tiles.push(tile) }
  }

  tiles + List.filled(after.size - tiles.size, gap)
}

// The plate after a slurp, and after the slide that follows it.
pub fn cleared(plate: Plate) -> Plate {
  claim terminates
  claim never panics
  spec left = slurped(plate)
  claim result.seats == left.seats and result.ring_count() == plate.ring_count()
  claim if has_meal(plate) { result.hungry_count() < plate.hungry_count() }

  // Each slice has just the tiles that are left in it, in the same order.
  claim every slice: Slice {
    result.slices[slice].filter(tile => not tile.is_gap())
      == left.slices[slice].filter(tile => not tile.is_gap())
  }

  // Each of them has moved in by one ring for each tile that vanished inside it.
  claim every slice: Slice {
    every ring, tile in left.slices[slice] {
      distance = slide_distance(plate.slices[slice], left.slices[slice], ring)
      if not tile.is_gap() { result.slices[slice][ring - distance] == tile }
    }
  }

  rest = slurped(plate)
  slices = List.filled_by(slice_count, slice => closed_up(plate.slices[slice], rest.slices[slice]))
  Plate { slices, seats: rest.seats }
}
