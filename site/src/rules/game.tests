import random
import ./helpers { plate_of }
import ./plate { Notches, slice_count }
import ./puzzle { Puzzle }
import ./tile { Diner, Piece }
import ./toss { Order, toss }

const sample = """
  A  B  .  .  .  .  .  .
  │  │  .  .  .  .  .  .
  ┘  .  .  B^ .  A^ .  └
  """

fn inner(notches: Int) -> Twist { Twist { ring: 0, notches } }

test "a puzzle's recipe has to feed everyone, by allowed twists, with none to spare" {
  plate = plate_of(sample)
  expect Puzzle.checked(plate, [inner(3), inner(3)])?.par() == 2
  expect Puzzle.checked(plate, [inner(3)]) is none
  expect Puzzle.checked(plate, [inner(1), inner(2), inner(3)]) is none
  expect Puzzle.checked(plate, [inner(3), inner(3), inner(1)]) is none
  expect Puzzle.checked(plate, [Twist { ring: 2, notches: 1 }]) is none
}

test "a twist of any length is one turn, and a refused one is free" {
  puzzle = Puzzle.checked(plate_of(sample), [inner(3), inner(3)]) else panic("no puzzle")
  dish = Dish { id: "Sample", name: "Sample", note: "", puzzle }
  var game = Game(dish)
  expect not game.play(inner(1))
  expect game == Game(dish)
  expect game.play(inner(3)) and game.turns() == 1 and game.plate.hungry_count() == 1
  expect [1, 2, 3, 4, 5].map(turns => puzzle.stars(turns)) == [3, 3, 2, 2, 1]
}

fn pieces_on(plate: Plate) -> List<Piece> {
  plate.slices.flat_map(tiles => tiles.flat_map(tile => tile.pieces()))
}

test "whatever is played, each hungry diner keeps a meatball" (
  seed: u16,
  twists: List<(u8, Notches)>,
) {
  var rng = random.new(seed)
  var plate = toss(edit rng, Order { ring_count: 2 + Int(seed) % 3, diner_count: 4 })
  for (ring, notches) in twists {
    after = after_turn(plate, Twist { ring: Int(ring) % plate.ring_count(), notches }) else continue
    pieces = pieces_on(after)
    for diner in Diner.all {
      expect after.seats.has(diner)
        == pieces.any(piece => piece is :meatball(_, owner) and owner == diner)
    }

    expect (pieces.size == pieces_on(plate).size) == (after.seats == plate.seats)
    plate = after
  }
}

// The chef relies on this, and doesn't look for a dead end until someone has eaten.
test "a twist that feeds nobody can be twisted back" (seed: u16, twists: List<(u8, Notches)>) {
  var rng = random.new(seed)
  var plate = toss(edit rng, Order { ring_count: 2 + Int(seed) % 3, diner_count: 4 })
  for (index, notches) in twists {
    ring = Int(index) % plate.ring_count()
    after = after_turn(plate, Twist { ring, notches }) else continue
    if is_at_rest(plate) and after.seats == plate.seats {
      expect after_turn(after, Twist { ring, notches: slice_count - notches }) == plate
    }

    plate = after
  }
}
