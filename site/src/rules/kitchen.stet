// Cooks up plates at random.
import random { Rng }
import ./notation { read_tile }
import ./plate { Plate, slice_count }
import ./puzzle { Puzzle }
import ./search { Search, is_right }
import ./tile { Diner, Side, Tile }
import ./turn { is_at_rest }

pub data Order { ring_count: Int, diner_count: Int }

// Tiles with two pieces are the commonest, since they make for long noodles.
const pantry: List<Tile> = "┼ ┼ ┼ Z Z Z S S S │ │ ─ ┘ └ ┐ ┌".words().list().filter_map(read_tile)

pub fn toss(edit rng: Rng, order: Order) -> Plate {
  var slices = List.filled_by(slice_count, _ => {
    List.filled_by(order.ring_count, _ => pantry[rng.below(pantry.size)])
  })

  var seats = List<Diner?>.filled(slice_count, none)
  var places = List.filled_by(slice_count, slice => slice)
  var hiding_places = copy places
  rng.shuffle(edit places)
  rng.shuffle(edit hiding_places)

  for i, diner in Diner.all[..order.diner_count] {
    seats[places[i]] = diner

    // A meatball is never in the outer ring, and its noodle never points into the center.
    ring = rng.below(order.ring_count - 1)
    sides = Side.all.filter(side => ring > 0 or side != :inner)
    slices[hiding_places[i]][ring] = Tile { under: :meatball(sides[rng.below(sides.size)], diner) }
  }

  Plate { slices, seats }
}

const special = Order { ring_count: 3, diner_count: 3 }
const least_par = 4

// A plate that takes longer than this to solve is thrown out, so that nobody waits long.
const patience = 10_000

// Tosses plates until one is worth serving. A seed always leads to the same one.
pub type Cook { rng: Rng, trial: Search? }

pub fn Cook.new(seed: Int) -> Cook { Cook { rng: random.new(seed), trial: none } }

// Does a little more work, and returns none if there's more to do.
pub fn Cook.advance(edit self, effort: Int) -> Puzzle? {
  // A special's par can't be beaten, and is never less than four.
  claim if result is some(puzzle) {
    is_right(:found(puzzle.recipe), puzzle.plate)
      and puzzle.recipe.size == puzzle.par()
      and puzzle.par() >= 4
  }

  if edit @trial is some(search) {
    verdict = try search.advance(effort)
    if verdict is :found(way) and way.size >= least_par { return Puzzle.checked(search.start, way) }
  }

  plate = toss(edit @rng, special)
  @trial = if is_at_rest(plate) { Search(plate, patience) } else { none }
  none
}
