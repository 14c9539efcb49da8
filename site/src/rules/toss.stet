// Tosses a plate together at random. It may not be fit to serve.
import random { Rng }
import ./notation { read_tile }
import ./plate { Plate, slice_count }
import ./tile { Diner, Side, Tile }

pub data Order { ring_count: Int, diner_count: Int }

// Tiles with two pieces are the commonest, since they make for long noodles.
const tile_mix: List<Tile> = "┼ ┼ ┼ Z Z Z S S S │ │ ─ ┘ └ ┐ ┌".words().list().filter_map(read_tile)

pub fn toss(edit rng: Rng, order: Order) -> Plate {
  var slices = List.filled_by(slice_count, _ => {
    List.filled_by(order.ring_count, _ => tile_mix[rng.below(tile_mix.size)])
  })

  var seats = List<Diner?>.filled(slice_count, none)
  var places = List.filled_by(slice_count, slice => slice)
  var hiding_places = copy places
  rng.shuffle(edit places)
  rng.shuffle(edit hiding_places)

  for i, diner in Diner.all[..order.diner_count] {
    seats[places[i]] = diner

    // A meatball is never in the outer ring, and its noodle never points into the center.
    ring = rng.below(order.ring_count - 1)
    sides = Side.all.filter(side => ring > 0 or side != :inner)
    slices[hiding_places[i]][ring] = Tile { under: :meatball(sides[rng.below(sides.size)], diner) }
  }

  Plate { slices, seats }
}
