import ./game { Game }
import ./search { solve }
import ./tile { Diner }

expect dishes.size == 20 and Set.of(dishes.map(dish => dish.name)).size == 20

test "every recipe wins its game, and no shorter way exists" {
  set_time_limit(120s)
  for dish in dishes {
    var game = Game(dish.puzzle)
    for twist in dish.puzzle.recipe { expect game.play(twist) }
    expect game.plate.is_everyone_fed()

    :found(way) = solve(dish.puzzle.plate, 1_000_000) else panic("{dish.name} wasn't solved")
    expect way.size == dish.puzzle.par()
  }
}

test "each diner at a plate has one seat and one meatball" {
  for dish in dishes {
    plate = dish.puzzle.plate
    tiles = plate.slices.flat_map(tiles => tiles)
    for diner in Diner.all {
      seats = plate.seats.count(seat => seat == diner)
      meatballs = tiles.count(tile => tile.under is some(:meatball(_, owner)) and owner == diner)
      expect seats <= 1 and meatballs == seats
    }
  }
}
