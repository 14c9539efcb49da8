import ./game { Game }
import ./helpers { fingerprint }
import ./notation { write_plate }
import ./search { solve }
import ./tile { Diner }

expect dishes.size == 20 and Set.of(dishes.map(dish => dish.name)).size == 20

// Scores and games from before dishes had ids were saved under their names.
expect dishes.all(dish => dish.id == dish.name)

test "a dish that only shares a name with one on the menu has no dish after it" {
  expect dish_after(dishes[0]) == dishes[1]
  expect dish_after(Dish { ..dishes[0], id: "another" }) is none
}

test "every recipe wins its game, and no shorter way exists" {
  set_time_limit(120s)
  for dish in dishes {
    var game = Game(dish)
    for done, twist in dish.puzzle.recipe {
      expect dish.puzzle.recipe_from(game.plate) == dish.puzzle.recipe[done..]
      expect game.play(twist)
    }

    expect game.plate.is_everyone_fed()

    :found(way) = solve(dish.puzzle.plate, 1_000_000) else panic("{dish.name} wasn't solved")
    expect way.size == dish.puzzle.par()
  }
}

test "each diner at a plate has one seat and one meatball" {
  for dish in dishes {
    plate = dish.puzzle.plate
    tiles = plate.slices.flat_map(tiles => tiles)
    for diner in Diner.all {
      seats = plate.seats.count(seat => seat == diner)
      meatballs = tiles.count(tile => tile.under is some(:meatball(_, owner)) and owner == diner)
      expect seats <= 1 and meatballs == seats
    }
  }
}

// A best score is saved under the dish's name, so a dish whose plate changes needs a new name.
test "each name on the menu keeps its plate" {
  written = dishes.map(dish => "{dish.name}\n{write_plate(dish.puzzle.plate)}")
  expect fingerprint(written.sorted()) == "9dd672235cb2e496"
}
