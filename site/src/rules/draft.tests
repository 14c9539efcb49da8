import ./helpers { plate_of }
import ./menu { dishes }

expect ingredients.size == 26 and Set.of(ingredients).size == 26
expect dishes.all(dish => Draft.of(dish.puzzle.plate)?.plate == dish.puzzle.plate)

test "a diner or a meatball that's placed again moves, and a meatball leaves a gap" {
  var draft = Draft.empty(2)
  draft.seat(0, Diner.alba)
  draft.seat(1, Diner.basil)
  draft.seat(2, Diner.alba)
  draft.lay(0, 1, ingredients[1])
  draft.lay(0, 1, meatball(:outer, :alba))
  draft.lay(1, 1, meatball(:right, :basil))
  draft.lay(4, 0, meatball(:left, :alba))
  expect draft.plate == plate_of("""
    .  B  A  .  .  .  .  .
    .  B> .  .  .  .  .  .
    .  .  .  .  A< .  .  .
    """)

  draft.seat(1, none)
  expect draft.plate.seats.filter_map(seat => seat) == [Diner.alba]
}

test "a plate that the kitchen couldn't make is no draft" {
  row = "\n. . . . . . . ."
  text = each(
    "A . . . . . . ." + row,
    "A . . . . . . ." + row.repeat(5),
    "A . . . A . . ." + row.repeat(2),
    "A . . . . . . .\nA^ . . . . . . .\nAv . . . . . . .",
  )
  expect Draft.of(plate_of(text)) is none
}
