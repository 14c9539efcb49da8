const every_symbol = """
  A  .  B  .  C  .  .  D
  │  ─  ┘  └  ┐  ┌  ┼  Z
  S  .  A^ B> Cv D< .  .
  """

test "a plate is read from the rim inward, and written back the same" {
  plate = read_plate(every_symbol) else panic("it wasn't read")
  expect plate.seats[2] == Diner.basil and plate.seats[1] is none
  expect plate.slices[0][1] == Tile { under: :link(:outer, :inner) }
  expect plate.slices[3][0] == Tile { under: :meatball(:right, :basil) }
  expect write_plate(plate) == every_symbol
}

expect read_plate("") is none
expect read_plate("A . . . . . . .") is none
expect read_plate("A . . . . . . .\n│ │") is none
expect read_plate("Z . . . . . . .\n│ . . . . . . .") is none
expect read_plate("A . . . . . . .\nA? . . . . . . .") is none

expect read_twist("1+3", 3) == Twist { ring: 2, notches: 3 }
expect read_twist("3-1", 3) == Twist { ring: 0, notches: 7 }
expect ["", "1", "4+1", "0+1", "1+0", "1+8"].all(word => read_twist(word, 3) is none)
