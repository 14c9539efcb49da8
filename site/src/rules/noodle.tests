import ./helpers { plate_of }

fn places(noodle: Noodle) -> List<(Int, Int)> {
  noodle.steps.map(step => (Int(step.slice), Int(step.ring)))
}

test "a noodle winds round past the top, and crosses itself" {
  plate = plate_of("""
    A  .  .  .  .  .  .  .
    │  .  .  .  .  .  .  .
    ┼  A< .  .  .  .  .  ┌
    ┘  .  .  .  .  .  .  └
    """)
  noodle = follow(plate, 0)
  expect places(noodle) == [(0, 2), (0, 1), (0, 0), (7, 0), (7, 1), (0, 1), (1, 1)]
  expect noodle.ending == :meatball(:alba)
  expect is_served(plate, 0)
}

test "someone else's meatball is no meal, and a gap breaks a noodle" {
  plate = plate_of("""
    A  .  B  .  .  .  .  .
    │  .  │  .  .  .  .  .
    B^ .  .  .  .  .  .  .
    A^ .  B^ .  .  .  .  .
    """)
  expect follow(plate, 0).ending == :meatball(:basil)
  expect follow(plate, 2).ending == :loose
  expect not is_served(plate, 0) and not is_served(plate, 2)
  expect not is_sharing(plate, 0)
}

test "two forks share a noodle, even if one has to reach in for it" {
  plate = plate_of("""
    A  .  B  .  C  .  .  .
    │  .  .  .  └  ┘  .  .
    └  ─  ┘  .  .  .  .  .
    """)
  expect follow(plate, 0).ending == :fork(2) and follow(plate, 2).ending == :fork(0)

  // Cleo's noodle comes out at an empty seat.
  expect follow(plate, 4).ending == :loose
}
