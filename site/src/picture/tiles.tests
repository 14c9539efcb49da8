import ../rules/helpers { plate_of }

test "a tile glides in by as many rings as were emptied inside it" {
  plate = plate_of("""
    .  A  .  .  .  .  .  .
    ─  │  .  .  .  .  .  .
    ┌  ┘  .  .  .  .  .  .
    A^ ─  .  .  .  .  .  .
    """)
  rings = [0.0, 0.65, 1.0].map(progress => {
    scene = Scene { plate, party: plate.seats, motion: :sliding(progress) }
    place_of(scene, slurped(plate), 0, 2).ring
  })

  expect rings[0] == 2.0 and rings[1].is_near(1.0, 0.001) and rings[2] == 0.0
}
