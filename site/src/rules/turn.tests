import ./helpers { plate_of }

const one_notch = Twist { ring: 0, notches: 1 }

test "a slide can finish a second noodle in the same turn" {
  plate = plate_of("""
    A  .  B  .  .  .  .  .
    │  B> .  .  .  .  .  .
    A< ┘  .  .  .  .  .  └
    """)
  expect is_at_rest(plate)
  expect stages(plate, one_notch).map(stage => stage.hungry_count()) == [2, 1, 0]
}

test "a twist that joins two diners is refused, even if it would feed a third" {
  plate = plate_of("""
    A  B  .  .  C  .  .  .
    │  │  .  .  │  .  .  .
    ┘  .  .  C^ .  .  .  └
    """)
  expect stages(plate, one_notch).size == 1
  expect after_turn(plate, one_notch) is none
  expect after_turn(plate, Twist { ring: 0, notches: 2 }) is not none
}

test "a twist is refused if its slide would join two diners" {
  plate = plate_of("""
    A  .  B  C  .  .  .  .
    │  .  └  .  .  .  .  .
    ─  A< ┘  .  .  .  .  └
    """)
  expect stages(plate, one_notch).map(stage => is_tangled(stage)) == [false, true]
  expect after_turn(plate, one_notch) is none
}
