import ./helpers { plate_of }
import ./notation { write_plate }

test "a strand that shares a tile survives, and outer tiles slide in, in order" {
  plate = plate_of("""
    A  .  B  .  .  .  .  .
    │  ┐  ─  │  .  .  .  .
    ┼  ┌  .  .  .  .  .  .
    S  A< .  .  .  .  .  .
    """)
  expect has_meal(plate)
  expect write_plate(slurped(plate)) == """
    .  .  B  .  .  .  .  .
    .  ┐  ─  │  .  .  .  .
    ─  ┌  .  .  .  .  .  .
    ┐  .  .  .  .  .  .  .
    """

  // Nothing vanished in the third and fourth slices, so their tiles stay out over their gaps.
  expect write_plate(cleared(plate)) == """
    .  .  B  .  .  .  .  .
    .  .  ─  │  .  .  .  .
    ─  ┐  .  .  .  .  .  .
    ┐  ┌  .  .  .  .  .  .
    """
}

test "two diners can slurp at once, from the same tile" {
  plate = plate_of("""
    A  B  .  .  .  .  .  .
    ┼  ┘  .  .  .  .  .  B>
    A^ │  .  .  .  .  .  .
    """)
  expect write_plate(cleared(plate)) == """
    .  .  .  .  .  .  .  .
    .  .  .  .  .  .  .  .
    .  │  .  .  .  .  .  .
    """
}

test "nothing is eaten when a fork reaches the wrong meatball" {
  plate = plate_of("""
    A  B  .  .  .  .  .  .
    │  │  .  .  .  .  .  .
    B^ A^ .  .  .  .  .  .
    """)
  expect not has_meal(plate)
  expect cleared(plate) == plate
}
