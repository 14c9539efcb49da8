import ./helpers { plate_of }
import ./notation { write_plate }

const sample = """
  A  .  .  .  .  .  .  .
  │  .  .  .  .  .  ┐  ┼
  A^ ─  .  .  .  .  .  .
  """

test "a twist carries one ring clockwise, round past the top" {
  expect write_plate(plate_of(sample).twisted(Twist { ring: 1, notches: 2 })) == """
    A  .  .  .  .  .  .  .
    ┐  ┼  │  .  .  .  .  .
    A^ ─  .  .  .  .  .  .
    """
}

test "a fork reaches in to the outermost tile" {
  plate = plate_of(sample)
  expect plate.fork_ring(0) == 1
  expect plate.fork_ring(1) == 0
  expect plate.fork_ring(2) is none
}
