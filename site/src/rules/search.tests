import random
import ./helpers { plate_of }
import ./puzzle { feeds_everyone }
import ./toss { Order, toss }
import ./turn { is_at_rest }

// A plain search, which keeps whole plates and knows nothing of positions.
fn fewest_turns(start: Plate) -> Int? {
  var seen = Set.of([start]), plates: List<Plate> = [start], turns = 0
  while not plates.is_empty() {
    if plates.any(plate => plate.is_everyone_fed()) { return turns }
    var next = List<Plate>()
    for plate in plates {
      for ring in 0..plate.ring_count() {
        for notches in 1..slice_count {
          after = after_turn(plate, Twist { ring, notches }) else continue
          if not seen.has(after) { next.push(after) }
          seen.add(after)
        }
      }
    }

    plates = next
    turns += 1
  }

  none
}

test "the search agrees with a plain one" {
  var rng = random.new(1), solved = 0, stuck = 0
  for i in 0..150 {
    plate = toss(edit rng, Order { ring_count: 2, diner_count: 1 + i % 3 })
    if not is_at_rest(plate) { continue }
    match solve(plate, 1_000_000) {
      :found(way) => {
        expect feeds_everyone(plate, way) and fewest_turns(plate) == way.size
        solved += 1
      }
      :impossible => {
        expect fewest_turns(plate) is none
        stuck += 1
      }
      :gave_up => panic("two rings can't have that many positions")
    }
  }

  expect solved >= 20 and stuck >= 20
}

// Twists at random until only this many are hungry, which leaves gaps and half-eaten tiles.
fn half_eaten(edit rng: random.Rng, order: Order, hungry: Int) -> Plate? {
  var plate = toss(edit rng, order)
  for _ in 0..300 {
    if is_at_rest(plate) and plate.hungry_count() == hungry { return plate }
    twist = Twist { ring: rng.below(order.ring_count), notches: rng.between(1, slice_count - 1) }
    plate = after_turn(plate, twist) else continue
  }

  none
}

test "it also agrees on larger plates, with more diners, and partway through a game" {
  set_time_limit(180s)
  (ring_count, diner_count, hungry) =
    each((2, 4, 4), (2, 4, 2), (3, 3, 3), (3, 4, 2), (3, 3, 1), (4, 4, 2), (4, 3, 1))
  var rng = random.new(2), solved = 0, stuck = 0
  for _ in 0..200 {
    if solved == 4 and stuck == 4 { break }
    plate = half_eaten(edit rng, Order { ring_count, diner_count }, hungry) else continue

    // The plain search is slow, so it gets four plates of each verdict, and none that's huge.
    match solve(plate, 20_000) {
      :found(way) if solved < 4 => {
        expect feeds_everyone(plate, way) and fewest_turns(plate) == way.size
        solved += 1
      }
      :impossible if stuck < 4 => {
        expect fewest_turns(plate) is none
        stuck += 1
      }
      else => {}
    }
  }

  expect solved == 4 and stuck == 4
}

test "a search that's asked again gives the same verdict" {
  var rng = random.new(3)
  for _ in 0..40 {
    plate = half_eaten(edit rng, Order { ring_count: 2, diner_count: 2 }, 1) else continue
    var search = Search(plate, 1000)
    verdict = search.advance(1000)
    expect verdict is not none and search.advance(1000) == verdict
  }
}

test "running out of room isn't mistaken for a dead end" {
  plate = plate_of("""
    A  .  .  .  .  .  .  .
    ─  │  ─  ─  ─  ─  ─  ─
    .  .  .  A^ .  .  .  .
    """)
  expect solve(plate, 5) == :gave_up
  expect solve(plate, 100) == :found([Twist { ring: 0, notches: 5 }, Twist { ring: 1, notches: 7 }])
}
