import random
import ./helpers { plate_of }
import ./kitchen { Order, toss }
import ./puzzle { feeds_everyone }
import ./turn { is_at_rest }

// A plain search, which keeps whole plates and knows nothing of positions.
fn fewest_turns(start: Plate) -> Int? {
  var seen = Set.of([start]), plates: List<Plate> = [start], turns = 0
  while not plates.is_empty() {
    if plates.any(plate => plate.is_everyone_fed()) { return turns }
    var next = List<Plate>()
    for plate in plates {
      for ring in 0..plate.ring_count() {
        for notches in 1..slice_count {
          after = after_turn(plate, Twist { ring, notches }) else continue
          if not seen.has(after) { next.push(after) }
          seen.add(after)
        }
      }
    }

    plates = next
    turns += 1
  }

  none
}

test "the search agrees with a plain one" {
  var rng = random.new(1), solved = 0, stuck = 0
  for i in 0..150 {
    plate = toss(edit rng, Order { ring_count: 2, diner_count: 1 + i % 3 })
    if not is_at_rest(plate) { continue }
    match solve(plate, 1_000_000) {
      :found(way) => {
        expect feeds_everyone(plate, way) and fewest_turns(plate) == way.size
        solved += 1
      }
      :impossible => {
        expect fewest_turns(plate) is none
        stuck += 1
      }
      :gave_up => panic("two rings can't have that many positions")
    }
  }

  expect solved >= 20 and stuck >= 20
}

test "running out of room isn't mistaken for a dead end" {
  plate = plate_of("""
    A  .  .  .  .  .  .  .
    ─  │  ─  ─  ─  ─  ─  ─
    .  .  .  A^ .  .  .  .
    """)
  expect solve(plate, 5) == :gave_up
  expect solve(plate, 100) == :found([Twist { ring: 0, notches: 5 }, Twist { ring: 1, notches: 7 }])
}
