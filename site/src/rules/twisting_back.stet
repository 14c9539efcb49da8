// A way to finish that takes no search. Until someone eats, any twist can be twisted back.
import ./game { Game }
import ./plate { Notches, Plate, Twist, slice_count }
import ./turn { after_turn, is_at_rest, settled }
import ./ways { played, wins }

// Twists back to the recipe, and then follows it.
pub fn way_by_twisting_back(game: Game) -> List<Twist> {
  claim result.size <= game.dish.puzzle.par() + game.turns()
  claim if not game.has_anyone_eaten() { wins(game.plate, result) }

  spec start = game.dish.puzzle.plate
  var way = copy game.dish.puzzle.recipe
  for done, twist in game.twists {
    invariant way.size <= game.dish.puzzle.par() + done
    invariant played(start, game.twists[..done]) is some(plate) and is_on_course(start, plate, way)

    proof ways.stops_early(start, game.twists, done + 1)
    proof if played(start, game.twists[..done]) is some(plate) {
      stays_on_course(start, plate, way, twist)
    }

    way = way_after(way, twist)
  }

  way
}

// What's left of a way after a twist that fed nobody. A twist of the ring that the way begins with
// counts toward it, so a player who follows the way has just the rest of it left.
fn way_after(way: [Twist], twist: Twist) -> List<Twist> {
  claim result.size <= way.size + 1
  claim if way.first() == twist { result == way[1..] }

  is_same_ring = way.first()?.ring == twist.ring
  (wanted, rest) = if is_same_ring { (way[0].notches, way[1..]) } else { (0, way) }
  notches = Notches.of((wanted - twist.notches).floor_mod(slice_count)) else return rest
  [Twist { ring: twist.ring, notches }] + rest
}

// Either someone has eaten since the start, or this way feeds everyone.
spec fn is_on_course(start: Plate, plate: Plate, way: [Twist]) -> Bool {
  plate.hungry_count() < start.hungry_count()
    or (plate.seats == start.seats and is_at_rest(plate) and wins(plate, way))
}

proof fn stays_on_course(start: Plate, plate: Plate, way: [Twist], twist: Twist) {
  require is_on_course(start, plate, way) and twist.ring < plate.ring_count()
  claim if after_turn(plate, twist) is some(after) {
    is_on_course(start, after, way_after(way, twist))
  }

  if is_at_rest(plate) and wins(plate, way) and after_turn(plate, twist) == plate.twisted(twist) {
    still_wins(plate, way, twist)
  }
}

proof fn still_wins(plate: Plate, way: [Twist], twist: Twist) {
  require is_at_rest(plate) and wins(plate, way) and twist.ring < plate.ring_count()
  require after_turn(plate, twist) == plate.twisted(twist)
  claim wins(plate.twisted(twist), way_after(way, twist))

  (left, turned) = (way_after(way, twist), plate.twisted(twist))
  if way.first() == twist {
    ways.begins(plate, way)
  } else {
    ways.begins(turned, left)
    twists_add_up(plate, twist, left[0])
    if way.first()?.ring == twist.ring {
      // The two twists together make the one that the way began with.
      prove turned.twisted(left[0]) == plate.twisted(way[0])
      prove after_turn(turned, left[0]) == after_turn(plate, way[0])
      ways.stops_early(plate, way, 1)
      prove after_turn(plate, way[0]) returns _
      prove left[1..] == way[1..]
    } else {
      // Twisting back gives the plate from before, on which nobody eats or is joined.
      prove identical(turned.twisted(left[0]), plate)
      prove left[1..] == way
    }
  }
}

proof fn twists_add_up(plate: Plate, first: Twist, second: Twist) {
  require first.ring == second.ring < plate.ring_count()

  spec sum = Notches.of((first.notches + second.notches) % slice_count)
  claim plate.twisted(first).twisted(second)
    == if sum is some(notches) { plate.twisted(Twist { ..first, notches }) } else { plate }
}
