// Why a search that tries the nearest plates first misses nothing. This is only for proofs. It
// speaks of whole plates, and knows nothing of how the search stores them.
import ./plate { Plate, Twist }
import ./turn { after_turn }
import ./ways { played, wins }

// A plate that has been found, and the twists that led to it.
pub spec data Find { plate: Plate, way: List<Twist> }

pub spec fn is_found(finds: [Find], plate: Plate) -> Bool {
  any find in finds { find.plate == plate }
}

spec fn is_within(finds: [Find], plate: Plate, turns: Int) -> Bool {
  any find in finds { find.plate == plate and find.way.size <= turns }
}

pub spec fn has_tried(finds: [Find], plate: Plate, twist: Twist) -> Bool {
  if twist.ring < plate.ring_count() and after_turn(plate, twist) is some(after) {
    is_found(finds, after)
  }
}

spec fn is_explored(finds: [Find], find: Find) -> Bool {
  every twist: Twist {
    if twist.ring < find.plate.ring_count() and after_turn(find.plate, twist) is some(after) {
      is_within(finds, after, find.way.size + 1)
    }
  }
}

// The finds are in order of distance, and those before `next` have been explored.
pub spec fn is_frontier(start: Plate, finds: [Find], next: Int) -> Bool {
  0 <= next <= finds.size
    and is_within(finds, start, 0)
    and (every find in finds { played(start, find.way) == find.plate })
    and (every find in finds { find.plate == start or not find.plate.is_everyone_fed() })
    and (every later in 0..finds.size {
      every earlier in 0..later { finds[earlier].way.size <= finds[later].way.size }
    })
    and (next == finds.size or every find in finds { find.way.size <= finds[next].way.size + 1 })
    and (every i in 0..next { is_explored(finds, finds[i]) })
}

pub proof fn grows(start: Plate, finds: [Find], next: Int, twist: Twist, after: Plate) {
  require is_frontier(start, finds, next) and next < finds.size
  require twist.ring < finds[next].plate.ring_count()
  require after_turn(finds[next].plate, twist) == after and not after.is_everyone_fed()
  claim is_frontier(start, finds + [Find { plate: after, way: finds[next].way + [twist] }], next)
}

pub proof fn moves_on(start: Plate, finds: [Find], next: Int) {
  require is_frontier(start, finds, next) and next < finds.size
  require every twist: Twist { has_tried(finds, finds[next].plate, twist) }
  claim is_frontier(start, finds, next + 1)
}

// Any twists that stop short of the frontier lead to a plate that has been found.
proof fn misses_no_plate(start: Plate, finds: [Find], next: Int, twists: [Twist]) {
  require is_frontier(start, finds, next)
  require next == finds.size or twists.size <= finds[next].way.size
  claim if played(start, twists) is some(plate) { is_within(finds, plate, twists.size) }

  if twists.size > 0 {
    misses_no_plate(start, finds, next, twists[..twists.size - 1])
  }
}

// Someone is hungry at each of those plates, so a way to feed everyone has to go farther.
pub proof fn misses_no_win(start: Plate, finds: [Find], next: Int) {
  require is_frontier(start, finds, next) and not start.is_everyone_fed()
  claim every way: List<Twist> {
    if wins(start, way) { next < finds.size and way.size > finds[next].way.size }
  } by {
    if next == finds.size or way.size <= finds[next].way.size {
      misses_no_plate(start, finds, next, way)
    }
  }
}
