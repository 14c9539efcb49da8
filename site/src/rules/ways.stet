// What it means for twists to be a way to feed everyone. This is only for claims, and never runs.
import ./plate { Plate, Twist }
import ./turn { after_turn }

// Where these twists lead, or none if one of them is refused or has no ring to turn.
pub spec fn played(start: Plate, twists: [Twist]) -> Plate? {
  last = twists.last() else return start
  plate = played(start, twists[..twists.size - 1]) else return none
  if last.ring < plate.ring_count() { after_turn(plate, last) } else { none }
}

pub spec fn wins(start: Plate, twists: [Twist]) -> Bool {
  played(start, twists) is some(end) and every seat in end.seats { seat is none }
}

// Twists can be played in two goes.
pub proof fn resumes(start: Plate, twists: [Twist], done: Int, midway: Plate) {
  require 0 <= done <= twists.size and played(start, twists[..done]) == midway
  claim played(midway, twists[done..]) == played(start, twists)

  if done < twists.size { resumes(start, twists[..twists.size - 1], done, midway) }
}

// If twists can all be played, so can the first few.
pub proof fn stops_early(start: Plate, twists: [Twist], done: Int) {
  require 0 <= done <= twists.size and played(start, twists) is not none
  claim played(start, twists[..done]) is not none

  if done < twists.size { stops_early(start, twists[..twists.size - 1], done) }
}

// Twists can be played from the front too.
pub proof fn begins(start: Plate, twists: [Twist]) {
  require twists.size > 0
  claim played(start, twists)
    == if twists[0].ring < start.ring_count() and after_turn(start, twists[0]) is some(next) {
      played(next, twists[1..])
    } else {
      none
    }

  if twists.size > 1 { begins(start, twists[..twists.size - 1]) }
}
