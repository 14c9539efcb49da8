// One turn: a twist, and every slurp and slide that follows from it.
import ./noodle { is_sharing }
import ./plate { Plate, Slice, Twist, slice_count }
import ./slurp { cleared, has_meal }

// Whether two diners have hold of the same noodle.
pub fn is_tangled(plate: Plate) -> Bool {
  claim terminates
  claim never panics
  claim result == any seat: Slice { is_sharing(plate, seat) }

  for seat in 0..slice_count {
    if is_sharing(plate, seat) { return true }
  }

  false
}

pub fn is_at_rest(plate: Plate) -> Bool { not is_tangled(plate) and not has_meal(plate) }

// The plate after the twist, and then after each slide, since a slide may finish another noodle.
// It stops as soon as two diners are joined.
pub fn stages(plate: Plate, twist: Twist) -> List<Plate> {
  require twist.ring < plate.ring_count()
  claim terminates
  claim never panics
  claim result.size > 0 and result[0] == plate.twisted(twist)
  claim every i in 1..result.size {
    has_meal(result[i - 1])
      and not is_tangled(result[i - 1])
      and result[i] == cleared(result[i - 1])
  }

  claim is_tangled(result[result.size - 1]) or not has_meal(result[result.size - 1])

  stages_from(plate.twisted(twist))
}

fn stages_from(take twisted: Plate) -> List<Plate> {
  var plates: List<Plate> = [twisted]
  while has_meal(plates[plates.size - 1]) and not is_tangled(plates[plates.size - 1]) {
    invariant plates.size == 1 or plates[plates.size - 1].hungry_count() < plates[0].hungry_count()

    // Each slurp feeds someone, so the chain can't go on forever.
    decreases plates[plates.size - 1].hungry_count()

    plates.push(cleared(plates[plates.size - 1]))
  }

  plates
}

// The plate when the turn is over, or none if it would join two diners at any stage.
pub fn after_turn(plate: Plate, twist: Twist) -> Plate? {
  require twist.ring < plate.ring_count()
  claim terminates
  claim never panics
  spec plates = stages(plate, twist)
  claim (result is none) == plates.any(stage => is_tangled(stage))
  claim if result is some(last) { last == plates[plates.size - 1] and is_at_rest(last) }

  settled(plate.twisted(twist))
}

// How a turn ends depends only on where the rings were let go, which the search relies on.
pub fn settled(take twisted: Plate) -> Plate? {
  claim terminates
  claim never panics
  claim if result is some(last) { is_at_rest(last) }
  claim if result is some(last) and (last.seats == twisted.seats or not has_meal(twisted)) {
    last == twisted
  }

  claim if result is some(last) {
    last == twisted or last.hungry_count() < twisted.hungry_count()
  }

  last = stages_from(twisted).pop() else panic("a turn has at least one stage")
  if is_tangled(last) { none } else { last }
}
