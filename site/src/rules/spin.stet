// How far every ring has turned, kept in one number so that the search can remember a great many.
import ./plate { Plate, Slice, Twist, slice_count }

// It has an octal digit for each ring, and the inner ring's is the lowest.
pub type Spin = Int where it >= 0

pub spec fn digit(spin: Int, ring: Int) -> Int {
  claim if spin >= 0 { 0 <= result < slice_count }
  claim if spin == 0 { result == 0 }

  if ring <= 0 { spin % slice_count } else { digit(spin / slice_count, ring - 1) }
}

fn notches_of(spin: Spin, ring: Size) -> Slice {
  claim result == digit(spin, ring)

  var rest = spin
  for passed in 0..ring {
    invariant digit(rest, ring - passed) == digit(spin, ring)

    rest /= slice_count
  }

  rest % slice_count
}

pub spec fn is_twisted(before: Int, twist: Twist, after: Int) -> Bool {
  every ring: Size {
    moved = if ring == twist.ring { twist.notches } else { 0 }
    digit(after, ring) == (digit(before, ring) + moved) % slice_count
  }
}

pub fn spin_after(spin: Spin, twist: Twist) -> Spin {
  claim is_twisted(spin, twist, result)
  decreases twist.ring

  (outer, inner) = (spin / slice_count, spin % slice_count)
  if twist.ring == 0 {
    return outer * slice_count + (inner + twist.notches) % slice_count
  }

  spin_after(outer, Twist { ..twist, ring: twist.ring - 1 }) * slice_count + inner
}

// The plate with its rings turned, and nothing eaten.
pub fn spun(base: Plate, spin: Spin) -> Plate {
  claim terminates
  claim never panics
  claim result.seats == base.seats and result.ring_count() == base.ring_count()
  claim every slice in 0..slice_count {
    every ring in 0..base.ring_count() {
      result.slices[slice][ring]
        == base.slices[(slice + slice_count - digit(spin, ring)) % slice_count][ring]
    }
  }

  var plate = copy base
  for ring in 0..base.ring_count() {
    invariant plate.seats == base.seats and plate.ring_count() == base.ring_count()
    invariant every slice in 0..slice_count {
      every other in 0..base.ring_count() {
        moved = if other < ring { digit(spin, other) } else { 0 }
        plate.slices[slice][other]
          == base.slices[(slice + slice_count - moved) % slice_count][other]
      }
    }

    notches = notches_of(spin, ring)
    if notches > 0 { plate = plate.twisted(Twist { ring, notches }) }
  }

  plate
}

pub proof fn starts_unturned(base: Plate) { claim spun(base, 0) == base }

// Twisting the number is as good as twisting the plate.
pub proof fn twists_alike(base: Plate, before: Spin, twist: Twist, after: Spin) {
  require twist.ring < base.ring_count() and is_twisted(before, twist, after)
  claim spun(base, after) == spun(base, before).twisted(twist)
}
