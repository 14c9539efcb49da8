// All that the painter needs to know about one frame.
import ../rules/plate { Notches, Plate, Twist, slice_count }
import ../rules/tile { Diner }
import ./layout { Spot }

pub type Motion =
  | still
  // The ring is this fraction of a notch past where the scene's plate has it.
  | turning(ring: Size, past: F64)
  // In the rest, the number goes from 0 to 1, and the scene's plate is as it was at 0.
  | slurping(F64)
  | sliding(F64)
  | kissing(F64)

// An arrow along a ring, between two angles.
pub data Arrow { ring: Size, from: F64, to: F64 }

pub data Scene {
  plate: Plate,
  // Who sits where, including those who've eaten.
  party: List<Diner?>,
  motion: Motion = :still,
  lit_ring: Size? = none,
  arrow: Arrow? = none,
  // Only the kitchen has one.
  cursor: Spot? = none,
}

// How far a movement has got, if it runs from `start` to `end` of a motion, gently at both ends.
pub fn eased(progress: F64, start: F64 = 0.0, end: F64 = 1.0) -> F64 {
  part = ((progress - start) / (end - start)).clamp(0.0, 1.0)
  part * part * (3.0 - 2.0 * part)
}

// The emptied tiles have nearly gone by the time that the others move.
pub fn slid(progress: F64) -> F64 { eased(progress, start: 0.3) }

// A ring that's partway round is shown as spliced at the nearest notch, so that the player can see
// what letting go would do.
pub fn Scene.turned(self, ring: Size, turned: F64) -> Scene {
  nearest = turned.round()
  notches = Notches.of(nearest.to_int_clamped().floor_mod(slice_count))
  plate = notches.map(count => @plate.twisted(Twist { ring, notches: count })) else @plate
  Scene { ..self, plate, motion: :turning(ring, turned - nearest) }
}
