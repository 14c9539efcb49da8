// All that the painter needs to know about one frame.
import ../rules/plate { Notches, Plate, Twist, slice_count }
import ../rules/tile { Diner }

pub type Motion =
  | still
  // The ring is this fraction of a notch past where the scene's plate has it.
  | turning(ring: Int, past: F64)

pub data Scene {
  plate: Plate,
  // Who sits where, including those who've eaten.
  party: List<Diner?>,
  motion: Motion = :still,
  lit_ring: Size? = none,
}

// A ring that's partway round is shown as spliced at the nearest notch, so that the player can see
// what letting go would do.
pub fn Scene.turned(self, ring: Size, turned: F64) -> Scene {
  nearest = turned.round()
  notches = Notches.of(nearest.to_int_clamped().floor_mod(slice_count))
  plate = notches.map(count => @plate.twisted(Twist { ring, notches: count })) else @plate
  Scene { ..self, plate, motion: :turning(ring, turned - nearest) }
}
