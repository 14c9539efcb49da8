// A ring that the player has hold of. Nothing counts until it's let go.
import ../picture/layout { angle_of }
import ../picture/point { Point, center }
import ../picture/scene { Arrow, Scene }
import ../rules/plate { Notches, Twist, slice_count }

// `turned` is in notches clockwise, and keeps counting past a full circle.
pub data Grip { ring: Size, turned: F64 = 0.0 }

pub fn Grip.nearest_notch(self) -> Int { @turned.round().to_int_clamped() }

// This is none if the ring is back where it began.
pub fn Grip.twist(self) -> Twist? {
  Twist { ring: @ring, notches: try Notches.of(@nearest_notch().floor_mod(slice_count)) }
}

// The plate that's drawn while a ring is held is the one that its turn would start from.
pub proof fn shows_the_twist(scene: Scene, grip: Grip) {
  require grip.ring < scene.plate.ring_count()

  spec shown = scene.turned(grip.ring, grip.turned).plate
  claim shown == if grip.twist() is some(twist) { scene.plate.twisted(twist) } else { scene.plate }
}

// The arrow for a hint. Its tail is carried along with the ring, and it goes once that's in place.
pub fn arrow_for(hint: Twist, grip: Grip?) -> Arrow? {
  to = F64(hint.shorter_way())
  held = grip else Grip { ring: hint.ring }
  if held.ring != hint.ring { return Arrow { ring: hint.ring, from: 0.0, to } }
  if held.twist() == hint { return none }
  laps = ((held.turned - to / 2.0) / F64(slice_count)).round()
  Arrow { ring: hint.ring, from: held.turned - laps * F64(slice_count), to }
}

// The pointer that's dragging a ring, and where it last was.
pub data Drag { pointer: Int, angle: F64 }

// Closer to the center than this, the smallest movement would spin the ring wildly.
const dead_radius = 40.0

// Follows the pointer, and returns how many notches it has gone round.
pub fn Drag.move_to(edit self, point: Point) -> F64 {
  if point.distance_to(center) < dead_radius { return 0.0 }
  half = F64(slice_count) / 2.0
  before = replace(edit @angle, angle_of(point))
  (@angle - before + half).floor_mod(2.0 * half) - half
}
