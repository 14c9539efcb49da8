// Turns what the player does with the pointer or the keys into twists.
import ../picture/layout { Layout, angle_of, table_point }
import ../picture/point { Point }
import ./beats { Beat, spin }
import ./grip { Drag, Grip }
import ./session
import ./show
import ./sounds

pub var grip: Grip? = none
var drag: Drag? = none
var hovered: Point? = none

// The ring that the arrow keys last chose, counting from 0 at the rim.
var chosen_depth: Int? = none

live ring_count = session.game.plate.ring_count()
live chosen_ring = @chosen_depth.map(depth => max(@ring_count - 1 - depth, 0))
pub live is_using_keys = @grip is not none and @drag is none

pub live hovered_ring = ring_under(@hovered)

pub fn ring_to_light(hinted: Size?) -> Size? {
  if session.is_won { return none }
  if @grip is some(grip) { return grip.ring }
  if @chosen_ring is some(ring) { return ring }
  if hinted is none { @hovered_ring } else { hinted }
}

fn ring_under(point: Point?) -> Size? {
  if session.is_won { none } else { Layout.of(session.game.plate).ring_under(try point) }
}

fn point_of(event: PointerEvent) -> Point {
  table_point(event.x / event.width, event.y / event.height)
}

pub fn press(event: PointerEvent) {
  is_second_finger = @drag is some(drag) and drag.pointer != event.id
  if event.button != 0 or is_second_finger { return }
  point = point_of(event)
  ring = ring_under(point) else return
  show.skip()
  @chosen_depth = none
  @grip = Grip { ring }
  @drag = Drag { pointer: event.id, angle: angle_of(point) }
}

pub fn move(event: PointerEvent) {
  if @grip is none { @chosen_depth = none }
  @hovered = if event.touch { none } else { point_of(event) }
  notch = @grip?.nearest_notch()
  if edit @drag is some(drag) and drag.pointer == event.id and edit @grip is some(grip) {
    grip.turned += drag.move_to(point_of(event))
  }

  if @grip?.nearest_notch() != notch { sounds.tick() }
}

pub fn leave() { @hovered = none }

pub fn lift(event: PointerEvent) {
  if @drag?.pointer == event.id { let_go() }
}

pub fn interrupt(event: PointerEvent) {
  if @drag?.pointer == event.id { drop() }
}

pub fn forget_choice() { @chosen_depth = none }

// If no ring is lit, this only lights the outer one.
pub fn choose_ring(lit_ring: Size?, outward: Int) {
  if @drag is not none { return }
  drop()
  @chosen_depth =
    lit_ring.map(ring => @ring_count - 1 - (ring + outward).clamp(0, @ring_count - 1)) else 0
}

pub fn nudge(lit_ring: Size?, notches: F64) {
  if @drag is not none or session.is_won { return }
  @chosen_depth = lit_ring.map(ring => @ring_count - 1 - ring) else 0
  held = @grip else Grip { ring: @chosen_ring else return }
  moved = Grip { ..held, turned: held.turned + notches }

  // A ring that's back where it began is no longer held. It's still chosen, so it stays lit.
  @grip = if moved.twist() is none { none } else { moved }
  sounds.tick()
  beat = spin(session.game.plate, held.ring, held.turned, moved.turned)
  show.start([Beat { ..beat, shows_light: true }])
}

pub fn let_go() {
  held = @grip.take() else return
  @drag = none
  session.play(held)
}

// Gives up the ring without taking a turn.
pub fn drop() {
  @drag = none
  if @grip.take() is some(held) { session.put_back(held) }
}
