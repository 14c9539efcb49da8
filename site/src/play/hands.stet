// Turns what the player does with the pointer into twists.
import ../picture/layout { Layout, angle_of, table_point }
import ../picture/point { Point }
import ./grip { Drag, Grip }
import ./session
import ./show

pub var grip: Grip? = none
var drag: Drag? = none
var hovered: Point? = none

// The ring that's held, or else the one that a press would take hold of.
pub live lit_ring = if @grip is some(grip) { some(grip.ring) } else { ring_under(@hovered) }

fn ring_under(point: Point?) -> Size? {
  if session.is_won { none } else { Layout.of(session.game.plate).ring_under(try point) }
}

fn point_of(event: PointerEvent) -> Point {
  table_point(event.x / event.width, event.y / event.height)
}

pub fn press(event: PointerEvent) {
  is_second_finger = @drag is some(drag) and drag.pointer != event.id
  if event.button != 0 or is_second_finger { return }
  point = point_of(event)
  ring = ring_under(point) else return
  show.skip()
  @grip = Grip { ring }
  @drag = Drag { pointer: event.id, angle: angle_of(point) }
}

pub fn move(event: PointerEvent) {
  @hovered = if event.touch { none } else { point_of(event) }
  if edit @drag is some(drag) and drag.pointer == event.id and edit @grip is some(grip) {
    grip.turned += drag.move_to(point_of(event))
  }
}

pub fn leave() { @hovered = none }

pub fn lift(event: PointerEvent) {
  if @drag?.pointer == event.id { let_go() }
}

pub fn interrupt(event: PointerEvent) {
  if @drag?.pointer == event.id { drop() }
}

fn let_go() {
  held = @grip.take() else return
  @drag = none
  session.play(held)
}

// Gives up the ring without taking a turn.
pub fn drop() {
  @drag = none
  if @grip.take() is some(held) { session.put_back(held) }
}
