// Points on the table, measured from the middle of the plate, and lines through them.

pub data Point { x: F64, y: F64 }

pub const center = Point { x: 0.0, y: 0.0 }

pub fn blend(from: F64, to: F64, fraction: F64) -> F64 { from + (to - from) * fraction }

pub fn Point.distance_to(self, other: Point) -> F64 { (other.x - @x).hypot(other.y - @y) }

pub fn Point.toward(self, other: Point, fraction: F64) -> Point {
  Point { x: blend(@x, other.x, fraction), y: blend(@y, other.y, fraction) }
}

pub fn Point.moved(self, right: F64, down: F64) -> Point { Point { x: @x + right, y: @y + down } }
