// Points on the table, measured from the middle of the plate, and lines through them.

pub data Point { x: F64, y: F64 }

pub const center = Point { x: 0.0, y: 0.0 }

pub fn blend(from: F64, to: F64, fraction: F64) -> F64 { from + (to - from) * fraction }

pub fn Point.distance_to(self, other: Point) -> F64 { (other.x - @x).hypot(other.y - @y) }

pub fn Point.toward(self, other: Point, fraction: F64) -> Point {
  Point { x: blend(@x, other.x, fraction), y: blend(@y, other.y, fraction) }
}

pub fn Point.moved(self, right: F64, down: F64) -> Point { Point { x: @x + right, y: @y + down } }

pub fn length_of(line: [Point]) -> F64 {
  var length = 0.0
  for i in 1..line.size { length += line[i - 1].distance_to(line[i]) }
  length
}

// The start of a line, as far as `length` along it.
pub fn start_of(line: [Point], length: F64) -> List<Point> {
  var start = List<Point>(), left = max(length, 0.0)
  for point in line {
    last = start.last() else point
    stretch = last.distance_to(point)
    if stretch > left { return start + [last.toward(point, left / stretch)] }
    start.push(point)
    left -= stretch
  }

  start
}

pub fn halfway_along(line: [Point]) -> Point {
  start_of(line, length_of(line) / 2.0).last() else center
}

pub fn shortened(line: [Point], by: F64) -> List<Point> { start_of(line, length_of(line) - by) }
