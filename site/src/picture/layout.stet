// Where everything is on the table. Angles are in notches, clockwise from the middle of slice 0.
import math { pi, tau }
import ../rules/noodle { Noodle }
import ../rules/plate { Plate, Slice, slice_after, slice_count }
import ../rules/tile { Piece, Side }
import ./point { Point, blend, center }

// The canvas shows this much of the table on each side of the plate's center.
pub const table_radius = 525.0
pub const seat_radius = 470.0
pub const plate_radius = 392.0
pub const noodles_radius = 350.0
pub const hub_radius = 86.0

pub const notch = tau / F64(slice_count)

// The canvas's own angle. The top of the plate is between two slices, which lets the diners sit
// farther out than the canvas's edges would otherwise allow.
pub fn radians(angle: F64) -> F64 { (angle + 0.5) * notch - pi / 2.0 }

pub fn point_at(angle: F64, radius: F64) -> Point {
  Point { x: radius * radians(angle).cos(), y: radius * radians(angle).sin() }
}

// Where a tile is. While it's moving, that's between slices or between rings.
pub data Place { angle: F64, ring: F64 }

// A place for a tile, or with no ring, the seat at the end of the slice.
pub data Spot { slice: Slice, ring: Size? }

pub data Layout { ring_count: Int }

pub fn Layout.of(plate: Plate) -> Layout { Layout { ring_count: plate.ring_count() } }

pub fn Layout.ring_width(self) -> F64 { (noodles_radius - hub_radius) / F64(@ring_count) }

pub fn Layout.noodle_width(self) -> F64 { 7.0 + @ring_width() * 0.11 }

pub fn Layout.meatball_radius(self) -> F64 { 7.0 + @ring_width() * 0.225 }

// The radius of a ring's middle. Its edges are at `ring - 0.5` and `ring + 0.5`.
pub fn Layout.radius(self, ring: F64) -> F64 { hub_radius + (ring + 0.5) * @ring_width() }

// A tile is a unit square that's been bent round the plate, with x clockwise and y outward.
pub fn Layout.on_tile(self, place: Place, spot: Point) -> Point {
  point_at(place.angle + spot.x, @radius(place.ring + spot.y))
}

table middle_of(side: Side) -> Point {
  :outer => Point { x: 0.0, y: 0.5 }
  :right => Point { x: 0.5, y: 0.0 }
  :inner => Point { x: 0.0, y: -0.5 }
  :left  => Point { x: -0.5, y: 0.0 }
}

const segments = 14

// A piece's line on its unit square, from its first side to its second or to its meatball.
fn unit_line_of(piece: Piece) -> List<Point> {
  (from, to) = match piece {
    :link(one, other) => (middle_of(one), middle_of(other))
    :meatball(side, _) => (middle_of(side), center)
  }

  List.filled_by(segments + 1, i => curve(from, to, F64(i) / F64(segments)))
}

// The line that a piece is drawn along.
pub fn Layout.line_of(self, place: Place, piece: Piece) -> List<Point> {
  unit_line_of(piece).map(spot => @on_tile(place, spot))
}

// The same on a tile that isn't bent. It's `size` across, at the origin, and turned to `angle`.
pub fn flat_line_of(piece: Piece, angle: F64, size: F64) -> List<Point> {
  out = point_at(angle, size)
  unit_line_of(piece)
    .map(spot => Point { x: spot.y * out.x - spot.x * out.y, y: spot.y * out.y + spot.x * out.x })
}

// The line of a whole noodle, starting at its fork.
pub fn Layout.line_along(self, noodle: Noodle) -> List<Point> {
  noodle.steps.flat_map(step => {
    line = @line_of(Place { angle: F64(step.slice), ring: F64(step.ring) }, step.piece)
    if step.piece is :link(first, _) and first != step.entry { line.reversed() } else { line }
  })
}

// Both ends are square to the tile's edge, so that a noodle runs smoothly into the next tile.
fn curve(from: Point, to: Point, along: F64) -> Point {
  is_bend = from.x * to.y != from.y * to.x
  if is_bend {
    (sin, cos) = ((along * pi / 2.0).sin(), (along * pi / 2.0).cos())
    return Point {
      x: from.x * (1.0 - sin) + to.x * (1.0 - cos),
      y: from.y * (1.0 - sin) + to.y * (1.0 - cos),
    }
  }

  // No noodle is quite straight.
  wiggle = 0.09 * (along * tau).sin() * (along * pi).sin()
  Point {
    x: blend(from.x, to.x, along) + wiggle * (to.y - from.y) * 0.6,
    y: blend(from.y, to.y, along) + wiggle * (to.x - from.x),
  }
}

// The point of the table that's under the pointer, given as fractions of the canvas's sides.
pub fn table_point(across: F64, down: F64) -> Point {
  Point { x: (2.0 * across - 1.0) * table_radius, y: (2.0 * down - 1.0) * table_radius }
}

pub fn angle_of(point: Point) -> F64 { (point.y.atan2(point.x) - radians(0.0)) / notch }

// The plate's rim counts as part of the outer ring, which gives a finger more room.
pub fn Layout.ring_under(self, point: Point) -> Size? {
  radius = point.distance_to(center)
  if not (hub_radius <= radius <= plate_radius) { return none }
  Size.of(min(try ((radius - hub_radius) / @ring_width()).floor().to_int(), @ring_count - 1))
}

// All of the table beyond the rim counts as the seats.
pub fn Layout.spot_under(self, point: Point) -> Spot? {
  if point.distance_to(center) < hub_radius { return none }
  Spot { slice: slice_after(0, try angle_of(point).round().to_int()), ring: @ring_under(point) }
}
