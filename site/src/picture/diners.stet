// The diners round the plate, and how they feel about what's on it.
import browser
import ../rules/noodle { Noodle, follow }
import ../rules/plate { Plate, Slice }
import ../rules/tile { Diner }
import ./faces { Face, Mood, draw_face }
import ./fork { draw_fork }
import ./layout { Layout, Place, noodles_radius, point_at, seat_radius }
import ./pen { Pen, draw_at }
import ./point { Point, center }
import ./scene { Scene }

pub fn fork_reach(plate: Plate, seat: Slice) -> F64 {
  if plate.seats[seat] is none { return noodles_radius }
  ring = plate.fork_ring(seat) else return noodles_radius
  Layout.of(plate).radius(F64(ring) + 0.5)
}

pub fn draw_diners(pen: Pen, scene: Scene) {
  for seat, sitter in scene.party {
    diner = sitter else continue
    noodle = follow(scene.plate, seat)
    is_hungry = scene.plate.seats[seat] is not none
    if is_hungry {
      draw_fork(pen, seat, fork_reach(scene.plate, seat), diner, not noodle.steps.is_empty())
    }

    head = point_at(F64(seat), seat_radius)
    mood = if is_hungry { mood_at(noodle, diner) } else { Mood.content }
    face = Face { diner, mood, gaze: gaze(head, far_end(Layout.of(scene.plate), noodle)) }
    draw_at(pen, head, 1.0, () => draw_face(pen, face))
  }
}

fn mood_at(noodle: Noodle, diner: Diner) -> Mood {
  match noodle.ending {
    :meatball(owner) if owner == diner => :eager
    :fork(_) => :alarmed
    else => :hungry
  }
}

fn far_end(layout: Layout, noodle: Noodle) -> Point {
  last = noodle.steps.last() else return center
  layout.on_tile(Place { angle: F64(last.slice), ring: F64(last.ring) }, center)
}

fn gaze(from: Point, to: Point) -> Point {
  distance = max(from.distance_to(to), 1.0)
  Point { x: (to.x - from.x) / distance, y: (to.y - from.y) / distance }
}
