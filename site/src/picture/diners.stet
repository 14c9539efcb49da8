// The diners round the plate, and what they do about the noodles on their forks.
import browser
import ../rules/noodle { Noodle, follow, is_served }
import ../rules/plate { Plate, Slice, Twist, slice_count }
import ../rules/slurp { cleared }
import ../rules/tile { Diner }
import ./faces { Face, Mood, draw_face, draw_heart, mouth }
import ./food { Length, draw_meatball, draw_noodles }
import ./fork { draw_fork }
import ./layout { Layout, noodles_radius, point_at, seat_radius }
import ./pen { Pen, draw_at }
import ./point { Point, blend, center, halfway_along, length_of, start_of }
import ./scene { Scene, eased, slid }

// A diner's seat, with the noodle that's on their fork and the line that it's drawn along.
type Sitter { seat: Slice, diner: Diner, noodle: Noodle, line: List<Point> }

pub fn draw_diners(pen: Pen, scene: Scene) {
  var sitters = List<Sitter>()
  for seat in 0..slice_count {
    diner = scene.party[seat] else continue
    noodle = follow(scene.plate, seat)
    sitters.push(Sitter { seat, diner, noodle, line: Layout.of(scene.plate).line_along(noodle) })
  }

  for sitter in sitters { draw_fork_of(pen, scene, sitter) }
  for sitter in sitters { draw_head(pen, scene, sitter) }
  for sitter in sitters {
    mood = mood_of(scene, sitter)
    if mood == :slurping and scene.motion is :slurping(progress) {
      draw_mouthful(pen, Layout.of(scene.plate), sitter, progress)
    }

    if mood is :alarmed | :smitten { draw_romance(pen, scene, sitter) }
  }
}

fn mood_of(scene: Scene, sitter: Sitter) -> Mood {
  if scene.plate.seats[sitter.seat] is none { return :content }
  is_joined = sitter.noodle.ending is :fork(_)
  has_meal = is_served(scene.plate, sitter.seat)
  match scene.motion {
    :kissing(_) if is_joined => :smitten
    :slurping(_) if has_meal => :slurping
    :sliding(_) if has_meal => :content
    else => if is_joined { :alarmed } else if has_meal { :eager } else { :hungry }
  }
}

fn draw_fork_of(pen: Pen, scene: Scene, sitter: Sitter) {
  mood = mood_of(scene, sitter)
  if mood is :content | :slurping | :smitten { return }
  draw_fork(
    pen,
    sitter.seat,
    reach_in(scene, sitter.seat),
    sitter.diner,
    not sitter.line.is_empty(),
  )
}

fn reach_at(plate: Plate, seat: Slice) -> F64 {
  ring = plate.fork_ring(seat) else return noodles_radius
  Layout.of(plate).radius(F64(ring) + 0.5)
}

// While tiles are moving, a fork is partway to the tile that it will be in next.
fn reach_in(scene: Scene, seat: Slice) -> F64 {
  (next, fraction) = match scene.motion {
    :turning(ring, past) => {
      notches = if past > 0.0 { 1 } else { slice_count - 1 }
      (scene.plate.twisted(Twist { ring, notches }), eased(past.abs(), start: 0.2, end: 0.8))
    }
    :sliding(progress) => (cleared(scene.plate), slid(progress))
    else => return reach_at(scene.plate, seat)
  }

  blend(reach_at(scene.plate, seat), reach_at(next, seat), fraction)
}

fn seat_of(seat: Slice) -> Point { point_at(F64(seat), seat_radius) }

fn draw_head(pen: Pen, scene: Scene, sitter: Sitter) {
  mood = mood_of(scene, sitter)
  var head = seat_of(sitter.seat), size = 1.0
  var watched = sitter.line.last() else center
  match (scene.motion, sitter.noodle.ending) {
    (:slurping(progress), _) if mood == :slurping =>
      size += 0.14 * progress + 0.03 * (progress * 40.0).sin()
    (:sliding(progress), _) if is_served(scene.plate, sitter.seat) =>
      size += 0.14 * (1.0 - eased(progress))
    (:kissing(progress), :fork(other)) if mood == :smitten => {
      watched = halfway_along(sitter.line)
      is_on_left = (head.x, head.y) < (seat_of(other).x, seat_of(other).y)
      head =
        head.toward(watched.moved(if is_on_left { -52.0 } else { 52.0 }, 0.0), closeness(progress))
    }
    else => {}
  }

  face = Face { diner: sitter.diner, mood, gaze: gaze(head, watched) }
  draw_at(pen, head, size, () => draw_face(pen, face))
}

// Two diners who share a noodle are reeled in until they bump, and then spring apart.
fn closeness(progress: F64) -> F64 { eased(progress, end: 0.35) - eased(progress, start: 0.78) }

fn gaze(from: Point, to: Point) -> Point {
  distance = max(from.distance_to(to), 1.0)
  Point { x: (to.x - from.x) / distance, y: (to.y - from.y) / distance }
}

// The noodle is drawn up its own path, faster and faster, and tows the meatball after it.
fn draw_mouthful(pen: Pen, layout: Layout, sitter: Sitter, progress: F64) {
  whole = [seat_of(sitter.seat).moved(mouth.x, mouth.y)] + sitter.line
  length = length_of(whole) * (1.0 - progress * progress)
  line = start_of(whole, length)
  draw_noodles(pen, [Length { line, holder: sitter.diner }], layout.noodle_width())
  size = min(0.3 + length / 120.0, 1.0)
  draw_meatball(pen, line[line.size - 1], layout.meatball_radius(), sitter.diner, size: size)
}

fn draw_romance(pen: Pen, scene: Scene, sitter: Sitter) {
  swell = if scene.motion is :kissing(progress) { closeness(progress) } else { 0.0 }
  draw_at(
    pen,
    halfway_along(sitter.line).moved(0.0, -95.0 * swell),
    1.0 + 0.8 * swell,
    () => draw_heart(pen),
  )
}
