// Sauce, noodles and meatballs.
import browser
import ../rules/notation { initial }
import ../rules/tile { Diner }
import ./colors { color_of, ink, pasta, pasta_edge }
import ./layout { Layout, Place, radians }
import ./pen { Pen, add_line, draw_at, fill_circle, fill_oval, outline, stroke_line, write }
import ./point { Point, center }

// A length of noodle takes the color of the diner whose fork it leads back to.
pub data Length { line: List<Point>, holder: Diner?, is_on_top: Bool = false }

const corner_radius = 7.0
const joint_width = 3.5

// A tile is drawn small and then given a thick outline, which rounds its corners.
pub fn draw_sauce(pen: Pen, layout: Layout, place: Place, color: Str, size: F64) {
  middle = layout.on_tile(place, center)
  pen.save()
  pen.translate(middle.x * (1.0 - size), middle.y * (1.0 - size))
  pen.scale(size, size)

  inset = corner_radius + joint_width / 2.0
  inner = layout.radius(place.ring - 0.5) + inset
  outer = layout.radius(place.ring + 0.5) - inset
  (from, to) = (radians(place.angle - 0.5), radians(place.angle + 0.5))
  pen.begin_path()
  pen.arc(0, 0, outer, from + inset / outer, to - inset / outer)
  pen.arc(0, 0, inner, to - inset / inner, from + inset / inner, counterclockwise: true)
  pen.close_path()
  pen.fill_style = color
  pen.fill()
  outline(pen, 2.0 * corner_radius, color)
  pen.restore()
}

// All of the edges go down first, so that pieces which meet look like one noodle.
pub fn draw_noodles(pen: Pen, lengths: [Length], width: F64) {
  pen.begin_path()
  for length in lengths { add_line(pen, length.line) }
  outline(pen, width + 6.0, pasta_edge)
  for length in lengths {
    stroke_line(pen, length.line, width, color_of_length(length))
  }

  for length in lengths {
    if length.is_on_top { draw_crossing(pen, length, width) }
  }
}

fn color_of_length(length: Length) -> Str {
  if length.holder is some(diner) { color_of(diner) } else { pasta }
}

fn draw_crossing(pen: Pen, length: Length, width: F64) {
  middle = length.line[2..length.line.size - 2]
  pen.line_cap = :butt
  stroke_line(pen, middle, width + 6.0, pasta_edge)
  pen.line_cap = :round
  stroke_line(pen, middle, width, color_of_length(length))
}

// On a phone 390 pixels wide, this comes to 12 of them.
const letter_size = 32

// The flag has an initial as well as a color, for those who can't tell the colors apart. `size` is
// less than 1 while the meatball is being swallowed.
pub fn draw_meatball(pen: Pen, at: Point, radius: F64, diner: Diner, size: F64 = 1.0) {
  scale = radius / 30.0
  draw_at(pen, at, scale * size, () => {
    fill_circle(pen, 1.0, 4.0, 31.0, "rgb(0 0 0 / 0.28)")
    fill_circle(pen, 0.0, 0.0, 30.0, "#74401f")
    outline(pen, 3.0, ink)
    fill_oval(pen, -5.0, -6.0, 21.0, 19.0, "#8e5429")
    for (x, y) in [(-17.0, 6.0), (-7.0, 18.0), (9.0, 19.0), (19.0, 9.0), (4.0, 9.0)] {
      fill_oval(pen, x, y, 3.4, 2.3, "#542a13", tilt: x)
    }

    // On a small meatball the letter keeps its size, and the flag stays just big enough for it. It
    // also moves toward the middle, so as not to hide which way the noodle points.
    pen.rotate(0.1)
    middle = Point { x: 5.3 * scale, y: -9.0 * scale }
    draw_at(pen, middle, max(1.1 / scale, 1.0), () => draw_flag(pen, diner))
    draw_at(pen, middle, 1.0 / scale, () => write(pen, initial(diner), 0.0, 11.6, letter_size))
  })
}

fn draw_flag(pen: Pen, diner: Diner) {
  stroke_line(pen, [Point { x: -19.5, y: 24.0 }, Point { x: -19.5, y: -17.0 }], 6.5, ink)
  outline(pen, 3.0, "#f3dfb8")
  pen.begin_path()
  pen.round_rect(-17.5, -15, 35, 30, 5)
  pen.fill_style = color_of(diner)
  pen.fill()
  outline(pen, 2.5, ink)
}
