// The diners' heads. Each is drawn upright about the origin, and is some 110 units across.
import browser
import math { pi }
import ../rules/notation { initial }
import ../rules/tile { Diner }
import ./colors { china, color_of, ink }
import ./pen { Pen, draw_at, fill_circle, fill_oval, outline, stroke_line, write }
import ./point { Point }

pub type Mood = hungry | eager | alarmed | slurping | smitten | content

// The gaze is the way that the eyes are looking, and is at most 1 long.
pub data Face { diner: Diner, mood: Mood, gaze: Point }

// Where a noodle goes in.
pub const mouth = Point { x: 0.0, y: 23.0 }

const edge = 4.0
const pale = "rgb(255 255 255 / 0.6)"

pub fn draw_face(pen: Pen, face: Face) {
  fur = color_of(face.diner)
  fill_oval(pen, 0.0, 10.0, 57.0, 49.0, "rgb(0 0 0 / 0.22)")
  draw_bib(pen, face.diner)
  on_both_sides(pen, () => draw_ear(pen, face.diner))
  fill_oval(pen, 0.0, 0.0, if face.mood == :slurping { 57.0 } else { 53.0 }, 46.0, fur)
  outline(pen, edge, ink)
  draw_muzzle(pen, face.diner)

  blush = if face.mood == :smitten { "rgb(255 40 70 / 0.75)" } else { "rgb(255 80 100 / 0.3)" }
  on_both_sides(pen, () => fill_oval(pen, 35.0, 13.0, 10.0, 7.0, blush))
  eye_height = if face.diner == :basil { -35.0 } else { -10.0 }
  for x in [-22.0, 22.0] {
    draw_at(pen, Point { x, y: eye_height }, 1.0, () => draw_eye(pen, face))
  }

  draw_at(pen, mouth, 1.0, () => draw_mouth(pen, face.mood))
}

fn on_both_sides(pen: Pen, draw: fn()) {
  for side in [1.0, -1.0] {
    pen.save()
    pen.scale(side, 1)
    draw()
    pen.restore()
  }
}

// The bib has the same initial as the flag on this diner's meatball.
fn draw_bib(pen: Pen, diner: Diner) {
  pen.begin_path()
  pen.move_to(-36, 30)
  pen.bezier_curve_to(-34, 97, 34, 97, 36, 30)
  pen.fill_style = china
  pen.fill()
  outline(pen, edge, ink)
  write(pen, initial(diner), 0.0, 71.0, 25)
}

// Alba is a rabbit, Basil a frog, Cleo a cat and Dino a bear.
fn draw_ear(pen: Pen, diner: Diner) {
  fur = color_of(diner)
  match diner {
    :alba => {
      fill_oval(pen, 24.0, -52.0, 14.0, 33.0, fur, tilt: 0.25)
      outline(pen, edge, ink)
      fill_oval(pen, 25.0, -55.0, 6.0, 21.0, pale, tilt: 0.25)
    }
    :basil => {
      fill_circle(pen, 23.0, -37.0, 21.0, fur)
      outline(pen, edge, ink)
    }
    :cleo => {
      pen.begin_path()
      pen.move_to(10, -40)
      pen.line_to(45, -66)
      pen.line_to(50, -12)
      pen.fill_style = fur
      pen.fill()
      outline(pen, edge, ink)
      fill_oval(pen, 37.0, -44.0, 5.0, 11.0, pale, tilt: 0.4)
    }
    :dino => {
      fill_circle(pen, 38.0, -37.0, 18.0, fur)
      outline(pen, edge, ink)
      fill_circle(pen, 39.0, -38.0, 9.0, pale)
    }
  }
}

fn draw_muzzle(pen: Pen, diner: Diner) {
  if diner == :basil {
    on_both_sides(pen, () => {
      fill_circle(pen, 23.0, -36.0, 18.5, color_of(diner))
      fill_circle(pen, 6.0, -2.0, 2.2, ink)
    })

    return
  }

  fill_oval(pen, 0.0, 19.0, 22.0, 18.0, pale)
  fill_oval(pen, 0.0, 7.0, if diner == :dino { 8.0 } else { 5.5 }, 4.5, ink)
  if diner == :cleo {
    on_both_sides(pen, () => {
      stroke_line(pen, [Point { x: 38.0, y: 14.0 }, Point { x: 61.0, y: 9.0 }], 2.5, ink)
      stroke_line(pen, [Point { x: 37.0, y: 21.0 }, Point { x: 58.0, y: 25.0 }], 2.5, ink)
    })
  }
}

fn draw_eye(pen: Pen, face: Face) {
  if face.mood is :slurping | :content {
    pen.begin_path()
    pen.arc(0, 4, 9, 1.1 * pi, 1.9 * pi)
    outline(pen, edge, ink)
    return
  }

  is_wide = face.mood is :alarmed | :smitten
  fill_circle(pen, 0.0, 0.0, if is_wide { 14.0 } else { 11.5 }, "white")
  outline(pen, 2.5, ink)
  (x, y) = (4.0 * face.gaze.x, 4.0 * face.gaze.y)
  fill_circle(pen, x, y, if is_wide { 4.5 } else { 7.0 }, ink)
  if not is_wide { fill_circle(pen, x - 2.0, y - 2.5, 2.2, "white") }
}

fn draw_mouth(pen: Pen, mood: Mood) {
  match mood {
    :hungry => draw_smile(pen, 8.0)
    :content => {
      fill_oval(pen, 13.0, 6.0, 8.0, 5.0, "#cb4626", tilt: -0.5)
      draw_smile(pen, 15.0)
    }
    :eager => {
      pen.begin_path()
      pen.arc(0, -5, 16, 0, pi)
      pen.fill_style = ink
      pen.fill()
      fill_oval(pen, 0.0, 5.0, 8.0, 5.0, "#ff7084")
    }
    :alarmed => fill_oval(pen, 0.0, 2.0, 7.0, 10.0, ink)
    :slurping | :smitten => fill_circle(pen, 0.0, 0.0, 8.0, ink)
  }
}

fn draw_smile(pen: Pen, radius: F64) {
  pen.begin_path()
  pen.arc(0, 2.0 - radius * 0.6, radius, 0.15 * pi, 0.85 * pi)
  outline(pen, 3.5, ink)
}

pub fn draw_heart(pen: Pen) {
  pen.begin_path()
  pen.move_to(0, 22)
  pen.bezier_curve_to(-46, -8, -14, -36, 0, -11)
  pen.bezier_curve_to(14, -36, 46, -8, 0, 22)
  pen.fill_style = "#ff2e63"
  pen.fill()
  outline(pen, edge, "white")
}
