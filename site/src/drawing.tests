// What the canvas shows, read back a pixel at a time.
import test_tabs { TestColor, css, wait }
import ./player {
  canvas, china, color, green, hold, inner, lit_sauce, order, outer, pasta, point_at, sit_down,
  spot, turns, twist,
}

with test_tabs

test "the noodle on a fork has its diner's color, and follows a ring that's held" {
  tab = sit_down()

  // Basil's noodle runs along the arc in slice 3, and the crossing in slice 6 is nobody's.
  expect color(tab, 3.0, outer) == green and color(tab, 6.0, outer) == pasta

  // Three notches on, that crossing is under his fork in slice 1.
  hold(tab, outer, 3.0)
  expect color(tab, 1.0, outer) == green and color(tab, 4.0, outer) == pasta
  expect turns(tab) == "0"
}

test "emptied tiles vanish, the tile outside slides in, and a strand that shared a tile stays" {
  tab = sit_down()
  twist(tab, outer, 3.0)
  wait(3s)

  // Basil's meatball was in slice 0. The bend that his noodle left above it has slid in.
  expect color(tab, 0.0, outer) == china and color(tab, 0.0, inner) == "#b5321c"
  expect color(tab, -0.146, 171.3) == pasta

  // His noodle took both strands of the crossing in slice 1, and one of the two bends under it.
  expect color(tab, 1.0, outer) == china and color(tab, 1.0, inner) == "#b5321c"
}

test "flags have their diners' colors, gaps turn with their ring, and a fork reaches over one" {
  tab = sit_down()
  tab.set_reduced_motion(true)
  expect color(tab, 0.138, 172.7) == green and color(tab, 6.187, 134.7) == "#ffa3d1"

  // This leaves gaps in slices 0 and 1 of the outer ring.
  twist(tab, outer, 3.0)
  hold(tab, outer, 0.4)
  expect color(tab, -0.3, 335.0) == lit_sauce and color(tab, 1.7, 335.0) == china

  // Five notches on, one of them is in front of Alba.
  point_at(tab, 3.0, outer)
  point_at(tab, 5.0, outer)
  expect color(tab, 5.0, 300.0) == "#d9e0e6"
}

test "on a phone, a flag's letter on four rings is over 8 pixels tall" {
  set_time_limit(120s)
  tab = sit_down()
  tab.set_reduced_motion(true)
  tab.resize(390, 680, pixel_ratio: 3.0)
  order(tab, "The Last Noodle")
  wait(200ms)

  // This goes down through the B on Basil's flag, a third of a pixel at a time.
  (x, y) = spot(tab, 5.0, 185.0)
  is_green = List.filled_by(60, i => {
    tab.color_at(css(canvas), x + 1.0, y - 11.0 + F64(i) / 3.0)
      == TestColor { r: 143, g: 224, b: 90, a: 255 }
  })

  flag = is_green[(is_green.find(true) else 0)..(is_green.find_last_where(it => it) else 0)]
  letter_height = (flag.find_last_where(it => not it) else 0) - (flag.find(false) else 0)
  expect letter_height > 3 * 8
}

test "with reduced motion, a turn is over at once" {
  tab = sit_down()
  tab.set_reduced_motion(true)
  twist(tab, outer, 3.0)
  expect color(tab, 0.0, outer) == china
  twist(tab, inner, 4.0)
  expect tab.is_visible("Perfetto!")
}
