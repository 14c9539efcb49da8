// The page as a whole: README.md's example, Mute, its fit in a window, and random presses.
import test_tabs { becomes_true, css }
import ./player { canvas, news, outer, press_all, sit_down, twist }

with test_tabs

test "README.md's first plate goes as it says" {
  tab = sit_down()
  press_all(tab, "up right right right")
  expect news(tab) == "Enter twists the outer ring 3 notches clockwise. Let go to feed Basil."
  tab.press("enter")
  expect news(tab) == "Slurp! That fed Basil."
  press_all(tab, "down right right right right enter")
  expect becomes_true(6s, () => tab.is_visible("You took 2 turns, and par is 2."))
}

test "the sound stays off after a reload" {
  tab = sit_down()
  tab.click("Mute")
  tab.reload()
  tab.click("Unmute")
  expect tab.is_visible("Mute")
}

test "the plate and its buttons fit on a phone, either way up" {
  tab = sit_down()
  for (width, height) in [(390, 680), (844, 390)] {
    tab.resize(width, height)
    expect not tab.overflows_horizontally(css("html"))
    for target in [css(canvas), "Hint", "Menu"] {
      box = tab.bounding_box(target)
      expect box.y >= 0.0 and box.y + box.height <= F64(height)
    }
  }
}

test "the plate can be played in half of a phone's screen" {
  tab = sit_down()
  tab.resize(412, 400)
  expect tab.bounding_box(css(canvas)).width >= 256.0
  twist(tab, outer, 3.0)
  expect news(tab) == "Slurp! That fed Basil."
}

test "in a window of any shape, the plate is big enough to play, and nothing spills sideways" {
  set_time_limit(180s)
  tab = sit_down()
  for width in [320, 480, 630, 640, 900, 1400] {
    for height in [256, 400, 620, 900] {
      tab.resize(width, height)
      plate = tab.bounding_box(css(".setting"))
      expect plate.width >= 256.0 and not tab.overflows_horizontally(css("html"))
      expect not plate.overlaps(tab.bounding_box(css(".order")))
    }
  }
}

test "pressing things at random breaks nothing" {
  set_time_limit(180s)
  tab = sit_down()
  twist(tab, outer, 3.0)
  tab.run_random_steps(30)
}
