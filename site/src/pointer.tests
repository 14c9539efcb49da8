// Twisting a ring with the mouse or a finger.
import test_tabs { css, open_blank_tab, wait }
import ./player { canvas, color, green, inner, outer, party, sit_down, spot, turns, twist }

with test_tabs

test "a ring that's let go where it began, or a press that misses, costs no turn" {
  tab = sit_down()
  twist(tab, outer, 0.4)
  twist(tab, outer, 8.0)
  twist(tab, 30.0, 2.0)
  twist(tab, 450.0, 2.0)
  expect turns(tab) == "0"
  twist(tab, outer, -0.6)
  expect turns(tab) == "1"
}

test "a second finger is ignored, and a touch that's canceled costs no turn" {
  tab = open_blank_tab()
  tab.add_touch_screen()
  tab.visit("/")
  (start, end, other) = (spot(tab, 0.0, outer), spot(tab, 3.0, outer), spot(tab, 5.0, inner))
  tab.finger_down(css(canvas), start.0, start.1)
  tab.finger_move(css(canvas), end.0, end.1)
  tab.cancel_touch()
  expect turns(tab) == "0"

  tab.finger_down(css(canvas), start.0, start.1)
  tab.finger_down(css(canvas), other.0, other.1, finger: 2)
  tab.finger_move(css(canvas), end.0, end.1)
  tab.finger_up(finger: 2)
  expect turns(tab) == "0"
  tab.finger_up()
  expect turns(tab) == "1" and party(tab)[1] == "Basil is fed"
}

test "a ring can be taken hold of in the middle of a slurp" {
  tab = sit_down()
  twist(tab, outer, 3.0)
  wait(400ms)
  twist(tab, inner, 1.0)
  tab.click("Undo")
  tab.click("Undo")
  expect turns(tab) == "0" and color(tab, 3.0, outer) == green
}
