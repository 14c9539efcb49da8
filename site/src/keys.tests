// Playing by the keys. Whatever has lit a ring, they act on the one that the player can see is lit.
import random
import test_tabs { BrowserTab, becomes_true, css, wait }
import ./player { color, hold, lit_sauce, news, order, outer, point_at, press_all, sit_down, turns }

with test_tabs

test "a plate can be finished with the keys, even while a button has the focus" {
  tab = sit_down()
  tab.focus("Menu")
  press_all(tab, "right right right")
  expect news(tab) == "Enter twists the outer ring 3 notches clockwise. Let go to feed Basil."
  press_all(tab, "enter down down left left left left enter")
  expect turns(tab) == "2" and tab.count(css("dialog")) == 0
  expect becomes_true(3s, () => tab.is_focused("Next plate"))
  tab.press("enter")
  expect tab.texts(css(".order h2")) == ["Meet Me Halfway"]
}

test "Enter presses the focused button once the keys have brought a ring back" {
  tab = sit_down()
  for route in ["right left", "right ".repeat(8)] {
    tab.focus("Menu")
    press_all(tab, "{route} enter")
    expect tab.count(css("dialog")) == 1 and turns(tab) == "0"
    tab.click("Close")
  }

  tab.focus("Menu")
  press_all(tab, "right right right enter")
  expect tab.count(css("dialog")) == 0 and turns(tab) == "1"
}

test "a held ring is put back by Escape, by choosing another, by Undo or by opening a dialog" {
  tab = sit_down()
  press_all(tab, "right escape enter right down enter")
  expect turns(tab) == "0"
  press_all(tab, "left enter left z enter")
  expect turns(tab) == "0"

  hold(tab, outer, 3.0)
  expect news(tab) == "Let go to feed Basil."
  tab.press("escape")
  tab.pointer_up()
  expect turns(tab) == "0"

  tab.press("right")
  tab.click("How to play")
  tab.press("right")
  tab.click("Close")
  expect turns(tab) == "0" and news(tab).starts_with("Drag a ring")
}

test "the arrow keys twist the ring that a hint has lit" {
  tab = sit_down()
  order(tab, "Meet Me Halfway")
  press_all(tab, "up h")
  expect news(tab).starts_with("Twist the inner ring")
  tab.press("right")
  expect news(tab).starts_with("Enter twists the inner ring")
}

// The rings of a plate that has three, from the center out, each with a radius near its inner edge.
const names: List<Text> = ["inner", "middle", "outer"]
const radii: List<F64> = [100.0, 188.0, 276.0]

// This looks at a corner of a tile, where there's only sauce.
fn lit_ring(tab: BrowserTab) -> Int? {
  for ring, radius in radii {
    if color(tab, 0.33, radius) == lit_sauce { return ring }
  }

  none
}

test "Up and Down move the light, and Right twists the ring that's lit" {
  set_time_limit(300s)
  var rng = random.new(1)
  tab = sit_down()
  tab.set_reduced_motion(true)
  order(tab, "Cacio e Pepe")
  for _ in 0..30 {
    match rng.below(4) {
      0 => point_at(tab, F64(rng.below(8)), radii[rng.below(3)])
      1 => tab.hover("Menu")
      2 => tab.press("h")
      else => press_all(tab, "right enter z")
    }

    // With nothing lit, any key starts at the outer ring.
    lit = lit_ring(tab)
    match rng.below(3) {
      0 => {
        tab.press("up")
        expect lit_ring(tab) == (lit.map(ring => min(ring + 1, 2)) else 2)
      }
      1 => {
        tab.press("down")
        expect lit_ring(tab) == (lit.map(ring => max(ring - 1, 0)) else 2)
      }
      else => {
        tab.press("right")
        expect news(tab).starts_with("Enter twists the {names[lit else 2]} ring")
        tab.press("escape")
      }
    }
  }
}

test "a ring stays lit as the keys bring it back, and afterward" {
  tab = sit_down()
  order(tab, "Cacio e Pepe")
  press_all(tab, "down down right")
  wait(1s)
  tab.press("left")

  // The first look comes while the ring is still moving.
  for _ in 0..4 { expect color(tab, 0.33, radii[1]) == lit_sauce }
  tab.press("right")
  expect news(tab).starts_with("Enter twists the middle ring 1 notch clockwise.")
}

test "after any keys, Enter takes a turn if a ring is out of place, or else presses a button" {
  set_time_limit(300s)
  var rng = random.new(1)
  tab = sit_down()
  tab.set_reduced_motion(true)

  // This dish has one diner, so none of its twists is refused.
  order(tab, "The Long Way Home")
  tab.focus("Mute")
  strokes: List<(Text, Int)> = [("right", 1), ("left", -1), ("right right right right", 4)]
  for _ in 0..20 {
    var notches = 0
    for _ in 0..rng.between(1, 4) {
      if rng.below(8) == 0 {
        tab.press(["up", "down", "escape"][rng.below(3)])
        notches = 0
      } else {
        (keys, moved) = strokes[rng.below(strokes.size)]
        press_all(tab, keys)
        notches += moved
      }
    }

    (lit, was_muted) = (lit_ring(tab), tab.is_visible("Unmute"))
    tab.press("enter")
    is_in_place = notches % 8 == 0
    expect (tab.is_visible("Unmute") != was_muted) == is_in_place
    expect turns(tab) == if is_in_place { "0" } else { "1" }
    expect lit_ring(tab) == lit
    tab.press("z")
  }
}
