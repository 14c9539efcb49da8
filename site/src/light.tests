// Whatever has lit a ring, the keys act on the one that the player can see is lit.
import random
import test_tabs { BrowserTab, wait }
import ./player { color, news, order, point_at, press_all, sit_down, turns }

with test_tabs

// The rings of a plate that has three, from the center out, each with a radius near its inner edge.
const names: List<Text> = ["inner", "middle", "outer"]
const radii: List<F64> = [100.0, 188.0, 276.0]

// This looks at a corner of a tile, where there's only sauce.
fn lit_ring(tab: BrowserTab) -> Int? {
  for ring, radius in radii {
    if color(tab, 0.33, radius) == "#e8642c" { return ring }
  }

  none
}

test "Up and Down move the light, and Right twists the ring that's lit" {
  set_time_limit(300s)
  var rng = random.new(1)
  tab = sit_down()
  tab.set_reduced_motion(true)
  order(tab, "Cacio e Pepe")
  for _ in 0..30 {
    match rng.below(4) {
      0 => point_at(tab, F64(rng.below(8)), radii[rng.below(3)])
      1 => tab.hover("Menu")
      2 => tab.press("h")
      else => press_all(tab, "right enter z")
    }

    // With nothing lit, any key starts at the outer ring.
    lit = lit_ring(tab)
    match rng.below(3) {
      0 => {
        tab.press("up")
        expect lit_ring(tab) == (lit.map(ring => min(ring + 1, 2)) else 2)
      }
      1 => {
        tab.press("down")
        expect lit_ring(tab) == (lit.map(ring => max(ring - 1, 0)) else 2)
      }
      else => {
        tab.press("right")
        expect news(tab).starts_with("Enter twists the {names[lit else 2]} ring")
        tab.press("escape")
      }
    }
  }
}

test "a ring stays lit as the keys bring it back, and afterward" {
  tab = sit_down()
  order(tab, "Cacio e Pepe")
  press_all(tab, "down down right")
  wait(1s)
  tab.press("left")

  // The first look comes while the ring is still moving.
  for _ in 0..4 { expect color(tab, 0.33, radii[1]) == "#e8642c" }
  tab.press("right")
  expect news(tab).starts_with("Enter twists the middle ring 1 notch clockwise.")
}

test "after any keys, Enter takes a turn if a ring is out of place, or else presses a button" {
  set_time_limit(300s)
  var rng = random.new(1)
  tab = sit_down()
  tab.set_reduced_motion(true)

  // This dish has one diner, so none of its twists is refused.
  order(tab, "The Long Way Home")
  tab.focus("Mute")
  strokes: List<(Text, Int)> = [("right", 1), ("left", -1), ("right right right right", 4)]
  for _ in 0..20 {
    var notches = 0
    for _ in 0..rng.between(1, 4) {
      if rng.below(8) == 0 {
        tab.press(["up", "down", "escape"][rng.below(3)])
        notches = 0
      } else {
        (keys, moved) = strokes[rng.below(strokes.size)]
        press_all(tab, keys)
        notches += moved
      }
    }

    (lit, was_muted) = (lit_ring(tab), tab.is_visible("Unmute"))
    tab.press("enter")
    is_in_place = notches % 8 == 0
    expect (tab.is_visible("Unmute") != was_muted) == is_in_place
    expect turns(tab) == if is_in_place { "0" } else { "1" }
    expect lit_ring(tab) == lit
    tab.press("z")
  }
}
