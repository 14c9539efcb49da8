// What the card says of a twist. It answers the last thing that the player did, whatever it was
// saying before.
import test_tabs
import ./play/words { story_of }
import ./player { news, order, outer, press_all, sit_down, turns, twist, twist_by_keys }
import ./rules/menu { dishes }
import ./rules/plate { Twist, slice_count }
import ./rules/turn { stages }

with test_tabs

test "a held ring warns of a join that would only come after the slide" {
  tab = sit_down()
  order(tab, "The Last Noodle")
  press_all(tab, "down down down down left left enter up up left enter up right right right right")
  expect news(tab)
    == "Enter twists the outer ring 4 notches clockwise. "
      + "Careful! After the slide, Basil and Cleo would share a noodle."
  tab.press("enter")
  expect turns(tab) == "2" and news(tab).ends_with("That twist doesn't count.")
}

test "a refused twist is explained even while a hint is showing" {
  tab = sit_down()
  order(tab, "Bella Notte")
  tab.click("Hint")
  twist(tab, outer, 4.0)
  expect news(tab) == "Alba and Basil would share a noodle! That twist doesn't count."
  tab.click("Hint")
  expect news(tab) == "Twist the inner ring 1 notch clockwise. You can finish in 2 more turns."
}

test "every slurp and refusal is told, and a hint can be had after each" {
  set_time_limit(300s)
  dish = dishes[each(2, 3)]
  tab = sit_down()
  tab.set_reduced_motion(true)
  order(tab, dish.name)
  for ring in 0..2 {
    for notches in 1..slice_count {
      story = story_of(stages(dish.puzzle.plate, Twist { ring, notches }))
      if story.is_empty() { continue }

      for lead_in in ["", "h"] {
        press_all(tab, lead_in)
        twist_by_keys(tab, 1 - ring, notches)
        expect news(tab) == story
        if story.starts_with("Slurp!") { tab.press("z") }
      }

      tab.press("h")
      expect news(tab).starts_with("Twist the")
    }
  }
}
