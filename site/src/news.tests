// The card answers the last thing that the player did, whatever it was saying before.
import test_tabs
import ./play/words { story_of }
import ./player { news, order, press_all, sit_down, twist_by_keys }
import ./rules/menu { dishes }
import ./rules/plate { Twist, slice_count }
import ./rules/turn { stages }

with test_tabs

test "every slurp and refusal is told, and a hint can be had after each" {
  set_time_limit(300s)
  dish = dishes[each(2, 3)]
  tab = sit_down()
  tab.set_reduced_motion(true)
  order(tab, dish.name)
  for ring in 0..2 {
    for notches in 1..slice_count {
      story = story_of(stages(dish.puzzle.plate, Twist { ring, notches }))
      if story.is_empty() { continue }

      for lead_in in ["", "h"] {
        press_all(tab, lead_in)
        twist_by_keys(tab, 1 - ring, notches)
        expect news(tab) == story
        if story.starts_with("Slurp!") { tab.press("z") }
      }

      tab.press("h")
      expect news(tab).starts_with("Twist the")
    }
  }
}
