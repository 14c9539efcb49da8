// The chef's hints, warnings of a dead end, and what's said when the search gives up.
import test_tabs { BrowserTab, becomes_true, css, wait }
import ./player {
  color, inner, news, order, outer, party, press_all, read_hint, sit_down, turns, twist,
  twist_by_keys,
}

with test_tabs

const dead_end = "What's left can't feed everyone now. Undo, and try another way."
const cannot_tell = "The chef can't tell if this can still be finished."

test "hints follow the recipe, and find a new way once the player has left it" {
  tab = sit_down()
  tab.click("Hint")
  expect news(tab) == "Twist the outer ring 3 notches clockwise. You can finish in 2 more turns."
  expect color(tab, 3.0, outer + 46.0) == "#ffffff"
  twist(tab, outer, 3.0)
  expect news(tab) == "Slurp! That fed Basil."

  // The recipe's last twist is 4 notches, and this makes 1 of them.
  twist(tab, inner, 1.0)
  tab.click("Hint")
  wait(1s)
  expect news(tab) == "Twist the inner ring 3 notches clockwise. You can finish in 1 more turn."

  // A hint isn't given again unless it's asked for.
  tab.click("Restart")
  expect news(tab).starts_with("Drag a ring") and color(tab, 3.0, outer + 46.0) != "#ffffff"
}

test "the player is told when a slurp has left someone with no way to eat" {
  tab = sit_down()
  order(tab, "Two for One")
  twist(tab, inner, -3.0)
  expect news(tab).starts_with("Slurp!")
  expect becomes_true(4s, () => news(tab) == dead_end)
  tab.click("Hint")
  expect news(tab) == dead_end
  tab.click("Undo")
  twist(tab, outer, 1.0)
  expect news(tab).starts_with("A slide can finish")
  twist(tab, outer, -3.0)
  expect party(tab) == ["Alba is fed", "Basil is fed"] and news(tab).contains("and the slide fed")
}

test "the chef warns of a dead end in a game that's brought back" {
  set_time_limit(120s)
  tab = sit_down()
  order(tab, "Two for One")
  twist(tab, inner, -3.0)
  order(tab, "Table for Two")
  order(tab, "Two for One")
  expect becomes_true(4s, () => news(tab) == dead_end)
  tab.reload()
  expect becomes_true(4s, () => news(tab) == dead_end)
}

// Inner by 1, the third ring in by 4, the second ring in by 3 and outer by 2, which is a dead end.
const stumping_keys = "down down down down right enter up right right right right enter "
  + "up right right right enter up right right enter"

fn sit_at_the_last_noodle() -> BrowserTab {
  tab = sit_down()
  tab.set_reduced_motion(true)
  order(tab, "The Last Noodle")
  tab
}

fn comes_to_say(tab: BrowserTab, words: Str) -> Bool { becomes_true(30s, () => news(tab) == words) }

// Silence on the card means that the plate can still be finished, so the chef has to speak up.
test "a chef who gives up says so unasked, after the news, and in answer to Hint" {
  set_time_limit(180s)
  tab = sit_at_the_last_noodle()
  press_all(tab, stumping_keys)
  expect news(tab) == "Slurp! That fed Alba."
  expect comes_to_say(tab, "Slurp! That fed Alba. {cannot_tell}")

  tab.press("right")
  expect news(tab) == "Enter twists the outer ring 1 notch clockwise."
  tab.press("escape")
  expect news(tab) == "Slurp! That fed Alba. {cannot_tell}"

  tab.click("Hint")
  expect news(tab) == cannot_tell
  tab.reload()
  expect comes_to_say(tab, cannot_tell)
  tab.click("Undo")
  expect news(tab).starts_with("The whole table")
}

test "the chef says the same on giving up at a plate that can be finished" {
  set_time_limit(180s)
  tab = sit_at_the_last_noodle()
  press_all(tab, "down down down down right enter up up left left enter")

  // The chef waits while a ring is held, which this one no longer is.
  press_all(tab, "right left")
  expect comes_to_say(tab, "Slurp! That fed Cleo. {cannot_tell}")
}

test "the chef's words follow a refusal too, and fit the card on a phone, either way up" {
  set_time_limit(180s)
  tab = sit_at_the_last_noodle()
  press_all(tab, "down down down down right enter up up left left enter up left left enter")
  refusal = "Alba and Basil would share a noodle! That twist doesn't count."
  expect comes_to_say(tab, "{refusal} {cannot_tell}")
  for (width, height) in [(390, 680), (360, 640), (844, 390)] {
    tab.resize(width, height)
    (words, button) = (tab.bounding_box(css(".news")), tab.bounding_box("Hint"))
    expect not tab.overflows_horizontally(css("html"))
      and not tab.overflows_horizontally(css(".news"))
    expect words.y + words.height <= button.y and button.y + button.height <= F64(height)
  }
}

// Does what the chef says, and returns how many turns that promised.
fn take_hint(tab: BrowserTab) -> Int {
  tab.click("Hint")
  expect becomes_true(30s, () => news(tab) != "The chef is thinking…")
  hint = read_hint(tab)
  twist_by_keys(tab, hint.depth, hint.notches)
  hint.promised_turns
}

fn finishes_by_hints(tab: BrowserTab, within: Int) -> Bool {
  promise = take_hint(tab)
  expect promise <= within
  for _ in 1..promise {
    if tab.is_enabled("Hint") { _ = take_hint(tab) }
  }

  tab.is_visible(css(".bill"))
}

test "while nobody has eaten, Hint gives a twist even where the search gives up" {
  set_time_limit(300s)
  tab = sit_at_the_last_noodle()
  for depth, notches in [2, -1, -1, 1] { twist_by_keys(tab, depth, notches) }
  expect turns(tab) == "4" and finishes_by_hints(tab, 10)
}

test "where the search gives up, Hint twists back, and counts two twists of one ring as one" {
  set_time_limit(300s)
  tab = sit_at_the_last_noodle()
  for depth, notches in [2, -1, -1, 1] { twist_by_keys(tab, depth, notches) }
  twist_by_keys(tab, 3, 1)
  for notches in ["2 notches", "1 notch"] {
    tab.click("Hint")
    expect comes_to_say(
      tab,
      "Twist the inner ring {notches} counterclockwise. You can finish in 10 more turns.",
    )
    tab.click("Undo")
  }
}

test "Hint keeps its promise in a kept game too" {
  set_time_limit(300s)
  tab = sit_at_the_last_noodle()
  twist_by_keys(tab, 3, 1)
  twist_by_keys(tab, 0, 3)
  tab.reload()
  expect turns(tab) == "2" and finishes_by_hints(tab, 8)
}
