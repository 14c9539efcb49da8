// The special of the day, on the page.
import test_tabs { becomes_true, css, wait }
import ./cook { card, enter_kitchen, press_serve, start_afresh, unplayed }
import ./player {
  best, marks, news, order_special, press_all, read_hint, sit_down, three_rings, turns, twist,
  twist_by_keys,
}

with test_tabs

test "the special follows the player's own date, and the hints finish it in par" {
  set_time_limit(120s)

  // These two zones are 25 hours apart, so they never have the same date.
  east = sit_down(browser: "east", zone: "Pacific/Kiritimati")
  expect order_special(east) == "1 Mar 2027 Special"

  // The page cooks the plate that rules/special.tests has for that date.
  east.click("Hint")
  expect news(east) == "Twist the inner ring 1 notch clockwise. You can finish in 5 more turns."
  east.close()
  tab = sit_down(browser: "west", zone: "Pacific/Pago_Pago")
  expect order_special(tab) == "28 Feb 2027 Special"

  for _ in 0..6 {
    if not tab.is_enabled("Hint") { break }
    tab.click("Hint")
    hint = read_hint(tab)
    twist(tab, three_rings[hint.depth], F64(hint.notches))
  }

  expect becomes_true(6s, () => tab.is_visible("Perfetto!"))
  expect [turns(tab)] == tab.texts(css("#par")) and best(tab) == turns(tab)
  tab.click("See the menu")
  expect tab.count(css(".special .earned")) == 3 and tab.is_visible("0 of 60 stars")
}

test "a special keeps its game, which a screen reader is told of, and the next day's starts fresh" {
  set_time_limit(180s)
  tab = sit_down()
  tab.set_reduced_motion(true)
  expect order_special(tab) == "1 Mar 2027 Special"
  press_all(tab, "down down down right enter")
  tab.reload()
  expect tab.texts(css(".order h2")) == ["Table for Two"] and turns(tab) == "0"
  tab.click("Menu")
  expect becomes_true(60s, () => tab.count(css(".special .dish")) == 1)
  expect tab.name_of(css(".special .dish")) == "1 Mar 2027 Special 0 of 3 stars 1 turn in"
  tab.click(css(".special .dish"))
  expect turns(tab) == "1"

  // That twist was the first of the recipe's five, so this is the plate that it left.
  tab.click("Hint")
  expect news(tab).ends_with("You can finish in 4 more turns.")

  tab.close()
  wait(24h)
  tomorrow = sit_down()
  expect order_special(tomorrow) == "2 Mar 2027 Special"
  expect turns(tomorrow) == "0" and marks(tomorrow).is_empty()
}

test "a copy of the special is a separate dish, with none of its turns" {
  set_time_limit(180s)
  tab = sit_down()
  tab.set_reduced_motion(true)
  expect order_special(tab) == "1 Mar 2027 Special"
  twist_by_keys(tab, 2, 1)
  enter_kitchen(tab)
  start_afresh(tab, "Copy of 1 Mar 2027 Special")
  press_serve(tab)
  expect card(tab) == unplayed("My plate", 5) and marks(tab) == ["1 Mar 2027 Special: 1 turn in"]
}
