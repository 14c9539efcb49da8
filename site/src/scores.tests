// Best scores and the last dish, when some of what's saved is damaged.
import test_tabs { BrowserTab, css }
import ./cook { card }
import ./player { best, inner, order, outer, sit_down, twist }

with test_tabs

fn open_with(saved: Str) -> BrowserTab {
  tab = sit_down()
  tab.set_reduced_motion(true)
  tab.store(:local, "noodles", saved)
  tab.reload()
  tab
}

test "a best that isn't a whole number counts as none, and costs nothing else" {
  set_time_limit(120s)
  damaged = each("7.5", `"x"`, "null", "[7]")
  tab = open_with(
    `{"fewest_turns":{"Table for Two":2,"Vongole":` + damaged + `},"last_dish":"Vongole"}`
  )
  expect tab.texts(css(".order h2")) == ["Vongole"] and best(tab) == "–"
  tab.click("Menu")
  expect tab.is_visible("3 of 60 stars")
  tab.click("Close")
  order(tab, "Table for Two")
  expect best(tab) == "2"
  tab.reload()
  expect card(tab) == "Table for Two, par 2, 0 turns, best 2"
}

test "a damaged last dish costs no score, and the page opens on Table for Two" {
  tab = open_with(`{"fewest_turns":{"Table for Two":2,"Vongole":7.5},"last_dish":7}`)
  expect card(tab) == "Table for Two, par 2, 0 turns, best 2"
}

test "the next finished game replaces a damaged best, even one that the tab slept through" {
  set_time_limit(120s)
  tab = open_with("\{}")
  for (radius, notches) in [(outer, 3.0), (inner, 1.0)] { twist(tab, radius, notches) }
  tab.store(
    :local,
    "noodles",
    `{"fewest_turns":{"Table for Two":2.5,"Bella Notte":7}}`,
    is_heard: false,
  )
  twist(tab, inner, 3.0)
  tab.reload()
  expect best(tab) == "3"
  order(tab, "Bella Notte")
  expect best(tab) == "7"
}
