// Best scores and the last dish, when some of what's saved is damaged.
import json
import random
import test_tabs { BrowserTab, css }
import ./cook { card }
import ./player { best, inner, order, outer, sit_down, twist }
import ./rules/menu { dishes }

with test_tabs

fn open_with(saved: Str) -> BrowserTab {
  tab = sit_down()
  tab.set_reduced_motion(true)
  tab.store(:local, "noodles", saved)
  tab.reload()
  tab
}

test "a best that isn't a whole number counts as none, and costs nothing else" {
  set_time_limit(120s)
  damaged = each("7.5", `"x"`, "null", "[7]")
  tab = open_with(
    `{"fewest_turns":{"Table for Two":2,"Vongole":` + damaged + `},"last_dish":"Vongole"}`
  )
  expect tab.texts(css(".order h2")) == ["Vongole"] and best(tab) == "–"
  tab.click("Menu")
  expect tab.is_visible("3 of 60 stars")
  tab.click("Close")
  order(tab, "Table for Two")
  expect best(tab) == "2"
  tab.reload()
  expect card(tab) == "Table for Two, par 2, 0 turns, best 2"
}

test "a damaged last dish costs no score, and the page opens on Table for Two" {
  tab = open_with(`{"fewest_turns":{"Table for Two":2,"Vongole":7.5},"last_dish":7}`)
  expect card(tab) == "Table for Two, par 2, 0 turns, best 2"
}

test "the next finished game replaces a damaged best, even one that the tab slept through" {
  set_time_limit(120s)
  tab = open_with("\{}")
  for (radius, notches) in [(outer, 3.0), (inner, 1.0)] { twist(tab, radius, notches) }
  tab.store(
    :local,
    "noodles",
    `{"fewest_turns":{"Table for Two":2.5,"Bella Notte":7}}`,
    is_heard: false,
  )
  twist(tab, inner, 3.0)
  tab.reload()
  expect best(tab) == "3"
  order(tab, "Bella Notte")
  expect best(tab) == "7"
}

// Values of every kind, none of which is a whole number or a dish.
const damage: List<Text> = [
  "9.5",
  "-0.25",
  "95e-1",
  "1e999",
  "NaN",
  `"9"`,
  `""`,
  `"\ud83c"`,
  "true",
  "null",
  "[]",
  "[9]",
  "\{}",
  `{"Table for Two":9}`,
  `{"a":1,"a":2}`,
  "[".repeat(200) + "]".repeat(200),
]

test "whatever else is damaged, each sound score shows, and outlasts a save" {
  set_time_limit(300s)
  var rng = random.new(1)
  tab = open_with("\{}")
  for harm in damage {
    // Each dish has a sound score, a damaged one or none.
    var members = List<Text>(), bests = List<Int?>()
    for dish in dishes {
      (roll, turns) = (rng.below(3), dish.puzzle.par() + rng.below(5))
      bests.push(if roll == 0 { turns } else { none })
      if roll < 2 {
        members.push(json.quote(dish.id) + if roll == 0 { ":{turns}" } else { ":{harm}" })
      }
    }

    last = if rng.below(3) == 0 { none } else { some(rng.below(dishes.size)) }
    last_dish = last.map(i => json.quote(dishes[i].id)) else harm
    rng.shuffle(edit members)
    tab.store(
      :local,
      "noodles",
      `{"last_dish":` + last_dish + `,"fewest_turns":{` + members.join(",") + "}}",
    )

    stars =
      List.filled_by(dishes.size, i => bests[i].map(turns => dishes[i].puzzle.stars(turns)) else 0)
    var on_table = last else 0
    for _ in 0..2 {
      tab.reload()
      expect tab.texts(css(".order h2")) == [dishes[on_table].name]
      expect best(tab) == (bests[on_table].map(turns => "{turns}") else "–")
      tab.click("Menu")
      expect tab.is_visible("{stars.sum()} of 60 stars")
      on_table = rng.below(dishes.size)
      tab.click(css(".dish .name", text: dishes[on_table].name))
    }
  }
}
