// Best scores, stars and the last dish, with other tabs and with damage to what's saved.
import json
import random
import test_tabs { BrowserTab, css, wait }
import ./cook { card }
import ./player { best, inner, order, outer, party, sit_down, turns, twist }
import ./rules/menu { dishes }

with test_tabs

test "the bill shows the stars, and only the best score is kept" {
  set_time_limit(120s)
  tab = sit_down()
  expect best(tab) == "–"
  for (radius, notches) in [(outer, 3.0), (inner, 1.0), (inner, 3.0)] {
    twist(tab, radius, notches)
  }

  wait(3s)
  expect tab.texts(css(".bill p")) == ["You took 3 turns, and par is 2."]
  expect tab.attribute(css(".bill .stars"), "aria-label") == "2 of 3 stars" and best(tab) == "3"

  // A finished plate can't be twisted.
  twist(tab, 330.0, 1.0)
  expect turns(tab) == "3"

  tab.click("Try again")
  for (radius, notches) in [(outer, 3.0), (inner, 4.0)] { twist(tab, radius, notches) }
  tab.click("Undo")
  for (radius, notches) in [(inner, 1.0), (inner, 3.0)] { twist(tab, radius, notches) }
  wait(3s)
  expect turns(tab) == "3" and best(tab) == "2"

  tab.click("Next plate")
  expect tab.is_disabled("Undo")
  tab.reload()
  expect tab.texts(css(".order h2")) == ["Meet Me Halfway"] and tab.texts(css("#par")) == ["3"]
  expect best(tab) == "–" and tab.is_disabled("Undo")
  tab.click("Menu")
  expect tab.is_visible("3 of 60 stars") and tab.count(css(".dish .earned")) == 3
}

test "scores that another tab has only just saved aren't lost or made worse" {
  tab = sit_down()
  for (radius, notches) in [(outer, 3.0), (inner, 1.0)] { twist(tab, radius, notches) }
  tab.store(
    :local,
    "noodles",
    `{"fewest_turns":{"Table for Two":2,"Bella Notte":7}}`,
    is_heard: false,
  )
  twist(tab, inner, 3.0)
  expect party(tab) == ["Alba is fed", "Basil is fed"] and turns(tab) == "3"
  tab.reload()
  expect best(tab) == "2"
  order(tab, "Bella Notte")
  expect best(tab) == "7"
}

test "saved scores that can't be read are ignored" {
  tab = sit_down()
  tab.store(:local, "noodles", "\{\"last_dish\": 7")
  tab.reload()
  expect tab.texts(css(".order h2")) == ["Table for Two"]
}

test "a saved score below par counts as none, and the next finished game replaces it" {
  tab = sit_down()
  tab.store(
    :local,
    "noodles",
    `{"fewest_turns":{"Table for Two":-3,"Bella Notte":1,"Meet Me Halfway":4}}`,
  )
  tab.reload()
  for (dish, shown, stars) in [
    ("Bella Notte", "–", 0), ("Meet Me Halfway", "4", 2), ("Table for Two", "–", 0),
  ] {
    order(tab, dish)
    expect best(tab) == shown
    tab.click("Menu")
    expect tab.count(css(".dish[aria-current=true] .earned")) == stars
    expect tab.is_visible("2 of 60 stars")
    tab.click("Close")
  }

  for (radius, notches) in [(outer, 3.0), (inner, 1.0), (inner, 3.0)] {
    twist(tab, radius, notches)
  }

  expect best(tab) == "3"
  tab.reload()
  expect best(tab) == "3"
  tab.click("Menu")
  expect tab.is_visible("4 of 60 stars")
}

fn open_with(saved: Str) -> BrowserTab {
  tab = sit_down()
  tab.set_reduced_motion(true)
  tab.store(:local, "noodles", saved)
  tab.reload()
  tab
}

test "a best that isn't a whole number counts as none, and costs nothing else" {
  set_time_limit(120s)
  damaged = each("7.5", `"x"`, "null", "[7]")
  tab = open_with(
    `{"fewest_turns":{"Table for Two":2,"Vongole":` + damaged + `},"last_dish":"Vongole"}`
  )
  expect tab.texts(css(".order h2")) == ["Vongole"] and best(tab) == "–"
  tab.click("Menu")
  expect tab.is_visible("3 of 60 stars")
  tab.click("Close")
  order(tab, "Table for Two")
  expect best(tab) == "2"
  tab.reload()
  expect card(tab) == "Table for Two, par 2, 0 turns, best 2"
}

test "4.0 is a whole number, a number in quotes isn't, and an unknown last dish costs nothing" {
  tab = open_with(
    `{"fewest_turns":{"Table for Two":2,"Vongole":4.0,"Bella Notte":"2"},"last_dish":"Nothing"}`
  )
  expect card(tab) == "Table for Two, par 2, 0 turns, best 2"
  tab.click("Menu")
  expect tab.is_visible("6 of 60 stars")
  tab.click("Close")
  for (dish, shown) in [("Vongole", "4"), ("Bella Notte", "–")] {
    order(tab, dish)
    expect best(tab) == shown
  }
}

test "a damaged last dish costs no score, and the page opens on Table for Two" {
  tab = open_with(`{"fewest_turns":{"Table for Two":2,"Vongole":7.5},"last_dish":7}`)
  expect card(tab) == "Table for Two, par 2, 0 turns, best 2"
}

test "the next finished game replaces a damaged best, even one that the tab slept through" {
  set_time_limit(120s)
  tab = open_with("\{}")
  for (radius, notches) in [(outer, 3.0), (inner, 1.0)] { twist(tab, radius, notches) }
  tab.store(
    :local,
    "noodles",
    `{"fewest_turns":{"Table for Two":2.5,"Bella Notte":7}}`,
    is_heard: false,
  )
  twist(tab, inner, 3.0)
  tab.reload()
  expect best(tab) == "3"
  order(tab, "Bella Notte")
  expect best(tab) == "7"
}

// Values of every kind, none of which is a whole number or a dish.
const damage: List<Text> = [
  "9.5",
  "-0.25",
  "95e-1",
  "1e999",
  "NaN",
  `"9"`,
  `""`,
  `"\ud83c"`,
  "true",
  "null",
  "[]",
  "[9]",
  "\{}",
  `{"Table for Two":9}`,
  `{"a":1,"a":2}`,
  "[".repeat(200) + "]".repeat(200),
]

test "whatever else is damaged, each sound score shows, and outlasts a save" {
  set_time_limit(300s)
  var rng = random.new(1)
  tab = open_with("\{}")
  for harm in damage {
    // Each dish has a sound score, a damaged one or none.
    var members = List<Text>(), bests = List<Int?>()
    for dish in dishes {
      (roll, turns) = (rng.below(3), dish.puzzle.par() + rng.below(5))
      bests.push(if roll == 0 { turns } else { none })
      if roll < 2 {
        members.push(json.quote(dish.id) + if roll == 0 { ":{turns}" } else { ":{harm}" })
      }
    }

    last = if rng.below(3) == 0 { none } else { some(rng.below(dishes.size)) }
    last_dish = last.map(i => json.quote(dishes[i].id)) else harm
    rng.shuffle(edit members)
    tab.store(
      :local,
      "noodles",
      `{"last_dish":` + last_dish + `,"fewest_turns":{` + members.join(",") + "}}",
    )

    stars =
      List.filled_by(dishes.size, i => bests[i].map(turns => dishes[i].puzzle.stars(turns)) else 0)
    var on_table = last else 0
    for _ in 0..2 {
      tab.reload()
      expect tab.texts(css(".order h2")) == [dishes[on_table].name]
      expect best(tab) == (bests[on_table].map(turns => "{turns}") else "–")
      tab.click("Menu")
      expect tab.is_visible("{stars.sum()} of 60 stars")
      on_table = rng.below(dishes.size)
      tab.click(css(".dish .name", text: dishes[on_table].name))
    }
  }
}
