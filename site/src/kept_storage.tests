// Kept games when storage is damaged, full or shared with another tab.
import test_tabs { css }
import ./player { best, inner, marks, order, outer, party, press_all, sit_down, turns, twist }

with test_tabs

test "a damaged game is ignored whole, and costs no other dish anything" {
  set_time_limit(180s)
  tab = sit_down()
  twist(tab, outer, 3.0)
  twist(tab, inner, 4.0)
  tab.click("Undo")
  order(tab, "Bella Notte")

  // The first of these is sound, which shows that the rest are put where the page looks.
  tab.store(:local, "noodles-game/Bella Notte", `{"twists":[{"ring":0,"notches":1}]}`)
  tab.reload()
  expect turns(tab) == "1"
  for damaged in [
    `{"twists":[{"ring":1,"notches":4}]}`,
    `{"twists":[{"ring":2,"notches":1}]}`,
    `{"twists":[{"ring":0,"notches":1},{"ring":1,"notches":3}]}`,
    "nonsense",
  ] {
    tab.store(:local, "noodles-game/Bella Notte", damaged)
    tab.reload()
    expect tab.texts(css(".order h2")) == ["Bella Notte"] and turns(tab) == "0" and best(tab) == "–"
    expect marks(tab) == ["Table for Two: 1 turn in"]
    order(tab, "Table for Two")
    expect turns(tab) == "1" and best(tab) == "2"
    order(tab, "Bella Notte")
    expect turns(tab) == "0"
  }
}

test "an open menu's marks follow another tab's saves" {
  (reader, player) = (sit_down(), sit_down())
  reader.click("Menu")
  twist(player, outer, 3.0)
  expect reader.texts(css(".kept")) == ["1 turn in"] and turns(reader) == "0"
  player.click("Restart")
  expect reader.count(css(".kept")) == 0
}

test "the later save of a dish wins, and neither tab changes the other's plate" {
  set_time_limit(120s)
  (one, other) = (sit_down(), sit_down())
  twist(one, outer, 3.0)
  expect turns(other) == "0"
  twist(other, outer, 1.0)
  twist(other, outer, -1.0)
  expect turns(one) == "1" and party(one)[1] == "Basil is fed"
  order(one, "Table for Two")
  expect turns(one) == "1"

  order(one, "Bella Notte")
  twist(one, inner, 1.0)
  twist(other, outer, 1.0)
  order(one, "Table for Two")
  expect turns(one) == "3" and party(one)[1] == "Basil is hungry"
  order(other, "Bella Notte")
  expect turns(other) == "1" and party(other)[1] == "Basil is fed"
}

test "a move that changes nothing leaves another tab's game alone" {
  set_time_limit(120s)
  (idle, busy) = (sit_down(), sit_down())
  order(idle, "Bella Notte")
  order(busy, "Bella Notte")
  twist(busy, inner, 1.0)

  // This twist is refused.
  twist(idle, outer, 4.0)
  press_all(idle, "z r")
  expect turns(idle) == "0"

  // This plate is untouched, so choosing its dish brings back the game that the menu marks.
  order(idle, "Bella Notte")
  expect turns(idle) == "1"
}

test "a tab that slept through another's save still brings back the later game" {
  tab = sit_down()
  tab.store(
    :local,
    "noodles-game/Bella Notte",
    `{"twists":[{"ring":0,"notches":1}]}`,
    is_heard: false,
  )
  order(tab, "Bella Notte")
  expect turns(tab) == "1" and party(tab)[1] == "Basil is fed"
}

test "when storage is full, play goes on, and an older save doesn't come back" {
  set_time_limit(120s)
  tab = sit_down()
  twist(tab, outer, 3.0)
  tab.set_storage_full(true)
  twist(tab, inner, 1.0)
  order(tab, "Bella Notte")
  order(tab, "Table for Two")
  expect turns(tab) == "2"
  tab.reload()
  expect turns(tab) == "0"

  twist(tab, outer, 3.0)
  twist(tab, inner, 4.0)
  expect party(tab) == ["Alba is fed", "Basil is fed"] and best(tab) == "2"
  order(tab, "Table for Two")
  expect turns(tab) == "0"

  // Once there's room again, the next turn saves the whole game.
  twist(tab, outer, 3.0)
  tab.set_storage_full(false)
  twist(tab, inner, 1.0)
  tab.reload()
  expect turns(tab) == "2" and party(tab)[1] == "Basil is fed"
}
