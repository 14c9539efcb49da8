// Half-played games are kept through reloads, and while another dish is on the table.
import test_tabs { becomes_true }
import ./player {
  best, china, color, inner, marks, news, order, outer, party, sit_down, turns, twist,
}

with test_tabs

test "a reload brings back a half-played game, but not a finished one" {
  set_time_limit(120s)
  tab = sit_down()
  twist(tab, outer, 3.0)
  tab.reload()
  expect turns(tab) == "1" and party(tab) == ["Alba is hungry", "Basil is fed"]
  expect tab.is_enabled("Undo") and news(tab).starts_with("Drag a ring")

  // Basil's tiles are gone from the first frame, with no slurp to wait for.
  expect color(tab, 0.0, outer) == china

  twist(tab, inner, 4.0)
  expect becomes_true(4s, () => tab.is_visible("You took 2 turns, and par is 2."))
  tab.reload()
  expect turns(tab) == "0" and party(tab) == ["Alba is hungry", "Basil is hungry"]
  expect best(tab) == "2" and tab.is_disabled("Undo")
}

test "each dish keeps its own game, and Undo goes back through its turns" {
  set_time_limit(120s)
  tab = sit_down()
  order(tab, "Meet Me Halfway")
  twist(tab, inner, 4.0)
  twist(tab, inner, 2.0)
  order(tab, "Bella Notte")
  twist(tab, inner, 1.0)
  expect party(tab) == ["Alba is hungry", "Basil is fed"]
  expect marks(tab) == ["Meet Me Halfway: 2 turns in", "Bella Notte: 1 turn in"]

  order(tab, "Meet Me Halfway")
  expect turns(tab) == "2" and party(tab) == ["Alba is fed", "Basil is hungry"]
  tab.click("Undo")
  expect turns(tab) == "1" and party(tab) == ["Alba is fed", "Basil is hungry"]
  tab.click("Undo")
  expect turns(tab) == "0" and party(tab) == ["Alba is hungry", "Basil is hungry"]
  expect tab.is_disabled("Undo")

  order(tab, "Bella Notte")
  expect turns(tab) == "1"
  twist(tab, outer, 3.0)
  expect turns(tab) == "2" and best(tab) == "2" and marks(tab).is_empty()
}

test "a Restart leaves nothing kept, unless it's undone" {
  set_time_limit(120s)
  tab = sit_down()
  twist(tab, outer, 3.0)
  tab.click("Restart")
  tab.reload()
  expect turns(tab) == "0" and tab.is_disabled("Undo") and marks(tab).is_empty()

  twist(tab, outer, 3.0)
  tab.click("Restart")
  tab.click("Undo")
  tab.reload()
  expect turns(tab) == "1" and party(tab)[1] == "Basil is fed"
}

test "Next plate brings back a game, and Undo keeps one that was finished" {
  set_time_limit(120s)
  tab = sit_down()
  tab.set_reduced_motion(true)
  order(tab, "Meet Me Halfway")
  twist(tab, inner, 4.0)
  order(tab, "Table for Two")
  twist(tab, outer, 3.0)
  twist(tab, inner, 4.0)
  tab.click("Undo")
  tab.reload()
  expect turns(tab) == "1" and best(tab) == "2"

  twist(tab, inner, 4.0)
  tab.click("Next plate")
  expect turns(tab) == "1" and party(tab) == ["Alba is fed", "Basil is hungry"]
}
