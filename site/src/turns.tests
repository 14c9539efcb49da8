// Taking turns at the table, with Undo, Restart and choosing a dish.
import test_tabs { wait }
import ./player { best, inner, news, order, outer, party, sit_down, turns, twist }

with test_tabs

test "two twists feed the first table, and Undo and Restart go back" {
  tab = sit_down()
  expect party(tab) == ["Alba is hungry", "Basil is hungry"] and tab.is_disabled("Undo")
  twist(tab, outer, 3.0)
  expect turns(tab) == "1" and news(tab) == "Slurp! That fed Basil."
  twist(tab, inner, 4.0)
  expect turns(tab) == "2" and party(tab) == ["Alba is fed", "Basil is fed"]
  tab.click("Undo")
  expect turns(tab) == "1" and party(tab) == ["Alba is hungry", "Basil is fed"]
  tab.click("Restart")
  expect turns(tab) == "0" and party(tab) == ["Alba is hungry", "Basil is hungry"]
  tab.click("Undo")
  expect turns(tab) == "1"
}

test "a twist that joins two diners springs back, and costs nothing" {
  tab = sit_down()
  order(tab, "Bella Notte")
  twist(tab, outer, 4.0)
  expect news(tab) == "Alba and Basil would share a noodle! That twist doesn't count."
  wait(3s)
  expect turns(tab) == "0" and tab.is_disabled("Undo")
}

test "choosing the dish that's on the table keeps its game, unless that's finished" {
  tab = sit_down()
  twist(tab, outer, 3.0)
  order(tab, "Table for Two")
  expect turns(tab) == "1" and tab.is_enabled("Undo")
  twist(tab, inner, 4.0)
  order(tab, "Table for Two")
  expect turns(tab) == "0" and best(tab) == "2"
}
