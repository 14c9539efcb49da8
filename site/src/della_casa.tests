// The list of homemade plates, Remove, and storage that's damaged, full or shared.
import test_tabs { becomes_true, css }
import ./cook {
  all_stored, card, della_casa, enter_kitchen, first_table, key_of, link_to, notice,
  only_this_visit, open_link, remove, serve, set_draft, unplayed,
}
import ./player { hold, inner, marks, news, order, outer, sit_down, three_rings, twist }
import ./rules/code { code_of }
import ./rules/helpers { draft_of, pair, slow_to_taste, solo }
import ./rules/menu { dishes }
import ./rules/notation { write_plate }

with test_tabs

test "plates that share a name have their own scores and games, and a reload opens on one" {
  set_time_limit(240s)
  tab = sit_down()
  tab.set_reduced_motion(true)
  twist(tab, outer, 3.0)
  twist(tab, inner, 4.0)
  serve(tab, solo, "Table for Two")
  serve(tab, pair, "Table for Two")
  expect della_casa(tab) == ["Table for Two 0 of 3 stars"; 2]
  expect card(tab) == unplayed("Table for Two", 4)

  twist(tab, inner, 6.0)
  twist(tab, outer, 2.0)
  expect news(tab) == "Slurp! That fed Basil."
  tab.reload()
  expect card(tab) == "Table for Two, par 4, 2 turns, best –"
  expect marks(tab).size == 1
  expect della_casa(tab) == ["Table for Two 0 of 3 stars 2 turns in", "Table for Two 0 of 3 stars"]

  twist(tab, inner, 1.0)
  twist(tab, outer, 4.0)
  expect card(tab) == "Table for Two, par 4, 4 turns, best 4"
  tab.click("See the menu")
  expect tab.count(css(".dish[aria-current=true]")) == 1
  tab.click(css(".homemade > :nth-child(2) .name"))
  expect card(tab) == unplayed("Table for Two", 2)
  tab.click("Menu")
  tab.click(css(".dishes .name", text: "Table for Two"))
  expect card(tab) == "Table for Two, par 2, 0 turns, best 2"
}

test "serving a plate again just chooses it, with its first name, its place and its game" {
  set_time_limit(180s)
  tab = sit_down()
  tab.set_reduced_motion(true)
  serve(tab, pair, "Pair")
  twist(tab, inner, 6.0)
  serve(tab, solo, "Solo")
  serve(tab, pair, "Again")
  expect card(tab) == "Pair, par 4, 1 turns, best –"
  expect della_casa(tab) == ["Solo 0 of 3 stars", "Pair 0 of 3 stars 1 turn in"]
}

test "Remove forgets one plate, with its score and game, and leaves the rest" {
  set_time_limit(240s)
  tab = sit_down()
  tab.set_reduced_motion(true)
  serve(tab, solo, "Solo")
  twist(tab, inner, 4.0)
  twist(tab, outer, 6.0)
  tab.click("Restart")
  twist(tab, inner, 1.0)
  serve(tab, solo.replace("─", "."), "Bare")
  twist(tab, inner, 4.0)
  tab.click("Restart")
  twist(tab, inner, 1.0)

  remove(tab, "Solo")
  expect card(tab) == "Bare, par 1, 1 turns, best 1"
  tab.reload()
  expect della_casa(tab) == ["Bare 3 of 3 stars 1 turn in"]
  expect all_stored(tab)
    .all(entry => not "{entry.0} {entry.1 else ""}".contains(code_of(draft_of(solo))))
}

test "a plate that's removed has no score or game when its link is opened again" {
  set_time_limit(240s)
  tab = sit_down()
  tab.set_reduced_motion(true)
  open_link(tab, link_to(solo, "Solo"))
  twist(tab, inner, 4.0)
  twist(tab, outer, 6.0)
  tab.click("Restart")
  twist(tab, inner, 1.0)
  stored = all_stored(tab)
  remove(tab, "Solo", answer: "Keep it")
  expect card(tab) == "Solo, par 2, 1 turns, best 2" and all_stored(tab) == stored

  remove(tab, "Solo")
  expect card(tab) == first_table and della_casa(tab).is_empty()
  tab.reload()
  expect card(tab) == first_table and della_casa(tab).is_empty()
  open_link(tab, link_to(solo, "Solo"))
  expect card(tab) == unplayed("Solo", 2)
}

test "a plate that another tab removes leaves the table, even while a ring is held" {
  set_time_limit(180s)
  (one, other) = (sit_down(), sit_down())
  serve(one, write_plate(dishes[5].puzzle.plate), "Long")
  hold(one, three_rings[0], 1.0)
  remove(other, "Long")
  one.pointer_up()
  expect card(one) == first_table and della_casa(one).is_empty()
}

test "two tabs that are tasting at once don't lose each other's plates" {
  set_time_limit(240s)
  (one, other) = (sit_down(), sit_down())
  enter_kitchen(one)
  set_draft(one, slow_to_taste, name: "Slow")
  enter_kitchen(other)
  one.click("Serve")
  other.click("Serve")
  expect becomes_true(9s, () => card(one) == card(other) and card(one).starts_with("Slow"))

  serve(one, solo, "Solo")
  serve(other, pair, "Pair")
  for tab in [one, other] {
    expect della_casa(tab) == ["Pair 0 of 3 stars", "Solo 0 of 3 stars", "Slow 0 of 3 stars"]
  }
}

test "a tab that slept through another's save keeps that plate, and its name" {
  set_time_limit(180s)
  tab = sit_down()
  key = key_of(solo)
  serve(tab, solo, "First")
  text = tab.stored(:local, key)
  remove(tab, "First")
  set_draft(tab, solo, name: "Second")
  enter_kitchen(tab)
  tab.store(:local, key, text, is_heard: false)
  tab.click("Serve")
  expect card(tab).starts_with("First") and tab.stored(:local, key) == text
}

test "a damaged plate is ignored, at no cost to the others" {
  set_time_limit(240s)
  tab = sit_down()
  serve(tab, pair, "Pair")
  twist(tab, inner, 6.0)
  serve(tab, solo, "Solo")
  key = key_of(solo)
  of_pair = tab.stored(:local, key_of(pair)) else panic("it's not saved")
  tab.store(:local, "noodles-plate/nonsense", of_pair)
  for damaged in ["nonsense", of_pair] {
    tab.store(:local, "noodles", `{"last_dish":"casa/` + code_of(draft_of(solo)) + `"}`)
    tab.store(:local, key, damaged, is_heard: false)
    tab.reload()
    expect card(tab) == first_table and della_casa(tab) == ["Pair 0 of 3 stars 1 turn in"]
  }

  serve(tab, solo, "Mended")
  expect della_casa(tab) == ["Mended 0 of 3 stars", "Pair 0 of 3 stars 1 turn in"]
}

test "when storage is full, a plate lasts for this visit, and the card says so" {
  set_time_limit(240s)
  tab = sit_down()
  serve(tab, pair, "Pair")
  expect notice(tab) == ""
  set_draft(tab, solo, name: "Solo")
  tab.set_storage_full(true)
  enter_kitchen(tab)
  tab.click("Serve")
  expect card(tab) == unplayed("Solo", 2) and notice(tab) == only_this_visit

  twist(tab, inner, 1.0)
  order(tab, "Pair")
  expect notice(tab) == ""
    and della_casa(tab) == ["Solo 0 of 3 stars 1 turn in", "Pair 0 of 3 stars"]
  order(tab, "Solo")
  expect card(tab) == "Solo, par 2, 1 turns, best –" and notice(tab) == only_this_visit

  // Once there's room, serving it again saves it.
  has_room = each(false, true)
  if has_room {
    tab.set_storage_full(false)
    serve(tab, solo, "Again")
    expect notice(tab) == ""
  }

  tab.reload()
  expect della_casa(tab).map(words => words[..4])
    == if has_room { ["Solo", "Pair"] } else { ["Pair"] }
}
