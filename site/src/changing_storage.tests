// Serving a change when storage is full, or shared with another tab.
import test_tabs { BrowserTab, becomes_true, wait }
import ./cook {
  all_stored, card, choose_each, della_casa, enter_kitchen, heading, lay, link_to, make_bare,
  notice, only_this_visit, open_link, press_change, press_serve, remove, serve, set_draft, tasting,
  unplayed, with_solo,
}
import ./player { hold, inner, news, order, outer, sit_down, twist }
import ./rules/helpers { bare, pair, slow_to_taste, solo }

with test_tabs

const refusal = "Storage is full, so this change can't be saved."

fn serve_solo_as_bare(tab: BrowserTab) {
  press_change(tab, "Solo")
  make_bare(tab)
  tab.type("Name", "Bare")
  press_serve(tab)
}

test "a change that can't be saved is refused, so another tab's change leaves just one plate" {
  set_time_limit(240s)
  (one, other) = (with_solo(), sit_down())
  one.set_storage_full(true)
  serve_solo_as_bare(one)
  expect news(one) == refusal and heading(one) == "Changing Solo" and one.value("Name") == "Bare"
  for tab in [one, other] { expect choose_each(tab) == [unplayed("Solo", 2)] }

  one.set_storage_full(false)
  press_change(other, "Solo")
  lay(other, 0, outer, ".")
  other.type("Name", "Other")
  press_serve(other)
  for _ in 0..2 {
    for tab in [one, other] {
      expect choose_each(tab) == [unplayed("Other", 1)]
      tab.reload()
    }
  }
}

test "a refused change costs nothing, and is served once there's room" {
  set_time_limit(240s)
  tab = with_solo()
  twist(tab, inner, 4.0)
  twist(tab, outer, 6.0)
  tab.click("Restart")
  twist(tab, inner, 1.0)
  stored = all_stored(tab).filter(entry => entry.0 != "noodles-draft")
  tab.set_storage_full(true)
  serve_solo_as_bare(tab)
  expect news(tab) == refusal
  expect all_stored(tab).filter(entry => entry.0 != "noodles-draft") == stored
  tab.click("Back to table")
  expect card(tab) == "Solo, par 2, 1 turns, best 2" and notice(tab) == ""

  has_room = each(true, false)
  if has_room {
    tab.set_storage_full(false)
    enter_kitchen(tab)
    press_serve(tab)
  } else {
    open_link(tab, link_to(solo, "Solo"))
    remove(tab, "Solo")
  }

  for _ in 0..2 {
    expect choose_each(tab) == if has_room { [unplayed("Bare", 1)] } else { [] }
    tab.reload()
  }
}

test "a new name needs room too, and the tasting's own refusals come first" {
  set_time_limit(240s)
  tab = with_solo()
  tab.set_storage_full(true)
  press_change(tab, "Solo")
  tab.type("Name", "Solo Again")
  lay(tab, 2, outer, "─")
  press_serve(tab)
  expect news(tab) == "Nobody could finish this plate."
  tab.click("Undo")
  press_serve(tab)
  expect news(tab) == refusal and choose_each(tab) == [unplayed("Solo", 2)]
}

test "a plate that was never saved can be changed, unless it would merge with a saved one" {
  set_time_limit(240s)
  tab = sit_down()
  tab.set_reduced_motion(true)
  is_bare_saved = each(false, true)
  if is_bare_saved { serve(tab, bare, "Saved") }
  tab.set_storage_full(true)
  open_link(tab, link_to(solo, "Solo"))
  serve_solo_as_bare(tab)
  if is_bare_saved {
    expect news(tab) == refusal and choose_each(tab) == [unplayed("Solo", 2), unplayed("Saved", 1)]
  } else {
    expect notice(tab) == only_this_visit and choose_each(tab) == [unplayed("Bare", 1)]
  }

  tab.reload()
  expect choose_each(tab) == if is_bare_saved { [unplayed("Saved", 1)] } else { [] }
}

test "a change of nothing needs no room" {
  set_time_limit(120s)
  tab = with_solo()
  tab.set_storage_full(true)
  press_change(tab, "Solo")
  press_serve(tab)
  expect choose_each(tab) == [unplayed("Solo", 2)] and notice(tab) == ""
}

test "another tab's table gets the new name, and keeps its own game" {
  set_time_limit(240s)
  one = with_solo()
  other = sit_down()
  twist(other, inner, 1.0)
  twist(other, inner, 1.0)
  twist(one, inner, 1.0)
  press_change(one, "Solo")
  one.type("Name", "Duo")
  press_serve(one)
  expect card(other) == "Duo, par 2, 2 turns, best –"
  order(other, "Duo")
  expect card(other) == "Duo, par 2, 2 turns, best –"
}

test "another tab's table gets the changed plate, even while a ring is held" {
  set_time_limit(240s)
  one = with_solo()
  other = sit_down()
  hold(other, outer, 1.0)
  press_change(one, "Solo")
  make_bare(one)
  press_serve(one)
  other.pointer_up()
  one.reload()
  for tab in [one, other] { expect card(tab) == unplayed("Solo", 1) }
}

test "another tab's table follows its plate through a merge, and through the next change" {
  set_time_limit(240s)
  one = sit_down()
  for (text, name) in [(solo, "Solo"), (bare, "Bare")] { open_link(one, link_to(text, name)) }
  other = sit_down()
  twist(other, inner, 1.0)
  expect card(other) == "Bare, par 1, 1 turns, best –"
  press_change(one, "Solo")
  make_bare(one)
  one.type("Name", "Duo")
  press_serve(one)
  expect card(other) == "Duo, par 1, 1 turns, best –"
  expect della_casa(other) == ["Duo 0 of 3 stars 1 turn in"]

  press_change(one, "Duo")
  lay(one, 0, outer, "─")
  one.type("Name", "Trio")
  press_serve(one)
  for tab in [one, other] { expect card(tab) == unplayed("Trio", 2) }
}

test "a change that's called off does nothing, and two tabs that serve it at once make it once" {
  set_time_limit(300s)
  one = with_solo()
  serve(one, pair, "Pair")
  set_draft(one, slow_to_taste, name: "Slow", original: solo)
  enter_kitchen(one)
  one.click("Serve")
  expect news(one) == tasting
  one.click("Back to table")
  wait(3s)
  expect choose_each(one) == [unplayed("Pair", 4), unplayed("Solo", 2)]

  other = sit_down()
  for tab in [one, other] { enter_kitchen(tab) }
  for tab in [one, other] { tab.click("Serve") }
  expect becomes_true(9s, () => news(one) != tasting and news(other) != tasting)
  for tab in [one, other] {
    expect choose_each(tab) == [unplayed("Pair", 4), unplayed("Slow", 6)]
  }
}
