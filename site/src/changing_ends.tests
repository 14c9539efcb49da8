// When a change ends, and that it then stays ended, whichever tab ended it. two_cooks.tests tries
// the same rules at random.
import test_tabs { BrowserTab }
import ./cook {
  choose_each, cook, draft, enter_kitchen, heading, key_of, lay, link_to, make_bare, open_link,
  press_change, press_serve, remove, serve, set_draft, start_afresh, unplayed, with_solo,
}
import ./player { inner, outer, press_all, sit_down, twist }
import ./rules/helpers { bare, pair, solo }

with test_tabs

const other_plate = solo.replace("─  ─  │", ".  ─  │")

fn change_solo_to_other(tab: BrowserTab) {
  press_change(tab, "Solo")
  lay(tab, 0, outer, ".")
  tab.type("Name", "Other")
}

test "Undo takes back Change, and the draft from before is an ordinary one" {
  set_time_limit(240s)
  tab = with_solo()
  enter_kitchen(tab)
  cook(tab, pair)
  tab.type("Name", "Pair")
  press_change(tab, "Solo")
  tab.click("Undo")
  expect heading(tab) == "The Kitchen" and draft(tab) == pair and tab.value("Name") == "Pair"
  press_serve(tab)
  expect choose_each(tab) == [unplayed("Pair", 4), unplayed("Solo", 2)]
}

test "starting afresh ends a change, unless that's undone" {
  set_time_limit(240s)
  tab = with_solo()
  press_change(tab, "Solo")
  start_afresh(tab, "Copy of Solo")
  expect heading(tab) == "The Kitchen"
  tab.click("Undo")
  expect heading(tab) == "Changing Solo"

  cook(tab, pair)
  tab.type("Name", "Pair")
  press_serve(tab)
  expect choose_each(tab) == [unplayed("Pair", 4), unplayed("Solo", 2)]
}

test "Undo takes back the edits of a change that's been served, but doesn't start it again" {
  set_time_limit(240s)
  tab = with_solo()
  press_change(tab, "Solo")
  tab.type("Name", "Duo")
  lay(tab, 0, outer, ".")
  lay(tab, 0, outer, "─")
  press_serve(tab)
  enter_kitchen(tab)
  for (gaps, name) in [(15, "Duo"), (14, "Duo"), (14, "Solo")] {
    expect heading(tab) == "The Kitchen"
    tab.click("Undo")
    expect draft(tab)?.bytes.count(byte => byte == '.') == gaps and tab.value("Name") == name
  }

  press_serve(tab)
  expect choose_each(tab) == [unplayed("Duo", 2)]
}

test "a Serve that alters nothing ends the change too, for Undo and for other tabs" {
  set_time_limit(240s)
  (tab, other) = (sit_down(), sit_down())
  open_link(tab, link_to(solo, "Solo"))
  press_change(tab, "Solo")
  press_all(tab, "backspace n n")
  expect heading(tab) == "Changing Solo" and draft(tab) == solo
  press_serve(tab)
  for cook in [other, tab] {
    enter_kitchen(cook)
    expect heading(cook) == "The Kitchen"
  }

  for _ in 0..4 {
    tab.click("Undo")
    expect heading(tab) == "The Kitchen"
  }

  expect tab.is_disabled("Undo") and choose_each(tab) == [unplayed("Solo", 2)]

  // The plate itself can still be changed.
  press_change(tab, "Solo")
  expect heading(tab) == "Changing Solo"
}

test "a Serve ends the changes of its own plate, and Undo still brings back another's" {
  set_time_limit(240s)
  tab = with_solo()
  serve(tab, bare, "Bare")
  for name in ["Solo", "Bare", "Solo"] { press_change(tab, name) }
  press_serve(tab)
  enter_kitchen(tab)
  for (words, name) in [("Changing Bare", "Bare"), ("The Kitchen", "Solo")] {
    tab.click("Undo")
    expect heading(tab) == words and tab.value("Name") == name
  }
}

test "removing the plate ends the change, and leaves the draft" {
  set_time_limit(240s)
  tab = with_solo()
  serve(tab, pair, "Pair")
  press_change(tab, "Solo")
  make_bare(tab)
  remove(tab, "Solo")
  expect heading(tab) == "The Kitchen" and draft(tab) == bare
  press_serve(tab)
  expect choose_each(tab) == [unplayed("Solo", 1), unplayed("Pair", 4)]
}

test "a removed plate's link doesn't start its change again, even through Undo or a reload" {
  set_time_limit(240s)
  tab = with_solo()
  press_change(tab, "Solo")
  tab.type("Name", "Duo")
  remove(tab, "Solo")
  has_reloaded = each(false, true)
  if has_reloaded { tab.reload() }
  open_link(tab, link_to(solo, "Solo"))
  enter_kitchen(tab)
  expect heading(tab) == "The Kitchen" and tab.value("Name") == "Duo"
  if not has_reloaded {
    tab.click("Undo")
    expect heading(tab) == "The Kitchen" and tab.value("Name") == "Solo"
  }
}

test "opening a link, or removing another plate, doesn't end a change or finish it" {
  set_time_limit(240s)
  tab = with_solo()
  press_change(tab, "Solo")
  for (text, name) in [(solo, "Other"), (pair, "Pair")] { open_link(tab, link_to(text, name)) }
  expect choose_each(tab) == [unplayed("Pair", 4), unplayed("Solo", 2)]
  remove(tab, "Pair")
  enter_kitchen(tab)
  expect heading(tab) == "Changing Solo"
}

test "tabs share a change, and removing its plate in one ends it in the other" {
  set_time_limit(240s)
  one = with_solo()
  other = sit_down()
  enter_kitchen(other)
  press_change(one, "Solo")
  expect heading(other) == "Changing Solo"
  remove(other, "Solo")
  expect heading(one) == "The Kitchen" and draft(one) == solo
}

test "Undo doesn't bring back a change of a plate that another tab removed, and opened again" {
  set_time_limit(240s)
  (one, other) = (with_solo(), sit_down())
  change_solo_to_other(one)
  start_afresh(one, "Empty, with 2 rings")
  remove(other, "Solo")
  open_link(other, link_to(solo, "Solo"))
  twist(other, inner, 4.0)
  twist(other, outer, -2.0)

  one.click("Undo")
  expect heading(one) == "The Kitchen"
    and draft(one) == other_plate
    and one.value("Name") == "Other"
  press_serve(one)
  for tab in [one, other] {
    expect choose_each(tab) == [unplayed("Other", 1), "Solo, par 2, 0 turns, best 2"]
  }
}

test "Undo still brings back a change when another tab has removed a different plate" {
  set_time_limit(240s)
  (one, other) = (with_solo(), sit_down())
  serve(one, bare, "Bare")
  change_solo_to_other(one)
  start_afresh(one, "Empty, with 2 rings")
  remove(other, "Bare")
  one.click("Undo")
  expect heading(one) == "Changing Solo"
  press_serve(one)
  expect choose_each(one) == [unplayed("Other", 1)]
}

test "a tab that slept through a plate's removal and its link doesn't bring the change back" {
  set_time_limit(240s)
  tab = with_solo()

  // This is what another tab would save. It has the same name and place as the plate that follows.
  sent_again = tab.stored(:local, key_of(solo))
  remove(tab, "Solo")
  open_link(tab, link_to(solo, "Solo"))
  change_solo_to_other(tab)
  is_undone = each(true, false)
  if is_undone { start_afresh(tab, "Empty, with 2 rings") }
  tab.store(:local, key_of(solo), sent_again, is_heard: false)
  if is_undone {
    tab.click("Undo")
    expect heading(tab) == "The Kitchen"
  }

  press_serve(tab)
  expect choose_each(tab) == [unplayed("Other", 1), unplayed("Solo", 2)]
}

test "a removal ends a change whose draft storage had no room for" {
  set_time_limit(240s)
  (one, other) = (with_solo(), sit_down())
  one.set_storage_full(true)
  change_solo_to_other(one)
  one.set_storage_full(false)
  remove(other, "Solo")
  open_link(other, link_to(solo, "Solo"))
  expect heading(one) == "The Kitchen"
  press_serve(one)
  expect choose_each(one) == [unplayed("Other", 1), unplayed("Solo", 2)]
}

test "a tab that slept through another's starting afresh replaces nothing" {
  set_time_limit(240s)
  tab = with_solo()
  set_draft(tab, bare, name: "Newer")
  newer = tab.stored(:local, "noodles-draft")
  change_solo_to_other(tab)
  tab.store(:local, "noodles-draft", newer, is_heard: false)
  press_serve(tab)
  expect heading(tab) == "The Kitchen"
    and draft(tab) == bare
    and choose_each(tab) == [unplayed("Solo", 2)]
}

test "a tab that slept through an edit doesn't lose it when a link brings a removed plate back" {
  set_time_limit(120s)
  tab = with_solo()
  set_draft(tab, pair, name: "Newer")
  newer = tab.stored(:local, "noodles-draft")
  press_change(tab, "Solo")
  remove(tab, "Solo")
  tab.store(:local, "noodles-draft", newer, is_heard: false)
  open_link(tab, link_to(solo, "Solo"))
  expect choose_each(tab) == [unplayed("Solo", 2)] and draft(tab) == pair
}

test "a change of an unsaved plate goes on when another tab saves that plate" {
  set_time_limit(240s)
  (one, other) = (sit_down(), sit_down())
  one.set_storage_full(true)
  open_link(one, link_to(solo, "Solo"))
  change_solo_to_other(one)
  one.set_storage_full(false)
  open_link(other, link_to(solo, "Theirs"))
  expect heading(one) == "Changing Theirs"
  press_serve(one)
  for tab in [one, other] { expect choose_each(tab) == [unplayed("Other", 1)] }
}

test "Undo brings back a change of an unsaved plate that another tab has saved, until it's removed" {
  set_time_limit(240s)
  (one, other) = (sit_down(), sit_down())
  for tab in [one, other] { tab.set_storage_full(true) }
  open_link(one, link_to(solo, "Solo"))
  press_change(one, "Solo")
  start_afresh(one, "Empty, with 2 rings")
  for tab in [one, other] { tab.set_storage_full(false) }
  open_link(other, link_to(solo, "Theirs"))
  one.click("Undo")
  expect heading(one) == "Changing Theirs" and one.value("Name") == "Solo"

  remove(other, "Theirs")
  open_link(other, link_to(solo, "Theirs"))
  expect heading(one) == "The Kitchen"
  press_serve(one)
  expect choose_each(one) == [unplayed("Theirs", 2)]
}
