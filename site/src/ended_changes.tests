// A change that has ended stays ended, whichever tab ended it.
import test_tabs { BrowserTab }
import ./cook {
  choose_each, draft, enter_kitchen, heading, key_of, lay, link_to, open_link, press_change,
  press_serve, remove, serve, set_draft, start_afresh, unplayed, with_solo,
}
import ./player { inner, outer, sit_down, twist }
import ./rules/code { code_of }
import ./rules/helpers { bare, draft_of, solo }

with test_tabs

const other_plate = solo.replace("─  ─  │", ".  ─  │")

fn change_solo_to_other(tab: BrowserTab) {
  press_change(tab, "Solo")
  lay(tab, 0, outer, ".")
  tab.type("Name", "Other")
}

test "Undo doesn't bring back a change of a plate that another tab removed, and opened again" {
  set_time_limit(240s)
  (one, other) = (with_solo(), sit_down())
  change_solo_to_other(one)
  start_afresh(one, "Empty, with 2 rings")
  remove(other, "Solo")
  open_link(other, link_to(solo, "Solo"))
  twist(other, inner, 4.0)
  twist(other, outer, -2.0)

  one.click("Undo")
  expect heading(one) == "The Kitchen"
    and draft(one) == other_plate
    and one.value("Name") == "Other"
  press_serve(one)
  for tab in [one, other] {
    expect choose_each(tab) == [unplayed("Other", 1), "Solo, par 2, 0 turns, best 2"]
  }
}

test "Undo still brings back a change when another tab has removed a different plate" {
  set_time_limit(240s)
  (one, other) = (with_solo(), sit_down())
  serve(one, bare, "Bare")
  change_solo_to_other(one)
  start_afresh(one, "Empty, with 2 rings")
  remove(other, "Bare")
  one.click("Undo")
  expect heading(one) == "Changing Solo"
  press_serve(one)
  expect choose_each(one) == [unplayed("Other", 1)]
}

test "nor does a tab that slept through the removal and the link bring the change back" {
  set_time_limit(240s)
  tab = with_solo()

  // This is what another tab would save. It has the same name and place as the plate that follows.
  sent_again = tab.stored(:local, key_of(solo))
  remove(tab, "Solo")
  open_link(tab, link_to(solo, "Solo"))
  change_solo_to_other(tab)
  is_undone = each(true, false)
  if is_undone { start_afresh(tab, "Empty, with 2 rings") }
  tab.store(:local, key_of(solo), sent_again, is_heard: false)
  if is_undone {
    tab.click("Undo")
    expect heading(tab) == "The Kitchen"
  }

  press_serve(tab)
  expect choose_each(tab) == [unplayed("Other", 1), unplayed("Solo", 2)]
}

test "a removal ends a change whose draft storage had no room for" {
  set_time_limit(240s)
  (one, other) = (with_solo(), sit_down())
  one.set_storage_full(true)
  change_solo_to_other(one)
  one.set_storage_full(false)
  remove(other, "Solo")
  open_link(other, link_to(solo, "Solo"))
  expect heading(one) == "The Kitchen"
  press_serve(one)
  expect choose_each(one) == [unplayed("Other", 1), unplayed("Solo", 2)]
}

test "a tab that slept through another's starting afresh replaces nothing" {
  set_time_limit(240s)
  tab = with_solo()
  set_draft(tab, bare, name: "Newer")
  newer = tab.stored(:local, "noodles-draft")
  change_solo_to_other(tab)
  tab.store(:local, "noodles-draft", newer, is_heard: false)
  press_serve(tab)
  expect heading(tab) == "The Kitchen"
    and draft(tab) == bare
    and choose_each(tab) == [unplayed("Solo", 2)]
}

test "a change of an unsaved plate goes on when another tab saves that plate" {
  set_time_limit(240s)
  (one, other) = (sit_down(), sit_down())
  one.set_storage_full(true)
  open_link(one, link_to(solo, "Solo"))
  change_solo_to_other(one)
  one.set_storage_full(false)
  open_link(other, link_to(solo, "Theirs"))
  expect heading(one) == "Changing Theirs"
  press_serve(one)
  for tab in [one, other] { expect choose_each(tab) == [unplayed("Other", 1)] }
}

test "a change that was saved before plates had stamps goes on, until its plate is removed" {
  set_time_limit(240s)
  tab = sit_down()
  tab.store(
    :local,
    key_of(solo),
    `{"name":"Solo","number":1,"recipe":[{"ring":0,"notches":4},{"ring":1,"notches":6}],"checksum":2399273549}`,
  )
  (plate, original) = (code_of(draft_of(bare)), code_of(draft_of(solo)))
  tab.store(
    :local,
    "noodles-draft",
    `{"name":"Bare","plate":"` + plate + `","original":"casa/` + original + `"}`,
  )
  tab.reload()
  is_removed = each(false, true)
  if is_removed {
    remove(tab, "Solo")
    open_link(tab, link_to(solo, "Solo"))
  }

  enter_kitchen(tab)
  expect heading(tab) == if is_removed { "The Kitchen" } else { "Changing Solo" }
  press_serve(tab)
  expect choose_each(tab)
    == if is_removed { [unplayed("Bare", 1), unplayed("Solo", 2)] } else { [unplayed("Bare", 1)] }
}
