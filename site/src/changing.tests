// What Change and its Serve do to a plate, and to its score, its game and its links.
import test_tabs { BrowserTab, css, open_blank_tab }
import ./cook {
  all_stored, card, choose_each, della_casa, draft, enter_kitchen, heading, lay, link_to, make_bare,
  open_link, press_change, press_serve, serve, unplayed, with_solo,
}
import ./player { inner, news, order, outer, party, press_all, sit_down, twist }
import ./rules/helpers { bare, pair, solo }

with test_tabs

test "a changed plate takes the old one's place, and is put on the table" {
  set_time_limit(240s)
  tab = with_solo()
  serve(tab, pair, "Pair")
  press_change(tab, "Solo")
  expect heading(tab) == "Changing Solo" and draft(tab) == solo and tab.value("Name") == "Solo"
  make_bare(tab)
  expect draft(tab) == bare
  press_serve(tab)
  for _ in 0..2 {
    expect card(tab) == unplayed("Solo", 1)
    expect della_casa(tab) == ["Pair 0 of 3 stars", "Solo 0 of 3 stars"]
    tab.reload()
  }

  twist(tab, inner, 4.0)
  expect party(tab) == ["Alba is fed"]
  tab.click("See the menu")
  expect tab.count(css("button", text: "Change")) == 2
}

test "a refusal leaves the plate as it was, and the change outlasts a reload" {
  set_time_limit(240s)
  tab = with_solo()
  stored = all_stored(tab).filter(entry => entry.0 != "noodles-draft")
  press_change(tab, "Solo")
  tab.type("Name", "Duo")
  lay(tab, 2, outer, "─")
  press_serve(tab)
  expect news(tab) == "Nobody could finish this plate."
    and choose_each(tab) == [unplayed("Solo", 2)]
  expect all_stored(tab).filter(entry => entry.0 != "noodles-draft") == stored

  tab.reload()
  enter_kitchen(tab)
  expect heading(tab) == "Changing Solo" and tab.value("Name") == "Duo"
  expect draft(tab) == solo.replace("│", "─")
  lay(tab, 0, outer, "│")
  press_serve(tab)
  expect choose_each(tab) == [unplayed("Duo", 1)]
}

test "a new name, or no change at all, keeps the score, the game and its Undo" {
  set_time_limit(240s)
  tab = with_solo()
  twist(tab, inner, 4.0)
  twist(tab, outer, 6.0)
  tab.click("Restart")
  twist(tab, inner, 1.0)
  name = each("Solo", "Duo")
  press_change(tab, "Solo")
  expect draft(tab) == solo
  tab.type("Name", name)
  press_serve(tab)
  expect card(tab) == "{name}, par 2, 1 turns, best 2"
  expect della_casa(tab) == ["{name} 3 of 3 stars 1 turn in"]
  for _ in 0..2 { tab.click("Undo") }
  expect card(tab) == "{name}, par 2, 2 turns, best 2"
}

test "a plate that's changed into another merges with it, and has only that one's score and game" {
  set_time_limit(240s)
  tab = with_solo()
  twist(tab, inner, 4.0)
  twist(tab, outer, 6.0)
  serve(tab, pair, "Pair")
  serve(tab, bare, "Bare")
  twist(tab, inner, 1.0)
  order(tab, "Solo")
  press_change(tab, "Solo")
  make_bare(tab)
  press_serve(tab)
  for _ in 0..2 {
    expect card(tab) == "Solo, par 1, 1 turns, best –"
    expect della_casa(tab) == ["Pair 0 of 3 stars", "Solo 0 of 3 stars 1 turn in"]
    tab.reload()
  }
}

fn copy_link(tab: BrowserTab) -> Text {
  tab.click("Copy link")
  tab.copied()?.strip_prefix("https://page.test") else panic("no link was copied")
}

test "a new link has the new name, and an earlier one renames nothing" {
  set_time_limit(240s)
  tab = sit_down()
  serve(tab, solo, "Sloo")
  earlier = copy_link(tab)
  press_change(tab, "Sloo")
  tab.type("Name", "  Solo ")
  press_serve(tab)
  later = copy_link(tab)
  expect choose_each(tab) == [unplayed("Solo", 2)]
  order(tab, "Bella Notte")
  open_link(tab, earlier)
  expect card(tab) == unplayed("Solo", 2) and choose_each(tab) == [unplayed("Solo", 2)]
  tab.close()

  for (link, name) in [(later, "Solo"), (earlier, "Sloo")] {
    friend = sit_down(browser: "friend of {name}")
    open_link(friend, link)
    expect card(friend) == unplayed(name, 2)
    friend.close()
  }
}

test "an earlier link still opens the old plate, with its own score and game" {
  set_time_limit(240s)
  tab = with_solo()
  has_played = each(false, true)
  if has_played {
    twist(tab, inner, 4.0)
    twist(tab, outer, 6.0)
    tab.click("Restart")
    twist(tab, inner, 1.0)
  }

  earlier = copy_link(tab)
  press_change(tab, "Solo")
  make_bare(tab)
  tab.type("Name", "Bare")
  press_serve(tab)
  expect copy_link(tab) == link_to(bare, "Bare")
  enter_kitchen(tab)
  expect heading(tab) == "The Kitchen" and draft(tab) == bare

  open_link(tab, earlier)
  expect choose_each(tab) == [
    if has_played { "Solo, par 2, 1 turns, best 2" } else { unplayed("Solo", 2) },
    unplayed("Bare", 1),
  ]
}

test "a plate can be changed by the keys alone" {
  set_time_limit(240s)
  tab = with_solo()
  tab.press_in("Menu", "enter")
  press_all(tab, "tab enter")
  expect heading(tab) == "Changing Solo"
  press_all(tab, "n z backspace")
  tab.press_in("Serve", "enter")
  expect choose_each(tab) == [unplayed("Solo", 1)]
}

test "a plate with the longest name can be changed by touch, and fits a phone" {
  set_time_limit(240s)
  name = each("🍝", "W").repeat(30)
  tab = open_blank_tab()
  tab.add_touch_screen()
  tab.resize(390, 740)
  open_link(tab, link_to(solo, name))
  tab.tap("Menu")
  expect not tab.overflows_horizontally(css(".menu"))
  tab.tap("Change")
  expect heading(tab) == "Changing {name}"
  for part in ["html", ".kitchen"] { expect not tab.overflows_horizontally(css(part)) }
  tab.tap("Gap")
  tab.tap("Serve")
  expect card(tab) == unplayed(name, 1)
}

test "the help explains Change" {
  tab = sit_down()
  tab.click("How to play")
  expect tab.has_text(css(".help"), "“Change”, under a plate on the menu, makes it your draft.")
}
