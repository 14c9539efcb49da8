// Sending a plate to a friend.
import test_tabs { BrowserTab, becomes_true, css, wait }
import ./cook {
  all_stored, card, della_casa, draft, enter_kitchen, first_table, link_to, notice, only_this_visit,
  open_link, serve, set_draft, tasting, unplayed,
}
import ./play/copier { Copier }
import ./player { hold, inner, news, order, outer, sit_down, twist }
import ./rules/helpers { pair, slow_to_taste, solo }
import ./rules/menu { dishes }
import ./rules/notation { write_plate }

with test_tabs

const site = "https://page.test"
const refused = "That link isn't a plate we can serve."

fn copied(tab: BrowserTab) -> Text { tab.copied() else panic("nothing was copied") }

test "a link opens the plate that was served, under its name, and only once" {
  set_time_limit(240s)
  name = "Zoë & <b>Al</b> #1? 🍝"
  mine = sit_down()
  serve(mine, pair, name)
  twist(mine, outer, 1.0)
  mine.click("Copy link")
  expect mine.is_visible("Copied") and copied(mine) == site + link_to(pair, name)
  link = copied(mine)[site.size..]
  mine.close()

  tab = sit_down(browser: "friend")
  tab.set_reduced_motion(true)
  open_link(tab, link)
  expect card(tab) == unplayed(name, 4) and tab.address() == "/"
  twist(tab, inner, 6.0)
  open_link(tab, link)
  expect card(tab) == "{name}, par 4, 1 turns, best –"
  serve(tab, pair, "Again")
  expect card(tab) == "{name}, par 4, 1 turns, best –"
  expect della_casa(tab) == ["{name} 0 of 3 stars 1 turn in"]

  order(tab, "Table for Two")
  tab.reload()
  expect card(tab) == first_table
}

test "a link that's cut short, unreadable or refused changes nothing" {
  set_time_limit(240s)
  tab = sit_down()
  has_played = each(false, true)
  if has_played {
    // This leaves a dead end, whose warning mustn't hide the refusal.
    order(tab, "Two for One")
    twist(tab, inner, -3.0)
  }

  (usual, stored) = (card(tab), all_stored(tab))
  whole = link_to(pair, "Zoë & <b>Al</b> #1? 🍝")
  for link in [
    whole[..whole.size - 1],
    "/#pla",
    "/#plate=nonsense",
    "/#plate=%ff%zz",
    link_to(solo.replace("│", "─"), "Hopeless"),
    link_to(solo.replace("A ", ". "), "Empty"),
  ] {
    expect notice(tab) == ""
    open_link(tab, link)
    if has_played {
      expect becomes_true(4s, () => news(tab).starts_with("What's left"))
    }

    expect notice(tab) == refused and card(tab) == usual and all_stored(tab) == stored
    tab.reload()
  }

  open_link(tab, "/#plate=")
  twist(tab, outer, 1.0)
  tab.click("Undo")
  expect notice(tab) == ""
}

test "a link's refusal takes the place of the words about full storage, until the next turn" {
  set_time_limit(120s)
  tab = sit_down()
  tab.set_storage_full(true)
  open_link(tab, link_to(solo, "Solo"))
  expect notice(tab) == only_this_visit
  open_link(tab, "/#plate=nonsense")
  expect card(tab) == unplayed("Solo", 2) and notice(tab) == refused
  twist(tab, inner, 1.0)
  expect notice(tab) == only_this_visit
}

test "a link leaves the draft alone, and takes a held ring out of the hand" {
  set_time_limit(240s)
  tab = sit_down()
  set_draft(tab, pair, name: "Mine")
  enter_kitchen(tab)
  tab.visit(link_to(slow_to_taste, "Slow"))
  expect notice(tab) == tasting and card(tab) == first_table
  hold(tab, outer, 1.0)
  expect becomes_true(9s, () => notice(tab) == "")
  tab.pointer_up()
  expect card(tab) == unplayed("Slow", 6)
  enter_kitchen(tab)
  expect draft(tab) == pair and tab.value("Name") == "Mine"
}

test "choosing a dish, or going to the kitchen, calls off a link's tasting" {
  set_time_limit(240s)
  tab = sit_down()
  tab.set_reduced_motion(true)
  tab.visit(link_to(slow_to_taste, "Slow"))
  expect notice(tab) == tasting
  if each(false, true) { order(tab, "Bella Notte") } else { enter_kitchen(tab) }
  wait(3s)
  expect della_casa(tab).is_empty() and tab.address() == "/"
}

test "the longest link is under 500 characters, and the longest name fits a phone" {
  set_time_limit(240s)
  name = "🍝".repeat(30)
  big_plate = write_plate(dishes[15].puzzle.plate)
  tab = sit_down()
  tab.set_reduced_motion(true)
  tab.resize(390, 740)
  open_link(tab, "/?from=" + "x".repeat(500) + link_to(big_plate, name)[1..])
  button = tab.bounding_box("Copy link")
  expect button.x + button.width <= 390.0 and not tab.overflows_horizontally(css("html"))
  order(tab, "Bella Notte")
  tab.click("Menu")
  expect not tab.overflows_horizontally(css(".menu"))
  tab.click(css(".entry button", text: "Copy link"))
  expect copied(tab) == site + link_to(big_plate, name) and copied(tab).size <= 500
}

type BrokenCopier {}

BrokenCopier is Copier {
  fn write(self, _text: Str) -> Copier.write { :refused }
}

test "if copying fails, the link is shown" with Copier = BrokenCopier {} {
  set_time_limit(120s)
  tab = sit_down()
  open_link(tab, link_to(solo, "Solo"))
  tab.click("Copy link")
  expect tab.value(css("textarea")) == site + link_to(solo, "Solo") and not tab.is_visible("Copied")
}
