// Serving a draft, and playing it.
import test_tabs { becomes_true, css, wait }
import ./cook {
  card, cook, della_casa, draft, enter_kitchen, lay, press_serve, serve, set_draft, start_afresh,
  tasting, unplayed,
}
import ./player { inner, marks, news, order, outer, party, press_all, sit_down, twist }
import ./rules/helpers { slow_to_taste, solo }
import ./rules/menu { dishes }
import ./rules/notation { write_plate }

with test_tabs

const last_noodle = write_plate(dishes[19].puzzle.plate)

test "a plate is cooked, served and played, and its stars don't count toward the 60" {
  set_time_limit(240s)
  tab = sit_down()
  tab.set_reduced_motion(true)
  enter_kitchen(tab)
  cook(tab, solo)
  tab.type("Name", "  Solo ")
  tab.reload()
  enter_kitchen(tab)
  press_serve(tab)
  expect card(tab) == unplayed("Solo", 2)
  tab.click("Hint")
  expect news(tab).ends_with("You can finish in 2 more turns.")

  for (radius, notches) in [(inner, 1.0), (inner, 3.0), (outer, 6.0)] {
    twist(tab, radius, notches)
  }

  expect tab.texts(css(".bill p")) == ["You took 3 turns, and par is 2."]
  tab.click("See the menu")
  expect tab.name_of(css(".homemade .dish")) == "Solo 2 of 3 stars"
    and tab.is_visible("0 of 60 stars")
  tab.click("Cook a plate")
  expect draft(tab) == solo and tab.value("Name") == "  Solo "
}

test "a refusal keeps the draft, and saves no plate" {
  set_time_limit(120s)
  tab = sit_down()
  enter_kitchen(tab)
  press_serve(tab)
  expect news(tab) == "Seat a diner first."
  for (text, refusal) in [
    (solo.replace("A^", ". "), "Alba has no meatball."),
    (solo.replace("A^ . ", "A^ B^"), "Basil has a meatball but no seat."),
    (
      """
        A  B  .  .  .  .  .  .
        └  ┘  │  ─  ─  ─  ─  ─
        .  A^ .  .  .  .  B^ .
        """,
      "Alba and Basil are on one noodle.",
    ),
    (
      """
        A  .  .  .  .  .  .  .
        │  ─  │  ─  ─  ─  ─  ─
        A^ .  .  .  .  .  .  .
        """,
      "Alba's noodle is already finished.",
    ),
    (solo.replace("│", "─"), "Nobody could finish this plate."),
  ] {
    set_draft(tab, text)
    expect news(tab).starts_with("Choose a place")
    press_serve(tab)
    expect news(tab) == refusal and draft(tab) == text
    expect tab.stored_keys(:local) == ["noodles-draft"]
  }

  expect della_casa(tab).is_empty()
}

test "a fork reaches over a gap that was cooked in, and a blank name becomes My plate" {
  set_time_limit(120s)
  tab = sit_down()
  serve(tab, solo.replace("─", "."), "  ")
  expect card(tab) == unplayed("My plate", 1)
  twist(tab, inner, 4.0)
  expect party(tab) == ["Alba is fed"]
}

test "the chef can give up on a draft, and a copy of a standard dish is a separate dish" {
  set_time_limit(300s)
  tab = sit_down()
  tab.set_reduced_motion(true)
  order(tab, "The Last Noodle")
  press_all(tab, "down down down down right enter")
  enter_kitchen(tab)
  start_afresh(tab, "Copy of The Last Noodle")
  expect draft(tab) == last_noodle

  lay(tab, 4, 119.0, "Av")
  tab.click("Serve")
  expect news(tab) == tasting
  expect becomes_true(60s, () => news(tab) == "The chef can't tell if this can be finished.")
  tab.click("Undo")
  press_serve(tab)
  expect card(tab) == unplayed("My plate", 6)
  expect marks(tab) == ["The Last Noodle: 1 turn in"]
}

test "the page responds during a tasting, and an edit or leaving calls it off" {
  set_time_limit(300s)
  tab = sit_down()
  tab.set_reduced_motion(true)

  // Moving the cursor calls nothing off, so it shows that three seconds is long enough to wait.
  for way in ["tile", "name", "undo", "other tab", "back", "menu", "cursor"] {
    set_draft(tab, slow_to_taste)
    enter_kitchen(tab)
    tab.type("Name", way)
    tab.click("Serve")
    expect news(tab) == tasting
    match way {
      "tile" => tab.click("Gap")
      "name" => tab.type("Name", "Another")
      "undo" => tab.click("Undo")
      "other tab" => set_draft(tab, solo)
      "back" => tab.click("Back to table")
      "menu" => order(tab, "Bella Notte")
      else => tab.press("right")
    }

    expect (news(tab) == tasting) == (way == "cursor")
    wait(3s)
    expect tab.stored_keys(:local).any(key => key.starts_with("noodles-plate/"))
      == (way == "cursor")
  }

  expect card(tab) == unplayed("cursor", 6)
}
