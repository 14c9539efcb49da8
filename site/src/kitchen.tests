// Cooking a draft.
import test_tabs { css, open_blank_tab, wait }
import ./cook { chosen, cook, draft, enter_kitchen, lay, seat, start_afresh }
import ./player {
  canvas, color, green, inner, order, outer, pasta, press_all, sit_down, spot, turns, twist,
}
import ./rules/helpers { solo }
import ./rules/menu { dishes }
import ./rules/notation { write_plate }

with test_tabs

test "a draft and its name outlast a reload, and the game is kept meanwhile" {
  set_time_limit(180s)
  tab = sit_down()
  twist(tab, outer, 3.0)
  enter_kitchen(tab)
  cook(tab, solo)
  tab.type("Name", "  Solo ")

  // At the table, these would restart the game.
  tab.focus("Menu")
  press_all(tab, "r h")
  tab.click("Back to table")
  expect turns(tab) == "1"

  tab.reload()
  enter_kitchen(tab)
  expect draft(tab) == solo and tab.value("Name") == "  Solo "
  expect chosen(tab) == "Slice 1 of the outer ring: Noodle joining counterclockwise to clockwise"
}

test "a fork's noodle has its color, and a finished one isn't eaten" {
  set_time_limit(120s)
  tab = sit_down()
  enter_kitchen(tab)
  lay(tab, 2, outer, "│")
  lay(tab, 2, inner, "B^")
  expect color(tab, 2.0, outer) == pasta
  seat(tab, 2, "Basil")
  wait(3s)
  expect color(tab, 2.0, outer) == green
  seat(tab, 2, "Nobody")
  expect color(tab, 2.0, outer) == pasta
}

test "Undo takes back each edit, a run of typing, and starting afresh" {
  set_time_limit(180s)
  tab = sit_down()
  order(tab, "Vongole")
  enter_kitchen(tab)
  expect tab.is_disabled("Undo")
  lay(tab, 1, inner, "A>")
  one_meatball = draft(tab)

  // This changes nothing, so it's no edit.
  lay(tab, 1, inner, "A>")
  tab.type("Name", "S")
  tab.type("Name", "So")
  start_afresh(tab, "Copy of Vongole")
  expect draft(tab) == write_plate(dishes[16].puzzle.plate) and tab.value("Name") == ""
  start_afresh(tab, "Empty, with 3 rings")
  expect draft(tab) == [".  .  .  .  .  .  .  ."; 4].join("\n")

  tab.click("Undo")
  expect draft(tab) == write_plate(dishes[16].puzzle.plate)
  tab.press("z")
  expect draft(tab) == one_meatball and tab.value("Name") == "So"
  tab.press("z")
  expect draft(tab) == one_meatball and tab.value("Name") == ""
  tab.press("z")
  expect draft(tab) != one_meatball and tab.is_disabled("Undo")
}

test "the name takes 30 characters of any kind, and its keys are no shortcuts" {
  tab = sit_down()
  enter_kitchen(tab)
  tab.type("Name", "🍝".repeat(30))
  tab.type("Name", "🍝".repeat(31))
  expect tab.value("Name") == "🍝".repeat(30)
  tab.type("Name", "")
  for key in ["z", "a", "1", "left"] { tab.press_in("Name", key) }
  expect tab.value("Name") == "za1" and chosen(tab) == "Slice 1 of the outer ring: Gap"
}

test "the arrows reach every place and seat, and leave an open menu its own keys" {
  set_time_limit(120s)
  tab = sit_down()
  enter_kitchen(tab)
  tab.press_in("Start afresh", "enter")
  press_all(tab, "a down down enter")
  expect chosen(tab) == "Slice 1 of the outer ring: Gap"
  tab.press("z")
  expect tab.is_disabled("Undo")
  start_afresh(tab, "Empty, with 4 rings")
  press_all(tab, "left down down down down")
  expect chosen(tab) == "Slice 8 of the inner ring: Gap"
  tab.press("up")
  expect chosen(tab) == "Slice 8 of the third ring in: Gap"
  press_all(tab, "up up up up right")
  tab.press_in("Cleo", "enter")
  press_all(tab, "right enter")
  expect chosen(tab) == "Seat 2: Cleo" and draft(tab)?.starts_with(".  C  .") == true
}

test "the cursor keeps its depth while the plate has too few rings for it" {
  set_time_limit(120s)
  tab = sit_down()
  enter_kitchen(tab)
  start_afresh(tab, "Empty, with 4 rings")
  press_all(tab, "right right down down")
  expect chosen(tab) == "Slice 3 of the third ring in: Gap"
  start_afresh(tab, "Empty, with 2 rings")
  expect chosen(tab) == "Slice 3 of the inner ring: Gap"
  tab.click("Undo")
  expect chosen(tab) == "Slice 3 of the third ring in: Gap"
}

test "letters lay and turn tiles, and seat diners" {
  set_time_limit(120s)
  tab = sit_down()
  enter_kitchen(tab)
  press_all(tab, "n right n n right b b b right c backspace up d left n a left c backspace")
  expect draft(tab) == """
    .  .  A  D  .  .  .  .
    │  ─  Bv .  .  .  .  .
    .  .  .  .  .  .  .  .
    """
}

test "on a phone, a finger reaches the smallest place, with the pantry in sight" {
  set_time_limit(120s)
  tab = open_blank_tab()
  tab.add_touch_screen()
  tab.resize(390, 680)
  tab.visit("/")
  enter_kitchen(tab)
  start_afresh(tab, "Empty, with 4 rings")
  tab.scroll_by(css("html"), 0.0, -1000.0)
  (x, y) = spot(tab, 5.0, 119.0)
  tab.finger_down(css(canvas), x, y)
  tab.finger_up()
  tab.tap("Dino's meatball, pointing inward")
  expect chosen(tab) == "Slice 6 of the inner ring: Dino's meatball, pointing inward"

  (plate, pantry) = (tab.bounding_box(css(canvas)), tab.bounding_box(css(".pantry")))
  expect plate.width == 390.0 and pantry.y + pantry.height - plate.y <= 680.0
  expect not tab.overflows_horizontally(css("html"))
}

test "tabs share the draft, and Undo can't wipe out another tab's edit" {
  set_time_limit(120s)
  (one, other) = (sit_down(), sit_down())
  enter_kitchen(one)
  enter_kitchen(other)
  one.click("Alba's meatball, pointing outward")
  other.click("Basil's meatball, pointing outward")
  expect chosen(one).ends_with("Basil's meatball, pointing outward") and one.is_disabled("Undo")
}

test "a damaged draft is an empty one, and full storage doesn't stop the cooking" {
  set_time_limit(120s)
  tab = sit_down()
  tab.store(:local, "noodles-draft", each("nonsense", `{"plate":"nonsense"}`))
  tab.reload()
  tab.set_storage_full(true)
  enter_kitchen(tab)
  expect chosen(tab) == "Slice 1 of the outer ring: Gap"
  tab.click("Alba's meatball, pointing outward")
  press_all(tab, "right")
  tab.click("Basil's meatball, pointing outward")
  press_all(tab, "left")
  expect chosen(tab).ends_with("Alba's meatball, pointing outward")
}

test "a tile's button says what it is when the pointer rests on it" {
  set_time_limit(120s)
  tab = sit_down()
  enter_kitchen(tab)
  tab.hover("Cleo's meatball, pointing inward")
  wait(1s)
  expect tab.texts(css("[role=tooltip]")) == ["Cleo's meatball, pointing inward"]
}

test "the help explains the kitchen, and gives its keys" {
  tab = sit_down()
  tab.click("How to play")
  expect tab.is_visible("Your own plates") and tab.is_visible("Leave a gap, or empty the seat")
}

test "pressing things at random in the kitchen breaks nothing" {
  set_time_limit(180s)
  tab = sit_down()
  enter_kitchen(tab)
  start_afresh(tab, "Copy of Table for Two")
  tab.run_random_steps(30)
}
