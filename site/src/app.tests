import test_tabs { TestColor, becomes_true, css, open_blank_tab, wait }
import ./player {
  best, canvas, color, hold, inner, news, order, order_special, outer, party, point_at, press_all,
  read_hint, sit_down, spot, three_rings, turns, twist,
}

with test_tabs

const pasta = "#f6d585"
const green = "#8fe05a"
const bare = "#efe4cc"

test "two twists feed the first table, and Undo and Restart go back" {
  tab = sit_down()
  expect party(tab) == ["Alba is hungry", "Basil is hungry"] and tab.is_disabled("Undo")
  twist(tab, outer, 3.0)
  expect turns(tab) == "1" and news(tab) == "Slurp! That fed Basil."
  twist(tab, inner, 4.0)
  expect turns(tab) == "2" and party(tab) == ["Alba is fed", "Basil is fed"]
  tab.click("Undo")
  expect turns(tab) == "1" and party(tab) == ["Alba is hungry", "Basil is fed"]
  tab.click("Restart")
  expect turns(tab) == "0" and party(tab) == ["Alba is hungry", "Basil is hungry"]
  tab.click("Undo")
  expect turns(tab) == "1"
}

test "the noodle on a fork has its diner's color, and follows a ring that's held" {
  tab = sit_down()

  // Basil's noodle runs along the arc in slice 3, and the crossing in slice 6 is nobody's.
  expect color(tab, 3.0, outer) == green and color(tab, 6.0, outer) == pasta

  // Three notches on, that crossing is under his fork in slice 1.
  hold(tab, outer, 3.0)
  expect color(tab, 1.0, outer) == green and color(tab, 4.0, outer) == pasta
  expect turns(tab) == "0"
}

test "a ring that's let go where it began, or a press that misses, costs no turn" {
  tab = sit_down()
  twist(tab, outer, 0.4)
  twist(tab, outer, 8.0)
  twist(tab, 30.0, 2.0)
  twist(tab, 450.0, 2.0)
  expect turns(tab) == "0"
  twist(tab, outer, -0.6)
  expect turns(tab) == "1"
}

test "a second finger is ignored, and a touch that's canceled costs no turn" {
  tab = open_blank_tab()
  tab.add_touch_screen()
  tab.visit("/")
  (start, end, other) = (spot(tab, 0.0, outer), spot(tab, 3.0, outer), spot(tab, 5.0, inner))
  tab.finger_down(css(canvas), start.0, start.1)
  tab.finger_move(css(canvas), end.0, end.1)
  tab.cancel_touch()
  expect turns(tab) == "0"

  tab.finger_down(css(canvas), start.0, start.1)
  tab.finger_down(css(canvas), other.0, other.1, finger: 2)
  tab.finger_move(css(canvas), end.0, end.1)
  tab.finger_up(finger: 2)
  expect turns(tab) == "0"
  tab.finger_up()
  expect turns(tab) == "1" and party(tab)[1] == "Basil is fed"
}

test "emptied tiles vanish, the tile outside slides in, and a strand that shared a tile stays" {
  tab = sit_down()
  twist(tab, outer, 3.0)
  wait(3s)

  // Basil's meatball was in slice 0. The bend that his noodle left above it has slid in.
  expect color(tab, 0.0, outer) == bare and color(tab, 0.0, inner) == "#b5321c"
  expect color(tab, -0.146, 171.3) == pasta

  // His noodle took both strands of the crossing in slice 1, and one of the two bends under it.
  expect color(tab, 1.0, outer) == bare and color(tab, 1.0, inner) == "#b5321c"
}

test "flags have their diners' colors, gaps turn with their ring, and a fork reaches over one" {
  tab = sit_down()
  tab.set_reduced_motion(true)
  expect color(tab, 0.138, 172.7) == green and color(tab, 6.187, 134.7) == "#ffa3d1"

  // This leaves gaps in slices 0 and 1 of the outer ring.
  twist(tab, outer, 3.0)
  hold(tab, outer, 0.4)
  expect color(tab, -0.3, 335.0) == "#e8642c" and color(tab, 1.7, 335.0) == bare

  // Five notches on, one of them is in front of Alba.
  point_at(tab, 3.0, outer)
  point_at(tab, 5.0, outer)
  expect color(tab, 5.0, 300.0) == "#d9e0e6"
}

test "on a phone, a flag's letter on four rings is over 8 pixels tall" {
  set_time_limit(120s)
  tab = sit_down()
  tab.set_reduced_motion(true)
  tab.resize(390, 680, pixel_ratio: 3.0)
  order(tab, "The Last Noodle")
  wait(200ms)

  // This goes down through the B on Basil's flag, a third of a pixel at a time.
  (x, y) = spot(tab, 5.0, 185.0)
  is_green = List.filled_by(60, i => {
    tab.color_at(css(canvas), x + 1.0, y - 11.0 + F64(i) / 3.0)
      == TestColor { r: 143, g: 224, b: 90, a: 255 }
  })

  flag = is_green[(is_green.find(true) else 0)..(is_green.find_last_where(it => it) else 0)]
  letter_height = (flag.find_last_where(it => not it) else 0) - (flag.find(false) else 0)
  expect letter_height > 3 * 8
}

test "a ring can be taken hold of in the middle of a slurp" {
  tab = sit_down()
  twist(tab, outer, 3.0)
  wait(400ms)
  twist(tab, inner, 1.0)
  tab.click("Undo")
  tab.click("Undo")
  expect turns(tab) == "0" and color(tab, 3.0, outer) == green
}

test "a twist that joins two diners springs back, and costs nothing" {
  tab = sit_down()
  order(tab, "Bella Notte")
  twist(tab, outer, 4.0)
  expect news(tab) == "Alba and Basil would share a noodle! That twist doesn't count."
  wait(3s)
  expect turns(tab) == "0" and tab.is_disabled("Undo")
}

test "a refused twist is explained even while a hint is showing" {
  tab = sit_down()
  order(tab, "Bella Notte")
  tab.click("Hint")
  twist(tab, outer, 4.0)
  expect news(tab) == "Alba and Basil would share a noodle! That twist doesn't count."
  tab.click("Hint")
  expect news(tab) == "Twist the inner ring 1 notch clockwise. You can finish in 2 more turns."
}

test "a held ring warns of a join that would only come after the slide" {
  tab = sit_down()
  order(tab, "The Last Noodle")
  press_all(tab, "down down down down left left enter up up left enter up right right right right")
  expect news(tab)
    == "Enter twists the outer ring 4 notches clockwise. "
      + "Careful! After the slide, Basil and Cleo would share a noodle."
  tab.press("enter")
  expect turns(tab) == "2" and news(tab).ends_with("That twist doesn't count.")
}

test "the bill shows the stars, and only the best score is kept" {
  set_time_limit(120s)
  tab = sit_down()
  expect best(tab) == "–"
  for (radius, notches) in [(outer, 3.0), (inner, 1.0), (inner, 3.0)] {
    twist(tab, radius, notches)
  }

  wait(3s)
  expect tab.texts(css(".bill p")) == ["You took 3 turns, and par is 2."]
  expect tab.attribute(css(".bill .stars"), "aria-label") == "2 of 3 stars" and best(tab) == "3"

  // A finished plate can't be twisted.
  twist(tab, 330.0, 1.0)
  expect turns(tab) == "3"

  tab.click("Try again")
  for (radius, notches) in [(outer, 3.0), (inner, 4.0)] { twist(tab, radius, notches) }
  tab.click("Undo")
  for (radius, notches) in [(inner, 1.0), (inner, 3.0)] { twist(tab, radius, notches) }
  wait(3s)
  expect turns(tab) == "3" and best(tab) == "2"

  tab.click("Next plate")
  expect tab.is_disabled("Undo")
  tab.reload()
  expect tab.texts(css(".order h2")) == ["Meet Me Halfway"] and tab.texts(css("#par")) == ["3"]
  expect best(tab) == "–" and tab.is_disabled("Undo")
  tab.click("Menu")
  expect tab.is_visible("3 of 60 stars") and tab.count(css(".dish .earned")) == 3
}

test "choosing the dish that's on the table keeps its game, unless that's finished" {
  tab = sit_down()
  twist(tab, outer, 3.0)
  order(tab, "Table for Two")
  expect turns(tab) == "1" and tab.is_enabled("Undo")
  twist(tab, inner, 4.0)
  order(tab, "Table for Two")
  expect turns(tab) == "0" and best(tab) == "2"
}

test "scores that another tab has only just saved aren't lost or made worse" {
  tab = sit_down()
  for (radius, notches) in [(outer, 3.0), (inner, 1.0)] { twist(tab, radius, notches) }
  tab.store(
    :local,
    "noodles",
    `{"fewest_turns":{"Table for Two":2,"Bella Notte":7}}`,
    is_heard: false,
  )
  twist(tab, inner, 3.0)
  expect party(tab) == ["Alba is fed", "Basil is fed"] and turns(tab) == "3"
  tab.reload()
  expect best(tab) == "2"
  order(tab, "Bella Notte")
  expect best(tab) == "7"
}

test "saved scores that can't be read are ignored" {
  tab = sit_down()
  tab.store(:local, "noodles", "\{\"last_dish\": 7")
  tab.reload()
  expect tab.texts(css(".order h2")) == ["Table for Two"]
}

test "a saved score below par counts as none, and the next finished game replaces it" {
  tab = sit_down()
  tab.store(
    :local,
    "noodles",
    `{"fewest_turns":{"Table for Two":-3,"Bella Notte":1,"Meet Me Halfway":4}}`,
  )
  tab.reload()
  for (dish, shown, stars) in [
    ("Bella Notte", "–", 0), ("Meet Me Halfway", "4", 2), ("Table for Two", "–", 0),
  ] {
    order(tab, dish)
    expect best(tab) == shown
    tab.click("Menu")
    expect tab.count(css(".dish[aria-current=true] .earned")) == stars
    expect tab.is_visible("2 of 60 stars")
    tab.click("Close")
  }

  for (radius, notches) in [(outer, 3.0), (inner, 1.0), (inner, 3.0)] {
    twist(tab, radius, notches)
  }

  expect best(tab) == "3"
  tab.reload()
  expect best(tab) == "3"
  tab.click("Menu")
  expect tab.is_visible("4 of 60 stars")
}

test "a plate can be finished with the keys, even while a button has the focus" {
  tab = sit_down()
  tab.focus("Menu")
  press_all(tab, "right right right")
  expect news(tab) == "Enter twists the outer ring 3 notches clockwise. Let go to feed Basil."
  press_all(tab, "enter down down left left left left enter")
  expect turns(tab) == "2" and tab.count(css("dialog")) == 0
  expect becomes_true(3s, () => tab.is_focused("Next plate"))
  tab.press("enter")
  expect tab.texts(css(".order h2")) == ["Meet Me Halfway"]
}

test "Enter presses the focused button once the keys have brought a ring back" {
  tab = sit_down()
  for route in ["right left", "right ".repeat(8)] {
    tab.focus("Menu")
    press_all(tab, "{route} enter")
    expect tab.count(css("dialog")) == 1 and turns(tab) == "0"
    tab.click("Close")
  }

  tab.focus("Menu")
  press_all(tab, "right right right enter")
  expect tab.count(css("dialog")) == 0 and turns(tab) == "1"
}

test "a held ring is put back by Escape, by choosing another, by Undo or by opening a dialog" {
  tab = sit_down()
  press_all(tab, "right escape enter right down enter")
  expect turns(tab) == "0"
  press_all(tab, "left enter left z enter")
  expect turns(tab) == "0"

  hold(tab, outer, 3.0)
  expect news(tab) == "Let go to feed Basil."
  tab.press("escape")
  tab.pointer_up()
  expect turns(tab) == "0"

  tab.press("right")
  tab.click("How to play")
  tab.press("right")
  tab.click("Close")
  expect turns(tab) == "0" and news(tab).starts_with("Drag a ring")
}

test "hints follow the recipe, and find a new way once the player has left it" {
  tab = sit_down()
  tab.click("Hint")
  expect news(tab) == "Twist the outer ring 3 notches clockwise. You can finish in 2 more turns."
  expect color(tab, 3.0, outer + 46.0) == "#ffffff"
  twist(tab, outer, 3.0)
  expect news(tab) == "Slurp! That fed Basil."

  // The recipe's last twist is 4 notches, and this makes 1 of them.
  twist(tab, inner, 1.0)
  tab.click("Hint")
  wait(1s)
  expect news(tab) == "Twist the inner ring 3 notches clockwise. You can finish in 1 more turn."

  // A hint isn't given again unless it's asked for.
  tab.click("Restart")
  expect news(tab).starts_with("Drag a ring") and color(tab, 3.0, outer + 46.0) != "#ffffff"
}

test "the arrow keys twist the ring that a hint has lit" {
  tab = sit_down()
  order(tab, "Meet Me Halfway")
  press_all(tab, "up h")
  expect news(tab).starts_with("Twist the inner ring")
  tab.press("right")
  expect news(tab).starts_with("Enter twists the inner ring")
}

test "the player is told when a slurp has left someone with no way to eat" {
  tab = sit_down()
  order(tab, "Two for One")
  twist(tab, inner, -3.0)
  expect news(tab).starts_with("Slurp!")
  dead_end = "What's left can't feed everyone now. Undo, and try another way."
  expect becomes_true(4s, () => news(tab) == dead_end)
  tab.click("Hint")
  expect news(tab) == dead_end
  tab.click("Undo")
  twist(tab, outer, 1.0)
  expect news(tab).starts_with("A slide can finish")
  twist(tab, outer, -3.0)
  expect party(tab) == ["Alba is fed", "Basil is fed"] and news(tab).contains("and the slide fed")
}

test "the special follows the player's own date, and the hints finish it in par" {
  set_time_limit(120s)

  // These two zones are 25 hours apart, so they never have the same date.
  east = sit_down(browser: "east", zone: "Pacific/Kiritimati")
  expect order_special(east) == "1 Mar 2027 Special"

  // The page cooks the plate that special.tests has for that date.
  east.click("Hint")
  expect news(east) == "Twist the inner ring 1 notch clockwise. You can finish in 5 more turns."
  east.close()
  tab = sit_down(browser: "west", zone: "Pacific/Pago_Pago")
  expect order_special(tab) == "28 Feb 2027 Special"

  for _ in 0..6 {
    if not tab.is_enabled("Hint") { break }
    tab.click("Hint")
    hint = read_hint(tab)
    twist(tab, three_rings[hint.depth], F64(hint.notches))
  }

  expect becomes_true(6s, () => tab.is_visible("Perfetto!"))
  expect [turns(tab)] == tab.texts(css("#par")) and best(tab) == turns(tab)
  tab.click("See the menu")
  expect tab.count(css(".special .earned")) == 3 and tab.is_visible("0 of 60 stars")
}

test "the sound stays off after a reload" {
  tab = sit_down()
  tab.click("Mute")
  tab.reload()
  tab.click("Unmute")
  expect tab.is_visible("Mute")
}

test "the plate and its buttons fit on a phone, either way up" {
  tab = sit_down()
  for (width, height) in [(390, 680), (844, 390)] {
    tab.resize(width, height)
    expect not tab.overflows_horizontally(css("html"))
    for target in [css(canvas), "Hint", "Menu"] {
      box = tab.bounding_box(target)
      expect box.y >= 0.0 and box.y + box.height <= F64(height)
    }
  }
}

test "the plate can be played in half of a phone's screen" {
  tab = sit_down()
  tab.resize(412, 400)
  expect tab.bounding_box(css(canvas)).width >= 256.0
  twist(tab, outer, 3.0)
  expect news(tab) == "Slurp! That fed Basil."
}

test "in a window of any shape, the plate is big enough to play, and nothing spills sideways" {
  set_time_limit(180s)
  tab = sit_down()
  for width in [320, 480, 630, 640, 900, 1400] {
    for height in [256, 400, 620, 900] {
      tab.resize(width, height)
      plate = tab.bounding_box(css(".setting"))
      expect plate.width >= 256.0 and not tab.overflows_horizontally(css("html"))
      expect not plate.overlaps(tab.bounding_box(css(".order")))
    }
  }
}

test "with reduced motion, a turn is over at once" {
  tab = sit_down()
  tab.set_reduced_motion(true)
  twist(tab, outer, 3.0)
  expect color(tab, 0.0, outer) == bare
  twist(tab, inner, 4.0)
  expect tab.is_visible("Perfetto!")
}

test "pressing things at random breaks nothing" {
  set_time_limit(180s)
  tab = sit_down()
  twist(tab, outer, 3.0)
  tab.run_random_steps(30)
}
