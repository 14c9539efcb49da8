// What earlier versions of the page saved still opens.
import test_tabs
import ./cook {
  card, choose_each, enter_kitchen, heading, key_of, link_to, open_link, press_serve, remove,
  unplayed, with_solo,
}
import ./player { sit_down }
import ./rules/code { code_of }
import ./rules/helpers { bare, draft_of, solo }

with test_tabs

test "a draft that was saved before plates could be changed is an ordinary one" {
  set_time_limit(120s)
  tab = with_solo()
  tab.store(:local, "noodles-draft", `{"name":"Solo","plate":"` + code_of(draft_of(bare)) + `"}`)
  tab.reload()
  enter_kitchen(tab)
  expect heading(tab) == "The Kitchen"
  press_serve(tab)
  expect choose_each(tab) == [unplayed("Solo", 1), unplayed("Solo", 2)]
}

test "a change that was saved before plates had stamps goes on, until its plate is removed" {
  set_time_limit(240s)
  tab = sit_down()
  tab.store(
    :local,
    key_of(solo),
    `{"name":"Solo","number":1,"recipe":[{"ring":0,"notches":4},{"ring":1,"notches":6}],"checksum":2399273549}`,
  )
  (plate, original) = (code_of(draft_of(bare)), code_of(draft_of(solo)))
  tab.store(
    :local,
    "noodles-draft",
    `{"name":"Bare","plate":"` + plate + `","original":"casa/` + original + `"}`,
  )
  tab.reload()
  is_removed = each(false, true)
  if is_removed {
    remove(tab, "Solo")
    open_link(tab, link_to(solo, "Solo"))
  }

  enter_kitchen(tab)
  expect heading(tab) == if is_removed { "The Kitchen" } else { "Changing Solo" }
  press_serve(tab)
  expect choose_each(tab)
    == if is_removed { [unplayed("Bare", 1), unplayed("Solo", 2)] } else { [unplayed("Bare", 1)] }
}

test "a link, and a plate with its score, its game and its change, open as they were written" {
  set_time_limit(240s)
  code = "AQAAAAAAAAAAAAAACgAAAAICAQICAgIC"
  tab = sit_down()
  for (key, text) in [
    ("noodles", `{"fewest_turns":{"casa/CODE":3},"last_dish":"casa/CODE"}`),
    ("noodles-game/casa/CODE", `{"twists":[{"ring":0,"notches":1}]}`),
    ("noodles-draft", `{"name":"Duo","plate":"CODE","original":"casa/CODE","stamp":"6a3b"}`),
    (
      "noodles-plate/CODE",
      `{"name":"Solo","number":7,"recipe":[{"ring":0,"notches":4},{"ring":1,"notches":6}],"checksum":2399273549,"stamp":"6a3b"}`,
    ),
  ] {
    tab.store(:local, key.replace("CODE", code), text.replace("CODE", code))
  }

  tab.reload()
  expect card(tab) == "Solo, par 2, 1 turns, best 3"
  enter_kitchen(tab)
  expect heading(tab) == "Changing Solo" and tab.value("Name") == "Duo"
  press_serve(tab)
  expect choose_each(tab) == ["Duo, par 2, 1 turns, best 3"]

  friend = sit_down(browser: "friend")
  open_link(friend, "/#plate={code}.U29sbw.82bf4c21")
  expect card(friend) == unplayed("Solo", 2)
}
