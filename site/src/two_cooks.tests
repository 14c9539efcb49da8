// Two tabs add, change and remove plates at random, beside a plain model of Della Casa.
import random
import test_tabs { BrowserTab, css }
import ./cook { lay, link_to, open_link, press_change, press_serve, remove }
import ./player { news, outer, sit_down }
import ./rules/helpers { solo }

with test_tabs

// These differ only in the first tile of the outer ring.
const first_tiles: List<Text> = ["─", ".", "┐"]

fn link_for(plate: Int, name: Str) -> Text {
  link_to(solo.replace("─  ─  │", "{first_tiles[plate]}  ─  │"), name)
}

fn two_tabs() -> List<BrowserTab> {
  tabs: List<BrowserTab> = [sit_down(), sit_down()]
  for tab in tabs { tab.set_reduced_motion(true) }
  tabs
}

fn listed(tab: BrowserTab) -> List<Text> {
  tab.click("Menu")
  names = tab.texts(css(".homemade .name")).sorted()
  tab.click("Close")
  names
}

// Each plate's name, in storage and in the tabs that had no room to save it.
type Model {
  saved: Map<Int, Text> = Map(),
  unsaved: List<Map<Int, Text>> = [Map(), Map()],
  is_full: Bool = false,
}

fn Model.name(self, cook: Int, plate: Int) -> Text? {
  if @saved.has(plate) { @saved.get(plate) } else { @unsaved[cook].get(plate) }
}

fn Model.put(edit self, cook: Int, plate: Int, name: Str) {
  if @is_full and not @saved.has(plate) {
    @unsaved[cook][plate] = name
  } else {
    @saved[plate] = name
    for edit plates in @unsaved { _ = plates.swap_remove(plate) }
  }
}

fn Model.remove(edit self, cook: Int, plate: Int) {
  _ = @saved.swap_remove(plate)
  _ = @unsaved[cook].swap_remove(plate)
}

test "a tab lists the saved plates and its own new ones, however storage fills and empties" {
  set_time_limit(600s)
  var rng = random.new(each(1, 2)), model = Model {}
  tabs = two_tabs()
  for step in 0..20 {
    if rng.below(3) == 0 {
      model.is_full = not model.is_full
      for tab in tabs { tab.set_storage_full(model.is_full) }
    }

    (cook, plate, next) = (rng.below(2), rng.below(3), rng.below(3))
    (tab, new_name) = (tabs[cook], "Plate {step}")
    match model.name(cook, plate) {
      none => {
        open_link(tab, link_for(plate, new_name))
        model.put(cook, plate, new_name)
      }
      some(name) if rng.below(4) == 0 => {
        remove(tab, name)
        model.remove(cook, plate)
      }
      some(name) => {
        press_change(tab, name)
        lay(tab, 0, outer, first_tiles[next])
        tab.type("Name", new_name)
        press_serve(tab)
        is_refused = model.is_full and (model.saved.has(plate) or model.saved.has(next))
        expect (news(tab) == "Storage is full, so this change can't be saved.") == is_refused
        if not is_refused {
          model.remove(cook, plate)
          model.put(cook, next, new_name)
        }
      }
    }

    for i, one in tabs {
      expect listed(one) == [0, 1, 2].filter_map(it => model.name(i, it)).sorted()
    }
  }
}
