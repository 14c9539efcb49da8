// Two tabs add, change and remove plates at random, beside a plain model of Della Casa.
import random
import test_tabs { BrowserTab }
import ./cook {
  della_casa, enter_kitchen, heading, lay, link_to, open_link, press_change, press_serve, remove,
  start_afresh,
}
import ./player { news, outer, sit_down }
import ./rules/helpers { solo }

with test_tabs

// These differ only in the first tile of the outer ring.
const first_tiles: List<Text> = ["─", ".", "┐"]

fn link_for(plate: Int, name: Str) -> Text {
  link_to(solo.replace("─  ─  │", "{first_tiles[plate]}  ─  │"), name)
}

fn two_tabs() -> List<BrowserTab> {
  tabs: List<BrowserTab> = [sit_down(), sit_down()]
  for tab in tabs { tab.set_reduced_motion(true) }
  tabs
}

// Each plate's name, in storage and in the tabs that had no room to save it.
type Model {
  saved: Map<Int, Text> = Map(),
  unsaved: List<Map<Int, Text>> = [Map(), Map()],
  is_full: Bool = false,
}

fn Model.name(self, cook: Int, plate: Int) -> Text? {
  if @saved.has(plate) { @saved.get(plate) } else { @unsaved[cook].get(plate) }
}

fn Model.put(edit self, cook: Int, plate: Int, name: Str) {
  if @is_full and not @saved.has(plate) {
    @unsaved[cook][plate] = name
  } else {
    @saved[plate] = name
    for edit plates in @unsaved { _ = plates.swap_remove(plate) }
  }
}

fn Model.remove(edit self, cook: Int, plate: Int) {
  _ = @saved.swap_remove(plate)
  _ = @unsaved[cook].swap_remove(plate)
}

test "a tab lists the saved plates and its own new ones, however storage fills and empties" {
  set_time_limit(600s)
  var rng = random.new(each(1, 2)), model = Model {}
  tabs = two_tabs()
  for step in 0..20 {
    if rng.below(3) == 0 {
      model.is_full = not model.is_full
      for tab in tabs { tab.set_storage_full(model.is_full) }
    }

    (cook, plate, next) = (rng.below(2), rng.below(3), rng.below(3))
    (tab, new_name) = (tabs[cook], "Plate {step}")
    match model.name(cook, plate) {
      none => {
        open_link(tab, link_for(plate, new_name))
        model.put(cook, plate, new_name)
      }
      some(name) if rng.below(4) == 0 => {
        remove(tab, name)
        model.remove(cook, plate)
      }
      some(name) => {
        press_change(tab, name)
        lay(tab, 0, outer, first_tiles[next])
        tab.type("Name", new_name)
        press_serve(tab)
        is_refused = model.is_full and (model.saved.has(plate) or model.saved.has(next))
        expect (news(tab) == "Storage is full, so this change can't be saved.") == is_refused
        if not is_refused {
          model.remove(cook, plate)
          model.put(cook, next, new_name)
        }
      }
    }

    for i, one in tabs {
      names = [0, 1, 2].filter_map(it => model.name(i, it))
      expect della_casa(one).sorted() == names.map(name => "{name} 0 of 3 stars").sorted()
    }
  }
}

// One of the drafts that Undo goes back through, with the plate that it's a change of.
type Step { name: Text = "", changing: Int? = none }

test "the kitchen is changing a plate only if that has been on the menu ever since Change" {
  set_time_limit(600s)
  var rng = random.new(each(1, 2)), model = Model {}, steps: List<Step> = [Step {}]
  tabs = two_tabs()
  tab = tabs[0]
  enter_kitchen(tab)
  for count in 0..40 {
    if rng.below(6) == 0 {
      model.is_full = not model.is_full
      for one in tabs { one.set_storage_full(model.is_full) }
    }

    // Mostly it's the other tab that removes a plate, and the same plate, so that the steps
    // overlap.
    (cook, plate, roll) = (min(rng.below(4), 1), min(rng.below(4), 1), rng.below(8))
    latest = copy steps[steps.size - 1]
    if roll < 2 and model.name(0, plate) is some(name) {
      press_change(tab, name)
      if latest.name != name { steps.push(Step { name, changing: plate }) }
    } else if roll < 4 and latest.name != "" {
      start_afresh(tab, "Empty, with 2 rings")
      steps.push(Step {})
    } else if 4 <= roll < 6 and steps.size > 1 {
      tab.click("Undo")
      _ = steps.pop()
    } else {
      if model.name(cook, plate) is some(name) {
        remove(tabs[cook], name)
        model.remove(cook, plate)
        for edit step in steps {
          if step.changing == plate and model.name(0, plate) is none { step.changing = none }
        }
      }

      open_link(tabs[cook], link_for(plate, "Plate {count}"))
      model.put(cook, plate, "Plate {count}")
      if cook == 0 { enter_kitchen(tab) }
    }

    step = steps[steps.size - 1]
    changing = if step.changing is some(it) { model.name(0, it) } else { none }
    expect heading(tab) == (changing.map(name => "Changing {name}") else "The Kitchen")
    expect tab.value("Name") == step.name and tab.is_enabled("Undo") == (steps.size > 1)
  }
}
