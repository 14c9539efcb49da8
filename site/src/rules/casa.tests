import ./helpers { bare, draft_of, pair, solo }
import ./homemade { id_of }
import ./link { Offer }
import ./name { name_from }
import ./search { solve }

fn cooked(text: Str, name: Str) -> Homemade {
  offer = Offer { name: name_from(name), draft: draft_of(text) }
  :found(way) = solve(offer.draft.plate, 10_000) else panic("{name} can't be finished")
  Homemade.checked(offer, way) else panic("{name} is unfit")
}

// What storage has once these have been served in turn.
fn saved(plates: [Homemade]) -> Map<Text, Shelved> {
  var found = Map<Text, Shelved>()
  for i, made in plates {
    found[made.id()] = Shelved { made, place: i + 1, stamp: "{i}" }
  }

  found
}

// Oldest first, with a star on each that isn't saved.
fn names(casa: Casa) -> Text {
  casa.plates.values()
    .sorted_by(plate => plate.place)
    .map(plate => plate.made.offer.name + if casa.unsaved.has(plate.made.id()) { "*" } else { "" })
    .join(" ")
}

test "an unsaved plate outlasts other tabs' saves, until one of them saves it too" {
  var casa = Casa(saved([cooked(pair, "Pair")]))
  casa.add(cooked(solo, "Solo"), "one")
  casa.add(cooked(pair, "Again"), "another")
  expect names(casa) == "Pair Solo*"
  casa.catch_up(saved([cooked(bare, "Bare")]))
  expect names(casa) == "Bare Solo*"
  casa.catch_up(saved([cooked(solo, "Theirs"), cooked(bare, "Bare")]))
  expect names(casa) == "Theirs Bare"
}

test "a changed plate takes its original's place, but only if storage has it" {
  (text, expected) = each((bare, "New Pair"), (solo, "New Pair"), (pair, "New"))
  var casa = Casa(saved([cooked(solo, "Solo"), cooked(pair, "Pair")]))
  expect not casa.change(id_of(draft_of(solo)), cooked(text, "New"), "new", false)
  expect names(casa) == "Solo Pair"
  expect casa.change(id_of(draft_of(solo)), cooked(text, "New"), "new", true)
  expect names(casa) == expected
}

test "an unsaved plate can be changed with no room, unless it would merge with a saved one" {
  (text, expected) = each((bare, "Pair New*"), (solo, "Pair New*"), (pair, "Pair Solo*"))
  var casa = Casa(saved([cooked(pair, "Pair")]))
  casa.add(cooked(solo, "Solo"), "one")
  expect casa.change(id_of(draft_of(solo)), cooked(text, "New"), "new", false) == (text != pair)
  casa.catch_up(saved([cooked(pair, "Pair")]))
  expect names(casa) == expected
}
