import ./helpers { bare, draft_of, pair, solo }
import ./link { Offer }
import ./name { name_from }
import ./search { solve }

fn cooked(text: Str, name: Str) -> Homemade {
  offer = Offer { name: name_from(name), draft: draft_of(text) }
  :found(way) = solve(offer.draft.plate, 10_000) else panic("{name} can't be finished")
  Homemade.checked(offer, way) else panic("{name} is unfit")
}

// What storage has once these have been served in turn.
fn saved(plates: [Homemade]) -> Map<Text, Shelved> {
  var found = Map<Text, Shelved>()
  for i, made in plates { found[made.id()] = Shelved { made, number: i + 1 } }
  found
}

// Oldest first, with a star on each that isn't saved.
fn names(casa: Casa) -> Text {
  casa.plates.values()
    .sorted_by(plate => plate.number)
    .map(plate => plate.made.offer.name + if casa.unsaved.has(plate.made.id()) { "*" } else { "" })
    .join(" ")
}

test "an unsaved plate outlasts other tabs' saves, until one of them saves it too" {
  var casa = Casa(saved([cooked(pair, "Pair")]))
  casa.add(cooked(solo, "Solo"))
  casa.add(cooked(pair, "Again"))
  expect names(casa) == "Pair Solo*"
  casa.catch_up(saved([cooked(bare, "Bare")]))
  expect names(casa) == "Bare Solo*"
  casa.catch_up(saved([cooked(solo, "Theirs"), cooked(bare, "Bare")]))
  expect names(casa) == "Theirs Bare"
}

const solo_then_pair = saved([cooked(solo, "Solo"), cooked(pair, "Pair")])

fn changed(text: Str, name: Str) -> Casa {
  var casa = Casa(solo_then_pair)
  casa.change(id_of(draft_of(solo)), cooked(text, name))
  casa
}

test "a changed plate takes its original's place, though storage still has that" {
  (text, expected, originals) = each(
    (bare, "New* Pair", List.filled(1, solo)),
    (solo, "New* Pair", List.filled(1, solo)),
    (pair, "New*", List.filled(1, solo) + [pair]),
  )
  var casa = changed(text, "New")
  expect names(casa) == expected
  casa.catch_up(solo_then_pair)
  expect names(casa) == expected
  expect casa.saved_as(id_of(draft_of(text))) == originals.map(it => draft_of(it))
}

test "a plate that's changed twice stands in for the first, even once that's been sent again" {
  var casa = changed(bare, "Bare")
  casa.add(cooked(solo, "Sent"))
  other = solo.replace("│  ─", "─  │")
  casa.change(id_of(draft_of(bare)), cooked(other, "Other"))
  casa.catch_up(solo_then_pair)
  expect names(casa) == "Other* Pair Sent*"
  expect casa.saved_as(id_of(draft_of(other))) == [draft_of(solo)]
  expect casa.saved_as(id_of(draft_of(solo))).is_empty()
}

test "when another tab removes the original, an unsaved name goes too, but unsaved tiles stay" {
  (text, expected) = each((solo, "Pair"), (bare, "New* Pair"))
  var casa = changed(text, "New"), left = copy solo_then_pair
  _ = left.swap_remove(id_of(draft_of(solo)))
  casa.catch_up(left)
  expect names(casa) == expected

  // What that tab serves later isn't hidden.
  left[id_of(draft_of(solo))] = Shelved { made: cooked(solo, "Later"), number: 3 }
  casa.catch_up(left)
  expect names(casa) == "{expected} Later"
}
