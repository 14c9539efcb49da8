import ./helpers { draft_of, pair, solo }

const solo_code = code_of(draft_of(solo))
const recipe: List<Twist> = [Twist { ring: 0, notches: 4 }, Twist { ring: 1, notches: 6 }]

// A save whose checksum is right, whatever it holds.
fn forged(code: Str, twists: [Twist], name: Str = "Solo") -> Text {
  json.encode(SavedPlate { name, number: 7, recipe: twists, checksum: checksum_of(code, twists) })
}

test "a plate reads back as it was saved" {
  made = Homemade.checked(Offer { name: "Solo", draft: draft_of(solo) }, recipe) else panic("unfit")
  shelved = Shelved { made, place: 7, stamp: "" }
  expect write_shelved(shelved) == forged(solo_code, recipe)
  expect read_shelved(solo_code, write_shelved(shelved)) == shelved

  stamped = Shelved { ..shelved, stamp: "new" }
  expect read_shelved(solo_code, write_shelved(stamped)) == stamped
}

test "a damaged save is ignored, even if its recipe works" {
  sound = forged(solo_code, recipe)
  longer = sound.replace(`"notches":4}`, `"notches":1},{"ring":0,"notches":3}`)
  for text in [
    "",
    "nonsense",
    sound[..sound.size - 1],
    longer,
    forged(solo_code, recipe, name: ""),
  ] {
    expect read_shelved(solo_code, text) is none
  }

  for code in ["", solo_code + "=", code_of(draft_of(pair))] {
    expect read_shelved(code, sound) is none and read_shelved(code, forged(code, recipe)) is none
  }
}

test "a forged save still needs a plate that's fit to serve, and a recipe that feeds everyone" {
  for twists in [recipe[..0], recipe[..1], [Twist { ring: 2, notches: 1 }]] {
    expect read_shelved(solo_code, forged(solo_code, twists)) is none
  }

  // The first has nobody to feed, and the recipe would work on the second.
  for (text, twists) in [
    (solo.replace("A ", ". "), recipe[..0]),
    (solo.replace("A^ .", "A^ B^"), recipe),
  ] {
    code = code_of(draft_of(text))
    expect read_shelved(code, forged(code, twists)) is none
  }
}
