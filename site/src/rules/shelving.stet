// A homemade plate, as the text that's saved under its code.
import crc
import json { Json }
import ./code { code_of, read_code }
import ./homemade { Homemade }
import ./link { Offer }
import ./name { Name }
import ./plate { Twist }

pub data Shelved {
  made: Homemade,
  // A plate that's added later has a higher place, whatever the clock says. A changed plate takes
  // over its original's, and that's the only record of what the original became.
  place: Size,
  // A plate gets a new stamp whenever it joins the menu or is altered. Older saves have an empty
  // one.
  stamp: Text,
}

// The number is the plate's place.
data SavedPlate { name: Text, number: Size, recipe: List<Twist>, checksum: u32, stamp: Text = "" }
SavedPlate is Json { is_saved = true }

// A saved recipe is played through before it's trusted, but to see that it's still the shortest
// could take seconds. So this catches one that's been changed for a longer one that also works.
fn checksum_of(code: Str, recipe: [Twist]) -> u32 {
  crc.crc32(crc.crc32(0, code), recipe.flat_map(twist => [u8.wrap(twist.ring), u8(twist.notches)]))
}

pub fn write_shelved(shelved: Shelved) -> Text {
  (offer, recipe) = (shelved.made.offer, shelved.made.puzzle.recipe)
  checksum = checksum_of(code_of(offer.draft), recipe)
  json.encode(SavedPlate {
    name: offer.name,
    number: shelved.place,
    recipe,
    checksum,
    stamp: shelved.stamp,
  })
}

pub fn read_shelved(code: Str, text: Str) -> Shelved? {
  // Whatever is saved under one plate's code can't pass for another.
  claim if result is some(shelved) { code_of(shelved.made.offer.draft) == code }

  saved = try json.try_decode<SavedPlate>(text)
  if saved.checksum != checksum_of(code, saved.recipe) { return none }
  offer = Offer { name: try Name.of(saved.name), draft: try read_code(code) }
  Shelved {
    made: try Homemade.checked(offer, saved.recipe),
    place: saved.number,
    stamp: saved.stamp,
  }
}
