// The plates of Della Casa as one tab has them, with those that storage had no room for.
import ./draft { Draft }
import ./homemade { Homemade, id_of }
import ./shelving { Shelved }

// These are both by their dishes' ids.
pub type Casa {
  pub readonly plates: Map<Text, Shelved>,
  // A changed plate that isn't saved stands in for the saved ones that it was made from.
  pub readonly unsaved: Map<Text, List<Draft>>,
}

pub fn Casa.new(take saved: Map<Text, Shelved>) -> Casa { Casa { plates: saved, unsaved: Map() } }

// The saved plates that the next visit would have for this one.
pub fn Casa.saved_as(self, id: Str) -> List<Draft> {
  if @unsaved.get(id) is some(originals) { return originals }
  if @plates.get(id) is some(plate) { [plate.made.offer.draft] } else { [] }
}

// Whether what's saved under this id has a plate standing in for it.
pub fn Casa.is_covered(self, id: Str) -> Bool {
  @unsaved.any((_, originals) => originals.any(draft => id_of(draft) == id))
}

// Takes in what storage has now.
pub fn Casa.catch_up(edit self, take saved: Map<Text, Shelved>) {
  // A tab lists each saved plate just as storage has it, so tabs can't differ over what it became.
  claim every id, plate in old saved { @plates.get(id) == plate and not @unsaved.has(id) }

  // If another tab has saved or removed a plate that this one couldn't save, that stands.
  overtaken = @unsaved.keys().filter(id => saved.has(id) != @is_covered(id))
  @unsaved.retain((id, _) => not overtaken.has(id))
  for _, edit originals in @unsaved { originals.retain(draft => saved.has(id_of(draft))) }

  saved.retain((id, _) => not @is_covered(id))
  for id, plate in @plates {
    if @unsaved.has(id) { saved[id] = plate }
  }

  @plates = saved
}

pub fn Casa.add(edit self, made: Homemade) {
  // A plate that's there already keeps its name and its place.
  claim every id, plate in old @plates { @plates.get(id) == plate }
  claim (old @plates).has(made.id()) or @plates.get(made.id())?.made == made

  if @plates.has(made.id()) { return }
  number = (@plates.map((_, plate) => plate.number).max() else 0).plus_capped(1)
  @plates[made.id()] = Shelved { made, number }
  @unsaved[made.id()] = []
}

// Puts a changed plate in its original's place. If another has the same tiles and seats, they
// merge.
pub fn Casa.change(edit self, original: Str, made: Homemade) {
  require @plates.has(original)
  claim @plates.get(made.id()) is some(plate)
    and plate.made == made
    and plate.number == (old @plates).get(original)?.number
  claim original == made.id() or not @plates.has(original)
  claim every id: Text {
    id == original or id == made.id() or @plates.get(id) == (old @plates).get(id)
  }

  // Changing a plate never makes Della Casa longer.
  claim @plates.size <= old @plates.size

  var originals = @saved_as(original)
  if made.id() != original { originals += @saved_as(made.id()) }
  number = @plates.get(original)?.number else panic("it's on the shelf")
  @remove(original)
  @plates[made.id()] = Shelved { made, number }
  @unsaved[made.id()] = originals
}

pub fn Casa.mark_saved(edit self, id: Str) { _ = @unsaved.swap_remove(id) }

pub fn Casa.remove(edit self, id: Str) {
  _ = @plates.swap_remove(id)
  _ = @unsaved.swap_remove(id)
}
