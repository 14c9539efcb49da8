// The plates of Della Casa as one tab has them, with those that storage had no room for.
import ./homemade { Homemade }
import ./shelving { Shelved }

// These are both by their dishes' ids.
pub type Casa { pub readonly plates: Map<Text, Shelved>, pub readonly unsaved: Set<Text> }

pub fn Casa.new(take saved: Map<Text, Shelved>) -> Casa { Casa { plates: saved, unsaved: Set() } }

// Takes in what storage has now. If another tab has saved a plate that this one couldn't, that
// stands.
pub fn Casa.catch_up(edit self, take saved: Map<Text, Shelved>) {
  @unsaved.retain(id => not saved.has(id))
  for id, plate in @plates {
    if @unsaved.has(id) { saved[id] = plate }
  }

  @plates = saved
}

pub fn Casa.add(edit self, made: Homemade) {
  // A plate that's there already keeps its name and its place.
  claim every id, plate in old @plates { @plates.get(id) == plate }
  claim (old @plates).has(made.id()) or @plates.get(made.id())?.made == made

  if @plates.has(made.id()) { return }
  number = (@plates.map((_, plate) => plate.number).max() else 0).plus_capped(1)
  @plates[made.id()] = Shelved { made, number }
  @unsaved.add(made.id())
}

pub fn Casa.mark_saved(edit self, id: Str) { _ = @unsaved.swap_remove(id) }

pub fn Casa.remove(edit self, id: Str) {
  _ = @plates.swap_remove(id)
  _ = @unsaved.swap_remove(id)
}
