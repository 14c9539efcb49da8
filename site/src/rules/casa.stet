// The plates of Della Casa as one tab has them, with the new ones that storage had no room for.
import ./changing { Original, Restamped, live_plate }
import ./homemade { Homemade }
import ./shelving { Shelved }

pub type Casa {
  // These are both by their dishes' ids.
  pub readonly plates: Map<Text, Shelved>,
  pub readonly unsaved: Set<Text>,
  restamped: Restamped = Restamped(),
}

pub fn Casa.new(take saved: Map<Text, Shelved>) -> Casa { Casa { plates: saved, unsaved: Set() } }

pub fn Casa.find_original(self, original: Original) -> Shelved? {
  live_plate(original, @plates, @restamped)
}

pub fn Casa.is_saved(self, id: Str) -> Bool { @plates.has(id) and not @unsaved.has(id) }

// Takes in what storage has now.
pub fn Casa.catch_up(edit self, take saved: Map<Text, Shelved>) {
  // A tab lists each saved plate just as storage has it, so tabs can't differ over what it became.
  claim every id, plate in old saved { @plates.get(id) == plate and not @unsaved.has(id) }

  // Besides those, it has just the plates that it couldn't save.
  claim every id: Text {
    (old saved).has(id)
      or @plates.get(id) == if (old @unsaved).has(id) { (old @plates).get(id) } else { none }
  }

  for id, plate in @plates {
    if @unsaved.has(id) and saved.get(id) is some(theirs) { @restamped.record(plate, theirs) }
  }

  @unsaved.retain(id => not saved.has(id))
  for id, plate in @plates {
    if @unsaved.has(id) { saved[id] = plate }
  }

  @plates = saved
}

pub fn Casa.add(edit self, made: Homemade, stamp: Str) {
  // A plate that's there already keeps its name and its place.
  claim every id, plate in old @plates { @plates.get(id) == plate }
  claim (old @plates).has(made.id()) or @plates.get(made.id())?.made == made

  if @plates.has(made.id()) { return }
  place = (@plates.map((_, plate) => plate.place).max() else 0).plus_capped(1)
  @plates[made.id()] = Shelved { made, place, stamp }
  @unsaved.add(made.id())
}

// Puts a changed plate in its original's place. If another has the same tiles and seats, they
// merge. It returns false, and does nothing, if a saved plate would be altered for this visit
// alone.
pub fn Casa.change(edit self, original: Str, made: Homemade, stamp: Str, is_stored: Bool) -> Bool {
  require @plates.has(original)
  claim result == (is_stored or not (old @is_saved(original) or old @is_saved(made.id())))
  claim if not result { identical(self, old self) }
  claim if result {
    @plates.get(made.id()) is some(plate)
      and plate.made == made
      and plate.place == (old @plates).get(original)?.place
      and @is_saved(made.id()) == is_stored
      and (original == made.id() or not @plates.has(original))
  }

  claim every id: Text {
    id == original or id == made.id() or @plates.get(id) == (old @plates).get(id)
  }

  // Changing a plate never makes Della Casa longer.
  claim @plates.size <= old @plates.size

  // Unless storage has the change, each saved plate is as the next visit will find it.
  claim every id, plate in old @plates {
    is_stored or (old @unsaved).has(id) or (@plates.get(id) == plate and @is_saved(id))
  }

  if not is_stored and (@is_saved(original) or @is_saved(made.id())) { return false }
  place = @plates.get(original)?.place else panic("it's on the shelf")
  @remove(original)
  @plates[made.id()] = Shelved { made, place, stamp }
  if is_stored { @mark_saved(made.id()) } else { @unsaved.add(made.id()) }
  true
}

pub fn Casa.mark_saved(edit self, id: Str) { _ = @unsaved.swap_remove(id) }

pub fn Casa.remove(edit self, id: Str) {
  _ = @plates.swap_remove(id)
  _ = @unsaved.swap_remove(id)
}
