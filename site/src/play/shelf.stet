// The plates of Della Casa. Each has a key of its own, so neither damage nor another tab's save can
// cost a different plate anything.
import storage
import ../rules/code { code_of }
import ../rules/draft { Draft }
import ../rules/homemade { Homemade, id_of }
import ../rules/shelving { Shelved, read_shelved, write_shelved }

const prefix = "noodles-plate/"

// These are both by their dishes' ids. Those that storage had no room for last for this visit.
var saved = read_all()
var unsaved = Map<Text, Shelved>()

live other_tabs = storage.watch(prefix, on.outside_change: read_again())

live shelved =
  @saved.values() + @unsaved.keys().filter(is_unsaved).filter_map(id => @unsaved.get(id))

pub live newest_first = @shelved.sorted_by(it => -it.number).map(it => it.made)

fn read_all() -> Map<Text, Shelved> {
  var found = Map<Text, Shelved>()
  for key in Storage.keys(:local) {
    code = key.strip_prefix(prefix) else continue
    text = Storage.get(:local, key) else continue
    plate = read_shelved(code, text) else continue
    found[id_of(plate.made.offer.draft)] = plate
  }

  found
}

// A tab that was asleep may not have heard of another's saves.
pub fn read_again() { @saved = read_all() }

pub fn find(id: Str) -> Homemade? { @saved.get(id)?.made else @unsaved.get(id)?.made }

pub fn is_unsaved(id: Str) -> Bool { @unsaved.has(id) and not @saved.has(id) }

// Returns the plate as the shelf has it, which is under its first name.
pub fn add(made: Homemade) -> Homemade {
  read_again()
  id = id_of(made.offer.draft)
  if @saved.get(id) is some(known) { return known.made }

  number = (@shelved.map(it => it.number).max() else 0).plus_capped(1)
  plate = @unsaved.swap_remove(id) else Shelved { made, number }
  if store(made.offer.draft, write_shelved(plate)) {
    @saved[id] = plate
  } else {
    @unsaved[id] = plate
  }

  plate.made
}

pub fn remove(made: Homemade) {
  id = id_of(made.offer.draft)
  _ = store(made.offer.draft, none)
  _ = @saved.swap_remove(id)
  _ = @unsaved.swap_remove(id)
}

fn store(draft: Draft, text: Str?) -> Bool {
  // Saving or removing a plate can't touch another, or any score or game.
  claim before Storage.set(_, written, _) { written == "noodles-plate/{code_of(draft)}" }

  Storage.set(:local, prefix + code_of(draft), text)
}
