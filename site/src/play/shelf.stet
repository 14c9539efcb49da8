// The plates of Della Casa. Each has a key of its own, so neither damage nor another tab's save can
// cost a different plate anything.
import storage
import ../rules/casa { Casa }
import ../rules/code { code_of }
import ../rules/draft { Draft }
import ../rules/homemade { Homemade }
import ../rules/shelving { Shelved, read_shelved, write_shelved }

const prefix = "noodles-plate/"

var casa = Casa(read_all())

live other_tabs = storage.watch(prefix, on.outside_change: read_again())

pub live newest_first = @casa.plates.values().sorted_by(it => -it.number).map(it => it.made)

fn read_all() -> Map<Text, Shelved> {
  var found = Map<Text, Shelved>()
  for key in Storage.keys(:local) {
    code = key.strip_prefix(prefix) else continue
    text = Storage.get(:local, key) else continue
    plate = read_shelved(code, text) else continue
    found[plate.made.id()] = plate
  }

  found
}

// A tab that was asleep may not have heard of another's saves.
pub fn read_again() { @casa.catch_up(read_all()) }

pub fn entry(id: Str) -> Shelved? { @casa.plates.get(id) }

pub fn find(id: Str) -> Homemade? { entry(id)?.made }

pub fn in_place(number: Size?) -> Homemade? {
  @casa.plates.values().first_where(plate => plate.number == number)?.made
}

pub fn is_unsaved(id: Str) -> Bool { @casa.unsaved.has(id) }

// Returns the plate as the shelf has it, which may be under another name. If storage has no room
// for it, it lasts for this visit.
pub fn add(made: Homemade) -> Homemade {
  read_again()
  @casa.add(made)
  plate = entry(made.id()) else panic("it has just been shelved")
  if is_unsaved(made.id()) and store(made.offer.draft, write_shelved(plate)) {
    @casa.mark_saved(made.id())
  }

  plate.made
}

// Returns false if the change is refused for want of room. If the original has been removed,
// there's nothing to do.
pub fn change(original: Str, made: Homemade) -> Bool {
  // The original isn't erased until the plate that replaces it has been saved.
  claim before erase(_) { store returned true }

  read_again()
  earlier = entry(original) else return true
  is_stored = store(made.offer.draft, write_shelved(Shelved { ..earlier, made }))
  if is_stored and original != made.id() { erase(earlier.made.offer.draft) }
  @casa.change(original, made, is_stored)
}

pub fn remove(made: Homemade) {
  read_again()
  erase(made.offer.draft)
  @casa.remove(made.id())
}

fn erase(draft: Draft) { _ = store(draft, none) }

fn store(draft: Draft, text: Str?) -> Bool {
  // This can't touch any other plate, or any score or game.
  claim before Storage.set(_, written, _) { written == "noodles-plate/{code_of(draft)}" }

  // What's there already needs no room.
  key = prefix + code_of(draft)
  Storage.get(:local, key) == text or Storage.set(:local, key, text)
}
