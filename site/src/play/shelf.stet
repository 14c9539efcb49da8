// The plates of Della Casa. Each has a key of its own, so neither damage nor another tab's save can
// cost a different plate anything.
import page
import storage
import ../rules/casa { Casa }
import ../rules/changing { Original }
import ../rules/code { code_of }
import ../rules/draft { Draft }
import ../rules/homemade { Homemade }
import ../rules/shelving { Shelved, read_shelved, write_shelved }

const prefix = "noodles-plate/"

var casa = Casa(read_all())

live other_tabs = storage.watch(prefix, on.outside_change: read_again())

pub live newest_first = @casa.plates.values().sorted_by(it => -it.place).map(it => it.made)

fn read_all() -> Map<Text, Shelved> {
  var found = Map<Text, Shelved>()
  for key in Storage.keys(:local) {
    code = key.strip_prefix(prefix) else continue
    text = Storage.get(:local, key) else continue
    plate = read_shelved(code, text) else continue
    found[plate.made.id()] = plate
  }

  found
}

// A tab that was asleep may not have heard of another's saves.
pub fn read_again() { @casa.catch_up(read_all()) }

pub fn entry(id: Str) -> Shelved? { @casa.plates.get(id) }

pub fn find(id: Str) -> Homemade? { entry(id)?.made }

pub fn find_original(original: Original) -> Homemade? { @casa.find_original(original)?.made }

pub fn in_place(place: Size?) -> Homemade? {
  @casa.plates.values().first_where(plate => plate.place == place)?.made
}

pub fn is_unsaved(id: Str) -> Bool { @casa.unsaved.has(id) }

// Returns the plate as the shelf has it, which may be under another name. If storage has no room
// for it, it lasts for this visit.
pub fn add(made: Homemade) -> Homemade {
  read_again()
  @casa.add(made, page.uuid())
  plate = entry(made.id()) else panic("it has just been shelved")
  if is_unsaved(made.id()) and store(made.offer.draft, write_shelved(plate)) {
    @casa.mark_saved(made.id())
  }

  plate.made
}

pub type ChangeOutcome = changed | nothing_to_change | already_ended | no_room

// Unless the outcome is `changed`, Della Casa is left as it was.
pub fn change(original: Original, made: Homemade) -> ChangeOutcome {
  // The original isn't erased until the plate that replaces it has been saved.
  claim before erase(_) { store returned true }

  read_again()
  earlier = @casa.find_original(original) else return :already_ended

  // A change of nothing needs no room.
  if made == earlier.made { return :nothing_to_change }

  stamp = page.uuid()
  is_stored = store(made.offer.draft, write_shelved(Shelved { ..earlier, made, stamp }))
  if is_stored and original.id != made.id() { erase(earlier.made.offer.draft) }
  if @casa.change(original.id, made, stamp, is_stored) { :changed } else { :no_room }
}

pub fn remove(made: Homemade) {
  read_again()
  erase(made.offer.draft)
  @casa.remove(made.id())
}

fn erase(draft: Draft) { _ = store(draft, none) }

fn store(draft: Draft, text: Str?) -> Bool {
  // This can't touch any other plate, or any score or game.
  claim before Storage.set(_, written, _) { written == "noodles-plate/{code_of(draft)}" }

  Storage.set(:local, prefix + code_of(draft), text)
}
