// A cook's hands and eyes, for the page tests.
import json
import test_tabs { BrowserTab, becomes_true, css }
import ./play/words { name_of, tile_in_words }
import ./player { news, outer, point_at, press_all, sit_down }
import ./rules/code { code_of, read_code }
import ./rules/helpers { draft_of, plate_of, solo }
import ./rules/homemade { id_of }
import ./rules/link { Offer, write_link }
import ./rules/name { name_from }
import ./rules/notation { read_tile, write_plate }
import ./rules/shelving { read_shelved }

const seats = 470.0

pub fn enter_kitchen(tab: BrowserTab) {
  tab.click("Menu")
  tab.click("Cook a plate")
}

pub fn start_afresh(tab: BrowserTab, choice: Str) {
  tab.click("Start afresh")
  tab.click(choice)
}

fn choose(tab: BrowserTab, slice: Int, radius: F64) {
  point_at(tab, F64(slice), radius)
  tab.pointer_down()
  tab.pointer_up()
}

pub fn seat(tab: BrowserTab, slice: Int, diner: Str) {
  choose(tab, slice, seats)
  tab.click(diner)
}

// The tile is written as in rules/notation.stet.
pub fn lay(tab: BrowserTab, slice: Int, radius: F64, tile: Str) {
  choose(tab, slice, radius)
  tab.click(tile_in_words(read_tile(tile) else panic("{tile} is no tile")))
}

// Cooks a plate of two rings from scratch, with the mouse.
pub fn cook(tab: BrowserTab, text: Str) {
  plate = plate_of(text)
  start_afresh(tab, "Empty, with 2 rings")
  for slice, tiles in plate.slices {
    if plate.seats[slice] is some(diner) { seat(tab, slice, name_of(diner)) }
    for ring, tile in tiles {
      if tile.is_gap() { continue }
      choose(tab, slice, 152.0 + 132.0 * F64(ring))
      tab.click(tile_in_words(tile))
    }
  }
}

// Turns Solo into Bare by the keys, wherever the cursor is.
pub fn make_bare(tab: BrowserTab) {
  choose(tab, 2, outer)
  press_all(tab, "right backspace ".repeat(7))
}

// What a screen reader is told of the place or the seat that's chosen.
pub fn chosen(tab: BrowserTab) -> Text { tab.texts(css("#spot")).join("") }

data Saved { name: Text, plate: Text, original: Text? = none, stamp: Text = "" }
Saved is json.Json

// The draft that's in storage, written as in rules/notation.stet.
pub fn draft(tab: BrowserTab) -> Text? {
  saved = try json.try_decode<Saved>(try tab.stored(:local, "noodles-draft"))
  write_plate((try read_code(saved.plate)).plate)
}

pub fn key_of(text: Str) -> Text { "noodles-plate/{code_of(draft_of(text))}" }

fn stamp_of(tab: BrowserTab, text: Str) -> Text {
  saved = tab.stored(:local, key_of(text)) else panic("it's not saved")
  read_shelved(code_of(draft_of(text)), saved)?.stamp else panic("it's damaged")
}

// Puts a whole draft in the kitchen, as another tab might, which is much quicker than cooking it.
pub fn set_draft(tab: BrowserTab, text: Str, name: Str = "", original: Str? = none) {
  saved = Saved {
    name,
    plate: code_of(draft_of(text)),
    original: original.map(it => id_of(draft_of(it))),
    stamp: original.map(it => stamp_of(tab, it)) else "",
  }

  tab.store(:local, "noodles-draft", json.encode(saved))
}

pub const tasting = "The chef is tasting…"

pub fn press_serve(tab: BrowserTab) {
  tab.click("Serve")
  expect becomes_true(60s, () => news(tab) != tasting)
}

pub fn serve(tab: BrowserTab, text: Str, name: Str) {
  set_draft(tab, text, name: name)
  enter_kitchen(tab)
  press_serve(tab)
}

// The dish on the table, as in "Solo, par 2, 0 turns, best –".
pub fn card(tab: BrowserTab) -> Text {
  [name, turns, par, best] = tab.texts(css(".order :is(h2, dd)")) else return "no card"
  "{name}, par {par}, {turns} turns, best {best}"
}

// The card of a dish that has no turns and no best.
pub fn unplayed(name: Str, par: Int) -> Text { "{name}, par {par}, 0 turns, best –" }

pub const first_table = unplayed("Table for Two", 2)

fn plate_button(index: Int) -> Text { ".homemade > :nth-child({index + 1}) .dish" }

// Each plate of Della Casa, with its stars and any mark.
pub fn della_casa(tab: BrowserTab) -> List<Text> {
  tab.click("Menu")
  plates = List.filled_by(tab.count(css(".homemade .dish")), i => tab.name_of(css(plate_button(i))))
  tab.click("Close")
  plates
}

// Puts each plate of Della Casa on the table in turn, and returns their cards.
pub fn choose_each(tab: BrowserTab) -> List<Text> {
  List.filled_by(della_casa(tab).size, i => {
    tab.click("Menu")
    tab.click(css(plate_button(i)))
    card(tab)
  })
}

pub fn with_solo() -> BrowserTab {
  tab = sit_down()
  tab.set_reduced_motion(true)
  serve(tab, solo, "Solo")
  tab
}

// Presses Remove under a plate, and gives this answer. It leaves the menu closed.
pub fn remove(tab: BrowserTab, name: Str, answer: Str = "Remove") {
  tab.click("Menu")
  tab.click(css(".entry[aria-label='{name}'] button", text: "Remove"))
  expect tab.is_visible("Remove {name}?")
  tab.click(css(".confirm button", text: answer))
  tab.click("Close")
}

pub fn press_change(tab: BrowserTab, name: Str) {
  tab.click("Menu")
  tab.click(css(".entry[aria-label='{name}'] button", text: "Change"))
}

// The kitchen's heading.
pub fn heading(tab: BrowserTab) -> Text { tab.texts(css(".kitchen h2")).join("") }

pub const only_this_visit = "Storage is full, so this plate lasts only for this visit."

pub fn notice(tab: BrowserTab) -> Text { tab.texts(css(".notice")).join("") }

pub fn link_to(text: Str, name: Str) -> Text {
  "/#" + write_link(Offer { name: name_from(name), draft: draft_of(text) })
}

pub fn open_link(tab: BrowserTab, link: Str) {
  tab.visit(link)
  expect becomes_true(60s, () => notice(tab) != tasting)
}

pub fn all_stored(tab: BrowserTab) -> List<(Text, Text?)> {
  tab.stored_keys(:local).map(key => (key, tab.stored(:local, key)))
}
