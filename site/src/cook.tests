// A cook's hands and eyes, for the page tests.
import json
import test_tabs { BrowserTab, css }
import ./play/words { name_of, tile_in_words }
import ./player { point_at }
import ./rules/code { read_code }
import ./rules/helpers { plate_of }
import ./rules/notation { read_tile, write_plate }

const seats = 470.0

pub fn enter_kitchen(tab: BrowserTab) {
  tab.click("Menu")
  tab.click("Cook a plate")
}

pub fn start_afresh(tab: BrowserTab, choice: Str) {
  tab.click("Start afresh")
  tab.click(choice)
}

fn choose(tab: BrowserTab, slice: Int, radius: F64) {
  point_at(tab, F64(slice), radius)
  tab.pointer_down()
  tab.pointer_up()
}

pub fn seat(tab: BrowserTab, slice: Int, diner: Str) {
  choose(tab, slice, seats)
  tab.click(diner)
}

// The tile is written as in rules/notation.stet.
pub fn lay(tab: BrowserTab, slice: Int, radius: F64, tile: Str) {
  choose(tab, slice, radius)
  tab.click(tile_in_words(read_tile(tile) else panic("{tile} is no tile")))
}

// Cooks a plate of two rings from scratch, with the mouse.
pub fn cook(tab: BrowserTab, text: Str) {
  plate = plate_of(text)
  start_afresh(tab, "Empty, with 2 rings")
  for slice, tiles in plate.slices {
    if plate.seats[slice] is some(diner) { seat(tab, slice, name_of(diner)) }
    for ring, tile in tiles {
      if tile.is_gap() { continue }
      choose(tab, slice, 152.0 + 132.0 * F64(ring))
      tab.click(tile_in_words(tile))
    }
  }
}

// What a screen reader is told of the place or the seat that's chosen.
pub fn chosen(tab: BrowserTab) -> Text { tab.texts(css("#spot")).join("") }

data Saved { plate: Text }
Saved is json.Json

// The draft that's in storage, written as in rules/notation.stet.
pub fn draft(tab: BrowserTab) -> Text? {
  saved = try json.try_decode<Saved>(try tab.stored(:local, "noodles-draft"))
  write_plate((try read_code(saved.plate)).plate)
}
