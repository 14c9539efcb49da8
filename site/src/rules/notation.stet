// Plates written as text, as if they'd been cut open at the top and laid flat.
//
//     A  .  .  .  B  .  .  .     The first line has the seats, with each diner's initial.
//     │  ┼  Z  .  └  ┐  ─  S     The rings follow, from the rim to the center. A dot is a gap.
//     A^ ─  ┘  B< ┌  │  │  ─     A meatball has its diner's initial, and points along its noodle.
//
// Z and S are tiles with two bends: Z is ┘ with ┌, and S is └ with ┐.
import ./plate { Notches, Plate, Twist, slice_count }
import ./tile { Diner, Piece, Side, Tile, gap }

const spoke = Piece.link(:outer, :inner)
const arc = Piece.link(:left, :right)
const outer_left = Piece.link(:outer, :left)
const outer_right = Piece.link(:outer, :right)
const inner_left = Piece.link(:inner, :left)
const inner_right = Piece.link(:inner, :right)

pub const noodle_tiles: List<(Text, Tile)> = [
  (".", gap),
  ("│", Tile { under: spoke }),
  ("─", Tile { under: arc }),
  ("┘", Tile { under: outer_left }),
  ("└", Tile { under: outer_right }),
  ("┐", Tile { under: inner_left }),
  ("┌", Tile { under: inner_right }),
  ("┼", Tile { under: arc, over: spoke }),
  ("Z", Tile { under: outer_left, over: inner_right }),
  ("S", Tile { under: outer_right, over: inner_left }),
]

pub fn initial(diner: Diner) -> Text { diner.name[..1].upper_ascii() }

table arrow(side: Side) -> Str {
  :outer => "^"
  :right => ">"
  :inner => "v"
  :left  => "<"
}

pub fn read_tile(word: Str) -> Tile? {
  for (symbol, tile) in noodle_tiles {
    if symbol == word { return tile }
  }

  diner = try Diner.all.first_where(diner => word.starts_with(initial(diner)))
  side = try Side.all.first_where(side => word[1..] == arrow(side))
  Tile { under: :meatball(side, diner) }
}

// Returns none unless every line has a word that it knows for each slice.
pub fn read_plate(text: Str) -> Plate? {
  rows = text.lines().map(line => line.words().list())
  if rows.size < 2 or rows.any(row => row.size != slice_count) { return none }

  var seats = List<Diner?>(), slices = List<List<Tile>>()
  for slice, word in rows[0] {
    diner = Diner.all.first_where(diner => initial(diner) == word)
    if diner is none and word != "." { return none }
    seats.push(diner)

    var tiles = List<Tile>()
    for row in reverse rows[1..] { tiles.push(try read_tile(row[slice])) }
    slices.push(tiles)
  }

  Plate { slices, seats }
}

fn write_tile(tile: Tile) -> Text {
  if tile.under is some(:meatball(side, diner)) { return initial(diner) + arrow(side) }

  // A piece that's alone is written the same way, whether it lay over or under the one that's gone.
  plain = if tile.under is none { Tile { under: tile.over } } else { tile }
  (symbol, _) = noodle_tiles.first_where(entry => entry.1 == plain) else return "?"
  symbol
}

fn write_row(words: [Text]) -> Text {
  words.map(word => word + " ".repeat(3 - word.char_count())).join("").trim()
}

pub fn write_plate(plate: Plate) -> Text {
  var rows: List<Text> = [write_row(plate.seats.map(seat => seat.map(initial) else "."))]
  for ring in reverse 0..plate.ring_count() {
    rows.push(write_row(plate.slices.map(tiles => write_tile(tiles[ring]))))
  }

  rows.join("\n")
}

// A twist is written as its ring, counting from 1 at the rim, and then its notches. So "2+3" is
// the second ring by three notches clockwise, and "1-1" is the outer ring by one the other way.
pub fn read_twist(word: Str, ring_count: Int) -> Twist? {
  from_rim = try (try word.bytes.first()).to_digit(10)
  notches = try word[1..].to_int()
  if not (1 <= from_rim <= ring_count) { return none }
  Twist { ring: ring_count - from_rim, notches: try Notches.of(notches.floor_mod(slice_count)) }
}
