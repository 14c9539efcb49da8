// A tile, and the pieces of noodle that lie on it.

pub type Diner = alba | basil | cleo | dino

// Left and right are as seen on a tile at the top of the plate, so right is clockwise.
pub type Side = outer | right | inner | left

// A piece either links two sides of its tile, or runs from one side into a diner's meatball.
pub type Piece = link(Side, Side) | meatball(Side, Diner)

pub fn Piece.touches(self, side: Side) -> Bool {
  // The definition of a strand relies on this, as well as the code that follows one.
  spec is_link_end = any far: Side { self == :link(side, far) or self == :link(far, side) }
  claim result == (is_link_end or any diner: Diner { self == :meatball(side, diner) })

  match self {
    :link(one, other) => side == one or side == other
    :meatball(one, _) => side == one
  }
}

// Two pieces may cross, but they never share a side, so a noodle never branches.
pub data Tile { under: Piece? = none, over: Piece? = none } where are_apart(under, over)

fn are_apart(under: Piece?, over: Piece?) -> Bool {
  lower = under else return true
  upper = over else return true
  match lower {
    :link(one, other) => not upper.touches(one) and not upper.touches(other)
    :meatball(one, _) => not upper.touches(one)
  }
}

// This stands for a place on the plate that has no tile.
pub const gap = Tile {}

pub fn Tile.is_gap(self) -> Bool {
  claim result == every piece: Piece { not @has(piece) }

  @under is none and @over is none
}

pub fn Tile.has(self, piece: Piece) -> Bool { @under == piece or @over == piece }

pub fn Tile.pieces(self) -> List<Piece> { [@under, @over].filter_map(piece => piece) }

pub fn Tile.piece_at(self, side: Side) -> Piece? {
  claim every piece: Piece { (result == piece) == (@has(piece) and piece.touches(side)) }

  if @under is some(piece) and piece.touches(side) { return piece }
  if @over is some(piece) and piece.touches(side) { return piece }
  none
}

// Takes one piece off the tile, and leaves the other just as it lay.
pub fn Tile.without(self, eaten: Piece) -> Tile {
  claim every piece: Piece { result.has(piece) == (@has(piece) and piece != eaten) }

  Tile {
    under: if @under == eaten { none } else { @under },
    over: if @over == eaten { none } else { @over },
  }
}
