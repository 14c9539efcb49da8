// The plate: rings of tiles, cut into slices, with a seat at the end of each slice.
import json { Json }
import ./tile { Diner, Tile }

pub const slice_count = 8

// Slices, and the seats at their ends, are numbered clockwise from the top.
pub type Slice = Int where 0 <= it < slice_count

// A turn twists one ring clockwise, by any number of notches short of a full circle.
pub type Notches = Int where 1 <= it < slice_count
pub data Twist { ring: Size, notches: Notches }
Twist is Json

// The same twist in as few notches as it can be made, where a negative number is counterclockwise.
pub fn Twist.shorter_way(self) -> Int {
  claim (result + slice_count) % slice_count == @notches and 2 * result.abs() <= slice_count

  if 2 * @notches <= slice_count { @notches } else { @notches - slice_count }
}

// Each slice lists its tiles from the center outward. A seat holds a diner who's still hungry.
pub data Plate { slices: List<List<Tile>>, seats: List<Diner?> }
  where seats.size == slice_count
    and slices.size == slice_count
    and slices.all(tiles => tiles.size == slices[0].size)

pub fn Plate.ring_count(self) -> Size { @slices[0].size }

pub fn Plate.hungry_count(self) -> Int { @seats.count(seat => seat is not none) }

pub fn Plate.is_everyone_fed(self) -> Bool { @seats.all(seat => seat is none) }

// The slice that lies this many notches clockwise. A negative number goes the other way.
pub fn slice_after(slice: Slice, notches: Int) -> Slice {
  (slice + notches.floor_mod(slice_count)) % slice_count
}

pub fn Plate.twisted(self, twist: Twist) -> Plate {
  require twist.ring < @ring_count()
  claim result.seats == @seats and result.ring_count() == @ring_count()
  claim every slice in 0..slice_count {
    every ring in 0..@ring_count() {
      moved = if ring == twist.ring { twist.notches } else { 0 }
      result.slices[(slice + moved) % slice_count][ring] == @slices[slice][ring]
    }
  }

  slices = List.filled_by(slice_count, slice => {
    var tiles = copy @slices[slice]
    tiles[twist.ring] = @slices[slice_after(slice, -twist.notches)][twist.ring]
    tiles
  })

  Plate { slices, seats: copy @seats }
}

// A fork reaches in over any gaps, to the outermost tile of its slice. This is that tile's ring.
pub fn Plate.fork_ring(self, seat: Slice) -> Size? {
  @slices[seat].find_last_where(tile => not tile.is_gap())
}
