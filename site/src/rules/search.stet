// Looks for the shortest way to feed everyone, a little at a time, so that a page can keep drawing.
import ./plate { Plate, Twist, slice_count }
import ./spin { Spin, spin_after, spun }
import ./turn { after_turn }

pub type Verdict = found(List<Twist>) | impossible | gave_up

// Between one slurp and the next, tiles only go round. So a position is kept as the plate that the
// last slurp left, and how far each ring has turned since.
type Position { base: Int, spin: Spin }

type Visit { position: Position, came_from: (Int, Twist)? }

pub type Search {
  bases: List<Plate>,
  known_bases: Set<Plate>,
  seen: Set<Position>,
  // Nearer positions come first, and those before `next` have had all of their twists tried.
  visits: List<Visit>,
  next: Int,
  max_positions: Int,
}

pub fn Search.new(plate: Plate, max_positions: Int) -> Search {
  position = Position { base: 0, spin: 0 }
  Search {
    bases: [plate],
    known_bases: Set(),
    seen: Set.of([position]),
    visits: [Visit { position, came_from: none }],
    next: 0,
    max_positions,
  }
}

fn Search.way_to(self, index: Int) -> List<Twist> {
  (parent, twist) = @visits[index].came_from else return []
  @way_to(parent) + [twist]
}

// Returns the twist from this visit that feeds the last diner, if there is one.
fn Search.explore(edit self, index: Int) -> Twist? {
  from = @visits[index].position
  plate = spun(@bases[from.base], from.spin)
  for ring in 0..plate.ring_count() {
    for notches in 1..slice_count {
      twist = Twist { ring, notches }
      var position = Position { base: from.base, spin: spin_after(from.spin, twist) }
      if @seen.has(position) { continue }

      // A winning position is left unseen, so that a search that's asked again finds it again.
      outcome = after_turn(plate, twist)
      if outcome?.is_everyone_fed() == true { return twist }
      @seen.add(position)
      after = outcome else continue
      if after.seats != plate.seats {
        if @known_bases.has(after) { continue }
        position = @add_base(after)
      }

      @visits.push(Visit { position, came_from: (index, twist) })
    }
  }

  none
}

fn Search.add_base(edit self, plate: Plate) -> Position {
  position = Position { base: @bases.size, spin: 0 }
  @bases.push(plate)
  @known_bases.add(plate)
  @seen.add(position)
  position
}

// Tries about `effort` more positions, and returns none if there's more to do.
pub fn Search.advance(edit self, effort: Int) -> Verdict? {
  if @bases[0].is_everyone_fed() { return :found([]) }

  pause_at = @seen.size + @next + effort
  while @seen.size + @next < pause_at {
    if @next == @visits.size { return :impossible }
    if @seen.size > @max_positions { return :gave_up }
    if @explore(@next) is some(twist) { return :found(@way_to(@next) + [twist]) }
    @next += 1
  }

  none
}

pub fn solve(plate: Plate, max_positions: Int) -> Verdict {
  var search = Search(plate, max_positions)
  loop {
    if search.advance(1000) is some(verdict) { return verdict }
  }
}
