// Looks for the shortest way to feed everyone, a little at a time, so that a page can keep drawing.
import ./plate { Plate, Twist, slice_count }
import ./turn { after_turn }

pub type Verdict = found(List<Twist>) | impossible | gave_up

// Between one slurp and the next, tiles only go round. So a position is kept as the plate that the
// last slurp left, and how far each ring has turned since, with an octal digit for each ring.
type Position { base: Int, turned: Int }

type Visit { position: Position, came_from: (Int, Twist)? }

pub type Search {
  bases: List<Plate>,
  known_bases: Set<Plate>,
  seen: Set<Position>,
  // Nearer positions come first, and those before `next` have had all of their twists tried.
  visits: List<Visit>,
  next: Int,
  max_positions: Int,
}

pub fn Search.new(plate: Plate, max_positions: Int) -> Search {
  position = Position { base: 0, turned: 0 }
  Search {
    bases: [plate],
    known_bases: Set(),
    seen: Set.of([position]),
    visits: [Visit { position, came_from: none }],
    next: 0,
    max_positions,
  }
}

fn Position.notches(self, ring: Int) -> Int { @turned / slice_count.pow(ring) % slice_count }

fn Position.after(self, twist: Twist) -> Position {
  before = @notches(twist.ring)
  change = (before + twist.notches) % slice_count - before
  Position { base: @base, turned: @turned + change * slice_count.pow(twist.ring) }
}

fn Search.plate_at(self, position: Position) -> Plate {
  var plate = copy @bases[position.base]
  for ring in 0..plate.ring_count() {
    notches = position.notches(ring)
    if notches > 0 { plate = plate.twisted(Twist { ring, notches }) }
  }

  plate
}

fn Search.way_to(self, index: Int) -> List<Twist> {
  (parent, twist) = @visits[index].came_from else return []
  @way_to(parent) + [twist]
}

// Returns the twist from this visit that feeds the last diner, if there is one.
fn Search.explore(edit self, index: Int) -> Twist? {
  from = @visits[index].position
  plate = @plate_at(from)
  for ring in 0..plate.ring_count() {
    for notches in 1..slice_count {
      twist = Twist { ring, notches }
      var position = from.after(twist)
      if @seen.has(position) { continue }

      // A winning position is left unseen, so that a search that's asked again finds it again.
      outcome = after_turn(plate, twist)
      if outcome?.is_everyone_fed() == true { return twist }
      @seen.add(position)
      after = outcome else continue
      if after.seats != plate.seats {
        if @known_bases.has(after) { continue }
        position = @add_base(after)
      }

      @visits.push(Visit { position, came_from: (index, twist) })
    }
  }

  none
}

fn Search.add_base(edit self, plate: Plate) -> Position {
  position = Position { base: @bases.size, turned: 0 }
  @bases.push(plate)
  @known_bases.add(plate)
  @seen.add(position)
  position
}

// Tries about `effort` more positions, and returns none if there's more to do.
pub fn Search.advance(edit self, effort: Int) -> Verdict? {
  if @bases[0].is_everyone_fed() { return :found([]) }

  pause_at = @seen.size + @next + effort
  while @seen.size + @next < pause_at {
    if @next == @visits.size { return :impossible }
    if @seen.size > @max_positions { return :gave_up }
    if @explore(@next) is some(twist) { return :found(@way_to(@next) + [twist]) }
    @next += 1
  }

  none
}

pub fn solve(plate: Plate, max_positions: Int) -> Verdict {
  var search = Search(plate, max_positions)
  loop {
    if search.advance(1000) is some(verdict) { return verdict }
  }
}
