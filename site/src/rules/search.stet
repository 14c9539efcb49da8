// Looks for the shortest way to feed everyone, a little at a time, so that a page can keep drawing.
import ./frontier { Find, has_tried, is_found, is_frontier }
import ./plate { Plate, Twist, slice_count }
import ./spin { Spin, spin_after, spun }
import ./turn { after_turn, is_at_rest, settled }
import ./ways { played, wins }

pub type Verdict = found(List<Twist>) | impossible | gave_up

// A way that's found feeds everyone, and none is shorter. A dead end has no way at all.
pub spec fn is_right(verdict: Verdict, plate: Plate) -> Bool {
  match verdict {
    :found(way) => wins(plate, way) and every other: List<Twist> {
      if wins(plate, other) { way.size <= other.size }
    }
    :impossible => every way: List<Twist> { not wins(plate, way) }
    :gave_up => true
  }
}

// Between one slurp and the next, tiles only go round. So a position is kept as the plate that the
// last slurp left, and how far each ring has turned since.
type Position { base: Size, spin: Spin }

fn Position.plate(self, bases: [Plate]) -> Plate { spun(bases[@base], @spin) }

type Visit { position: Position, came_from: (Size, Twist)? }

pub type Search {
  pub readonly start: Plate,
  bases: List<Plate>,
  known_bases: Set<Plate>,
  seen: Set<Position>,
  // Nearer positions come first, and those before `next` have had all of their twists tried.
  visits: List<Visit>,
  next: Size,
  max_positions: Int,
  // What each visit stands for.
  finds: ProofOnly<List<Find>>,
}
  claim is_frontier(@start, @finds, @next)
  claim @finds.size == @visits.size <= @seen.size
  claim every i, visit in @visits {
    visit.position.base < @bases.size and visit.position.plate(@bases) == @finds[i].plate
  }
  claim every i, visit in @visits {
    if visit.came_from is some((parent, twist)) {
      parent < i and @finds[i].way == @finds[parent].way + [twist]
    } else {
      @finds[i].way.is_empty()
    }
  }
  // Nothing is lost by skipping a position that's been seen, or a base that's known.
  claim every position in @seen {
    position.base < @bases.size
      and if settled(position.plate(@bases)) is some(plate) { is_found(@finds, plate) }
  }
  claim every plate in @known_bases { is_found(@finds, plate) }
  claim every method {
    @start == old @start and @max_positions == old @max_positions and @seen.size >= old @seen.size
  }

pub fn Search.new(plate: Plate, max_positions: Int) -> Search {
  require is_at_rest(plate)
  claim result.start == plate and result.max_positions == max_positions

  proof spin.starts_unturned(plate)
  position = Position { base: 0, spin: 0 }
  Search {
    start: plate,
    bases: [plate],
    known_bases: Set(),
    seen: Set.of([position]),
    visits: [Visit { position, came_from: none }],
    next: 0,
    max_positions,
    finds: proof_only([Find { plate, way: [] }]),
  }
}

fn Search.way_to(self, index: Size) -> List<Twist> {
  require index < @visits.size
  claim terminates
  claim result == @finds[index].way
  decreases index

  (parent, twist) = @visits[index].came_from else return []
  @way_to(parent) + [twist]
}

// Tries one twist of the next visit's plate, and returns whether that feeds the last diner.
fn Search.attempt(edit self, plate: Plate, twist: Twist) -> Bool {
  proved require @next < @visits.size
    and plate == @finds[@next].plate
    and twist.ring < plate.ring_count()
  claim @next == old @next
    and @finds.size >= old @finds.size
    and @finds[..old @finds.size] == old @finds
  claim if result {
    after_turn(plate, twist) is some(after) and after.is_everyone_fed()
  } else {
    has_tried(@finds, plate, twist)
  }

  from = @visits[@next].position
  turned = Position { base: from.base, spin: spin_after(from.spin, twist) }
  proof spin.twists_alike(@bases[from.base], from.spin, twist, turned.spin)
  if @seen.has(turned) { return false }

  after = after_turn(plate, twist) else {
    @seen.add(turned)
    return false
  }

  // A winning position is left unseen, so that a search that's asked again finds it again.
  if after.is_everyone_fed() { return true }
  if after.seats == plate.seats {
    @visit(turned, twist, after)
  } else {
    if not @known_bases.has(after) { @add_base(twist, after) }
    @seen.add(turned)
  }

  false
}

// This twist of the next visit's plate is allowed, and leaves someone hungry at `after`.
spec fn Search.leads_to(self, twist: Twist, after: Plate) -> Bool {
  @next < @finds.size
    and twist.ring < @finds[@next].plate.ring_count()
    and after_turn(@finds[@next].plate, twist) == after
    and not after.is_everyone_fed()
}

fn Search.visit(edit self, position: Position, twist: Twist, after: Plate) {
  proved require @leads_to(twist, after)
  proved require not @seen.has(position)
  proved require position.base < @bases.size and position.plate(@bases) == after
  claim @next == old @next and @bases == old @bases
  claim @finds == old @finds + [Find { plate: after, way: old @finds[@next].way + [twist] }]

  proof frontier.grows(@start, @finds, @next, twist, after)
  @seen.add(position)
  @visits.push(Visit { position, came_from: (@next, twist) })
  @finds = proof_only(@finds + [Find { plate: after, way: @finds[@next].way + [twist] }])
}

fn Search.add_base(edit self, twist: Twist, after: Plate) {
  proved require @leads_to(twist, after)

  proof spin.starts_unturned(after)
  position = Position { base: @bases.size, spin: 0 }
  @bases.push(after)
  @visit(position, twist, after)
  @known_bases.add(after)
}

// Returns the twist from the next visit that feeds the last diner, or else moves on from it.
fn Search.explore(edit self) -> Twist? {
  require @next < @visits.size
  claim if result is none { @next == old @next + 1 }
  claim if result is some(twist) {
    @next < @visits.size and wins(@start, @finds[@next].way + [twist])
  }

  plate = @visits[@next].position.plate(@bases)
  for ring in 0..plate.ring_count() {
    invariant @next < @visits.size and plate == @finds[@next].plate

    for notches in 1..slice_count {
      invariant every other: Twist {
        if other.ring < ring or (other.ring == ring and other.notches < notches) {
          has_tried(@finds, plate, other)
        }
      }

      twist = Twist { ring, notches }
      if @attempt(plate, twist) { return twist }
    }
  }

  proof frontier.moves_on(@start, @finds, @next)
  @next += 1
  none
}

fn Search.work(self) -> Int { @seen.size + @next }

// Tries about `effort` more positions, and returns none if there's more to do.
pub fn Search.advance(edit self, effort: Int) -> Verdict? {
  claim terminates
  claim if result is some(verdict) { is_right(verdict, @start) }
  claim if result == Verdict.gave_up { @seen.size > @max_positions }

  // It can't go on asking for more time, since its work is bounded by `max_positions`.
  claim if result is none and effort > 0 {
    old @work() < @work() and old @work() <= 2 * @max_positions
  }

  if @start.is_everyone_fed() { return :found([]) }

  pause_at = @work() + effort
  while @work() < pause_at {
    decreases pause_at - @work()

    proof frontier.misses_no_win(@start, @finds, @next)
    if @next == @visits.size { return :impossible }
    if @seen.size > @max_positions { return :gave_up }
    if @explore() is some(twist) {
      proof frontier.misses_no_win(@start, @finds, @next)
      return :found(@way_to(@next) + [twist])
    }
  }

  none
}

pub fn solve(plate: Plate, max_positions: Int) -> Verdict {
  require is_at_rest(plate)
  claim terminates
  claim is_right(result, plate)

  var search = Search(plate, max_positions)
  loop {
    decreases max(2 * max_positions + 1 - search.work(), 0)

    if search.advance(1000) is some(verdict) { return verdict }
  }
}
