// What the brief means by an unbroken strand. This is only for claims, and never runs. It says
// which lists of steps are strands, without any of the code that finds them.
import ./noodle { Step, follow, is_served, is_sharing }
import ./plate { Plate, Slice, slice_count }
import ./tile { Diner, Side }

pub spec fn lies_on(plate: Plate, step: Step) -> Bool {
  step.ring < plate.ring_count()
    and plate.slices[step.slice][step.ring].has(step.piece)
    and step.piece.touches(step.entry)
}

spec fn leaves_by(step: Step, side: Side) -> Bool {
  step.piece == :link(step.entry, side) or step.piece == :link(side, step.entry)
}

spec fn is_outermost(plate: Plate, step: Step) -> Bool {
  every ring in step.ring + 1..plate.ring_count() { plate.slices[step.slice][ring].is_gap() }
}

pub spec fn starts_at_fork(plate: Plate, seat: Slice, step: Step) -> Bool {
  lies_on(plate, step) and step.slice == seat and step.entry == :outer and is_outermost(plate, step)
}

// The two pieces meet at an edge that their tiles share.
pub spec fn continues(plate: Plate, from: Step, to: Step) -> Bool {
  lies_on(plate, to) and match to.entry {
    :inner => leaves_by(from, :outer) and to.slice == from.slice and to.ring == from.ring + 1
    :outer => leaves_by(from, :inner) and to.slice == from.slice and from.ring == to.ring + 1
    :left => leaves_by(from, :right)
      and to.ring == from.ring
      and to.slice == (from.slice + 1) % slice_count
    :right =>
      leaves_by(from, :left) and to.ring == from.ring and from.slice == (to.slice + 1) % slice_count
  }
}

pub spec fn is_unbroken(plate: Plate, seat: Slice, steps: [Step]) -> Bool {
  steps.size > 0
    and starts_at_fork(plate, seat, steps[0])
    and every i in 1..steps.size { continues(plate, steps[i - 1], steps[i]) }
}

// The steps are all of the strand that's on this seat's fork.
pub spec fn is_whole(plate: Plate, seat: Slice, steps: [Step]) -> Bool {
  if steps.is_empty() {
    return every first: Step { not starts_at_fork(plate, seat, first) }
  }

  is_unbroken(plate, seat, steps)
    and every next: Step { not continues(plate, steps[steps.size - 1], next) }
}

pub spec fn ends_in_meatball(steps: [Step], diner: Diner) -> Bool {
  last = steps.last() else return false
  last.piece == :meatball(last.entry, diner)
}

pub spec fn ends_on_fork(plate: Plate, steps: [Step], seat: Slice) -> Bool {
  last = steps.last() else return false
  plate.seats[seat] is not none
    and last.slice == seat
    and leaves_by(last, :outer)
    and is_outermost(plate, last)
}

// The strand joins a hungry diner's fork to that diner's own meatball.
pub spec fn feeds(plate: Plate, seat: Slice, steps: [Step]) -> Bool {
  diner = plate.seats[seat] else return false
  is_unbroken(plate, seat, steps) and ends_in_meatball(steps, diner)
}

// The strand has a hungry diner's fork at each end.
pub spec fn joins(plate: Plate, seat: Slice, other: Slice, steps: [Step]) -> Bool {
  plate.seats[seat] is not none
    and is_unbroken(plate, seat, steps)
    and ends_on_fork(plate, steps, other)
}

// Two strands that start from one fork agree for as far as both go.
proof fn never_branches(plate: Plate, seat: Slice, one: [Step], other: [Step], at: Size) {
  require is_unbroken(plate, seat, one) and is_unbroken(plate, seat, other)
  require at < one.size and at < other.size
  claim one[at] == other[at]

  if at > 0 { never_branches(plate, seat, one, other, at - 1) }
}

proof fn never_merges(plate: Plate, one: Step, other: Step, next: Step) {
  require lies_on(plate, one) and lies_on(plate, other)
  claim if continues(plate, one, next) and continues(plate, other, next) { one == other }
}

// A strand never comes into a tile by the same side twice. If it did, it would have done so one
// step earlier too, and so on back to the fork, where nothing leads in.
proof fn never_loops(plate: Plate, seat: Slice, steps: [Step], earlier: Int, later: Int) {
  require is_unbroken(plate, seat, steps) and 0 <= earlier < later < steps.size
  claim steps[earlier] != steps[later]

  if earlier > 0 {
    never_loops(plate, seat, steps, earlier - 1, later - 1)
    never_merges(plate, steps[earlier - 1], steps[later - 1], steps[later])
  }
}

// How many sides the plate's tiles have between them.
pub spec fn side_count(plate: Plate) -> Int { 4 * slice_count * plate.ring_count() }

spec fn entry_number(step: Step) -> Int {
  4 * (slice_count * step.ring + step.slice) + Int(step.entry)
}

proof fn has_own_number(plate: Plate, one: Step, other: Step) {
  require lies_on(plate, one) and lies_on(plate, other) and one != other
  claim entry_number(one) != entry_number(other)
}

pub proof fn is_short(plate: Plate, seat: Slice, steps: [Step]) {
  require is_unbroken(plate, seat, steps)
  claim steps.size <= side_count(plate)

  prove every later in 0..steps.size {
    every earlier in 0..later { entry_number(steps[earlier]) != entry_number(steps[later]) }
  } by {
    never_loops(plate, seat, steps, earlier, later)
    has_own_number(plate, steps[earlier], steps[later])
  }

  pigeonhole_in_range(steps, entry_number, 0, side_count(plate))
}

// The code finds every strand that feeds a diner or joins two, however it winds.
pub proof fn none_is_missed(plate: Plate, seat: Slice, other: Slice, steps: [Step]) {
  claim if follow(plate, seat) returns _ and feeds(plate, seat, steps) { is_served(plate, seat) }
  claim if follow(plate, seat) returns _ and joins(plate, seat, other, steps) {
    is_sharing(plate, seat)
  }

  if follow(plate, seat) returns found and is_unbroken(plate, seat, steps) {
    never_branches(plate, seat, steps, found.steps, min(steps.size, found.steps.size) - 1)
  }
}

// And what it finds is really there.
pub proof fn none_is_imagined(plate: Plate, seat: Slice) {
  spec steps = follow(plate, seat).steps
  claim if is_served(plate, seat) { feeds(plate, seat, steps) }
  claim if is_sharing(plate, seat) {
    any other: Slice { joins(plate, seat, other, steps) }
  }
}
