// Follows the noodle that's on a diner's fork, from tile to tile.
import ./plate { Plate, Slice, slice_after }
import ./strand
import ./tile { Diner, Piece, Side }

// A noodle comes into a tile by the side `entry`, and runs along one piece.
pub data Step { slice: Slice, ring: Size, entry: Side, piece: Piece }

pub type Ending = loose | meatball(Diner) | fork(Slice)

pub data Noodle { seat: Slice, steps: List<Step>, ending: Ending }

// The side by which the noodle leaves the tile, or none if it ends there in a meatball.
pub fn Step.exit(self) -> Side? {
  :link(one, other) = @piece else return none
  if @entry == one { other } else { one }
}

fn step_into(plate: Plate, slice: Slice, ring: Int, entry: Side) -> Step? {
  tile = try plate.slices[slice].get(ring)
  Step { slice, ring, entry, piece: try tile.piece_at(entry) }
}

fn first_step(plate: Plate, seat: Slice) -> Step? {
  claim every step: Step { (result == step) == strand.starts_at_fork(plate, seat, step) }

  step_into(plate, seat, try plate.fork_ring(seat), :outer)
}

fn next_step(plate: Plate, step: Step) -> Step? {
  proved require strand.lies_on(plate, step)
  claim every next: Step { (result == next) == strand.continues(plate, step, next) }

  match try step.exit() {
    :outer => step_into(plate, step.slice, step.ring + 1, :inner)
    :inner => step_into(plate, step.slice, step.ring - 1, :outer)
    :right => step_into(plate, slice_after(step.slice, 1), step.ring, :left)
    :left => step_into(plate, slice_after(step.slice, -1), step.ring, :right)
  }
}

fn ending_after(plate: Plate, last: Step) -> Ending {
  proved require strand.lies_on(plate, last)
  claim every diner: Diner {
    (result == :meatball(diner)) == strand.ends_in_meatball([last], diner)
  }

  claim every seat: Slice {
    (result == :fork(seat)) == strand.ends_on_fork(plate, [last], seat)
  }

  if last.piece is :meatball(_, diner) { return :meatball(diner) }
  is_at_edge = last.exit() == Side.outer and plate.fork_ring(last.slice) == last.ring
  if is_at_edge and plate.seats[last.slice] is not none { :fork(last.slice) } else { :loose }
}

pub fn follow(plate: Plate, seat: Slice) -> Noodle {
  claim terminates
  claim never panics
  claim result.seat == seat
  claim strand.is_whole(plate, seat, result.steps)
  claim every diner: Diner {
    (result.ending == :meatball(diner)) == strand.ends_in_meatball(result.steps, diner)
  }

  claim every other: Slice {
    (result.ending == :fork(other)) == strand.ends_on_fork(plate, result.steps, other)
  }

  var last = first_step(plate, seat) else return Noodle { seat, steps: [], ending: :loose }
  var steps: List<Step> = [last]

  // A noodle never branches, so one that starts at a fork can't run into a loop.
  while next_step(plate, last) is some(next) {
    invariant strand.is_unbroken(plate, seat, steps) and last == steps[steps.size - 1]
    decreases strand.side_count(plate) - steps.size

    proof strand.is_short(plate, seat, steps)
    steps.push(next)
    last = next
  }

  Noodle { seat, steps, ending: ending_after(plate, last) }
}

// Whether the noodle on this seat's fork runs to that diner's own meatball.
pub fn is_served(plate: Plate, seat: Slice) -> Bool {
  diner = plate.seats[seat] else return false
  follow(plate, seat).ending == :meatball(diner)
}

pub fn is_sharing(plate: Plate, seat: Slice) -> Bool {
  plate.seats[seat] is not none and follow(plate, seat).ending is :fork(_)
}
