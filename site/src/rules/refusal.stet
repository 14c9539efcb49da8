// Why a tasting can refuse a plate.
import ./draft { owner_of }
import ./noodle { follow, is_served, is_sharing }
import ./plate { Plate, Slice, slice_count }
import ./tile { Diner }
import ./turn { is_at_rest }

pub type Refusal =
  | nobody_seated
  | no_meatball(Diner)
  | no_seat(Diner)
  | joined(Diner, Diner)
  | already_finished(Diner)
  | impossible
  | cannot_tell

fn has_meatball(plate: Plate, diner: Diner) -> Bool {
  plate.slices.any(tiles => tiles.any(tile => owner_of(tile) == diner))
}

// The seat of the first diner, alphabetically, for whom this holds.
fn first_seat(plate: Plate, is_meant: fn(Slice) -> Bool) -> Slice? {
  for diner in Diner.all {
    for seat in 0..slice_count {
      if plate.seats[seat] == diner and is_meant(seat) { return seat }
    }
  }

  none
}

fn sitter(plate: Plate, seat: Slice) -> Diner { plate.seats[seat] else panic("a fork has a diner") }

// The first refusal that takes no search to see.
pub fn flaw_in(plate: Plate) -> Refusal? {
  spec is_matched = every diner: Diner { plate.seats.has(diner) == has_meatball(plate, diner) }
  claim (result is none) == (not plate.is_everyone_fed() and is_matched and is_at_rest(plate))
  claim result is not some(:impossible | :cannot_tell)

  if plate.is_everyone_fed() { return :nobody_seated }
  for diner in Diner.all {
    if plate.seats.has(diner) and not has_meatball(plate, diner) { return :no_meatball(diner) }
  }

  for diner in Diner.all {
    if has_meatball(plate, diner) and not plate.seats.has(diner) { return :no_seat(diner) }
  }

  // There may be two couples, so the second name is found by following the noodle.
  if first_seat(plate, seat => is_sharing(plate, seat)) is some(one) {
    :fork(other) = follow(plate, one).ending else panic("a shared noodle ends on a fork")
    return :joined(sitter(plate, one), sitter(plate, other))
  }

  :already_finished(sitter(plate, try first_seat(plate, seat => is_served(plate, seat))))
}
