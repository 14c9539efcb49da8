// What the page says about a turn, or a draft.
import ../picture/layout { Spot }
import ../rules/noodle { is_served, is_sharing }
import ../rules/notation { initial }
import ../rules/outlook { diners_where, outlook_of }
import ../rules/plate { Plate, Twist }
import ../rules/refusal { Refusal }
import ../rules/tile { Diner, Piece, Side, Tile }
import ../rules/turn { is_tangled }

pub fn name_of(diner: Diner) -> Text { initial(diner) + diner.name[1..] }

fn listed(diners: [Diner]) -> Text {
  names = diners.map(name_of).sorted()
  if names.size < 2 { return names.join("") }
  "{names[..names.size - 1].join(", ")} and {names[names.size - 1]}"
}

fn ring_name(ring: Int, ring_count: Int) -> Str {
  if ring == ring_count - 1 { return "the outer ring" }
  if ring == 0 { return "the inner ring" }
  if ring_count == 3 { return "the middle ring" }
  if ring == 1 { "the third ring in" } else { "the second ring in" }
}

// As in "the outer ring 2 notches clockwise".
pub fn twist_in_words(twist: Twist, ring_count: Int) -> Text {
  notches = twist.shorter_way()
  way = if notches > 0 { "clockwise" } else { "counterclockwise" }
  "{ring_name(twist.ring, ring_count)} {notches.abs().with_noun("notch", "notches")} {way}"
}

fn sharing(couple: [Diner], is_after_slide: Bool) -> Text {
  when = if is_after_slide { "After the slide, " } else { "" }
  "{when}{listed(couple)} would share a noodle"
}

// What would happen if a ring were let go here. It's empty if the ring would only turn.
pub fn prospect_of(plate: Plate, twist: Twist) -> Text {
  match outlook_of(plate, twist) {
    :joins(couple, is_after_slide) => "Careful! {sharing(couple, is_after_slide)}."
    :feeds(eaters) => if eaters.is_empty() { "" } else { "Let go to feed {listed(eaters)}." }
  }
}

// Tells the story of a turn from its stages. It's empty if nobody ate, and nothing was refused.
pub fn story_of(stages: [Plate]) -> Text {
  last = stages.last() else return ""
  if is_tangled(last) {
    couple = diners_where(last, seat => is_sharing(last, seat))
    return "{sharing(couple, stages.size > 1)}! That twist doesn't count."
  }

  meals = stages[..stages.size - 1].map(
    stage => listed(diners_where(stage, seat => is_served(stage, seat)))
  )
  if meals.is_empty() { "" } else { "Slurp! That fed {meals.join(", and the slide fed ")}." }
}

table side_in_words(side: Side) -> Str {
  :outer => "outward"
  :right => "clockwise"
  :inner => "inward"
  :left  => "counterclockwise"
}

fn piece_in_words(piece: Piece) -> Text {
  match piece {
    :link(one, other) => "noodle joining {side_in_words(one)} to {side_in_words(other)}"
    :meatball(side, diner) => "{name_of(diner)}'s meatball, pointing {side_in_words(side)}"
  }
}

pub fn tile_in_words(tile: Tile) -> Text {
  words = if tile.is_gap() { "gap" } else { tile.pieces().map(piece_in_words).join(", and ") }
  words[..1].upper_ascii() + words[1..]
}

// As in "Slice 3 of the outer ring: Gap".
pub fn spot_in_words(plate: Plate, spot: Spot) -> Text {
  number = spot.slice + 1
  ring = spot.ring else return "Seat {number}: {plate.seats[spot.slice].map(name_of) else "Nobody"}"
  tile = plate.slices[spot.slice][ring]
  "Slice {number} of {ring_name(ring, plate.ring_count())}: {tile_in_words(tile)}"
}

pub const tasting = "The chef is tasting…"

pub fn refusal_in_words(refusal: Refusal) -> Text {
  match refusal {
    :nobody_seated => "Seat a diner first."
    :no_meatball(diner) => "{name_of(diner)} has no meatball."
    :no_seat(diner) => "{name_of(diner)} has a meatball but no seat."
    :joined(one, other) => "{listed([one, other])} are on one noodle."
    :already_finished(diner) => "{name_of(diner)}'s noodle is already finished."
    :impossible => "Nobody could finish this plate."
    :cannot_tell => "The chef can't tell if this can be finished."
  }
}

pub const no_room = "Storage is full, so this change can't be saved."
