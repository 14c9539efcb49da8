// What the page says about a turn.
import ../rules/noodle { is_served, is_sharing }
import ../rules/notation { initial }
import ../rules/plate { Plate, Slice, Twist, slice_count }
import ../rules/tile { Diner }
import ../rules/turn { is_tangled }

pub fn name_of(diner: Diner) -> Text { initial(diner) + diner.name[1..] }

fn names_where(plate: Plate, is_meant: fn(Slice) -> Bool) -> List<Text> {
  var names = List<Text>()
  for seat in 0..slice_count {
    if plate.seats[seat] is some(diner) and is_meant(seat) { names.push(name_of(diner)) }
  }

  names.sorted()
}

fn listed(names: [Text]) -> Text {
  if names.size < 2 { return names.join("") }
  "{names[..names.size - 1].join(", ")} and {names[names.size - 1]}"
}

fn ring_name(ring: Int, ring_count: Int) -> Str {
  if ring == ring_count - 1 { return "the outer ring" }
  if ring == 0 { return "the inner ring" }
  if ring_count == 3 { return "the middle ring" }
  if ring == 1 { "the third ring in" } else { "the second ring in" }
}

// As in "the outer ring 2 notches clockwise".
pub fn twist_in_words(twist: Twist, ring_count: Int) -> Text {
  notches = twist.shorter_way()
  way = if notches > 0 { "clockwise" } else { "counterclockwise" }
  "{ring_name(twist.ring, ring_count)} {notches.abs().with_noun("notch", "notches")} {way}"
}

// What the player can see would happen if a ring were let go here. It may be empty.
pub fn prospect_of(twisted: Plate) -> Text {
  couple = names_where(twisted, seat => is_sharing(twisted, seat))
  if not couple.is_empty() { return "Careful! {listed(couple)} would share a noodle." }
  eaters = names_where(twisted, seat => is_served(twisted, seat))
  if eaters.is_empty() { "" } else { "Let go to feed {listed(eaters)}." }
}

// Tells the story of a turn from its stages. It's empty if nobody ate, and nothing was refused.
pub fn story_of(stages: [Plate]) -> Text {
  last = stages.last() else return ""
  if is_tangled(last) {
    couple = listed(names_where(last, seat => is_sharing(last, seat)))
    when = if stages.size > 1 { "After the slide, " } else { "" }
    return "{when}{couple} would share a noodle! That twist doesn't count."
  }

  meals = stages[..stages.size - 1].map(
    stage => listed(names_where(stage, seat => is_served(stage, seat)))
  )
  if meals.is_empty() { "" } else { "Slurp! That fed {meals.join(", and the slide fed ")}." }
}
