// What the page says about a turn.
import ../rules/noodle { is_served, is_sharing }
import ../rules/notation { initial }
import ../rules/plate { Plate, Slice, slice_count }
import ../rules/tile { Diner }
import ../rules/turn { is_tangled }

pub fn name_of(diner: Diner) -> Text { initial(diner) + diner.name[1..] }

fn names_where(plate: Plate, is_meant: fn(Slice) -> Bool) -> List<Text> {
  var names = List<Text>()
  for seat in 0..slice_count {
    if plate.seats[seat] is some(diner) and is_meant(seat) { names.push(name_of(diner)) }
  }

  names.sorted()
}

fn listed(names: [Text]) -> Text {
  if names.size < 2 { return names.join("") }
  "{names[..names.size - 1].join(", ")} and {names[names.size - 1]}"
}

// Tells the story of a turn from its stages. It's empty if nobody ate, and nothing was refused.
pub fn story_of(stages: [Plate]) -> Text {
  last = stages.last() else return ""
  if is_tangled(last) {
    couple = listed(names_where(last, seat => is_sharing(last, seat)))
    when = if stages.size > 1 { "After the slide, " } else { "" }
    return "{when}{couple} would share a noodle! That twist doesn't count."
  }

  meals = stages[..stages.size - 1].map(
    stage => listed(names_where(stage, seat => is_served(stage, seat)))
  )
  if meals.is_empty() { "" } else { "Slurp! That fed {meals.join(", and the slide fed ")}." }
}
