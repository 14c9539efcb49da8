// What a twist would come to, which the player is told before letting go.
import ./noodle { is_sharing }
import ./plate { Plate, Slice, Twist, slice_count }
import ./tile { Diner }
import ./turn { after_turn, is_tangled, stages }

pub type Outlook = feeds(List<Diner>) | joins(List<Diner>, is_after_slide: Bool)

pub fn outlook_of(plate: Plate, twist: Twist) -> Outlook {
  require twist.ring < plate.ring_count()
  spec outcome = after_turn(plate, twist)

  // It warns of just the twists that would be refused.
  claim (result is :joins(_, _)) == (outcome is none)

  // It promises a meal to just those who'd have eaten by the end of the turn.
  claim if result is :feeds(eaters) and outcome is some(after) {
    every diner: Diner {
      eaters.has(diner)
        == any seat: Slice { plate.seats[seat] == diner and after.seats[seat] is none }
    }
  }

  plates = stages(plate, twist)
  last = plates[plates.size - 1]
  if is_tangled(last) {
    return :joins(diners_where(last, seat => is_sharing(last, seat)), plates.size > 1)
  }

  :feeds(diners_where(plate, seat => last.seats[seat] is none))
}

pub fn diners_where(plate: Plate, is_meant: fn(Slice) -> Bool) -> List<Diner> {
  var diners = List<Diner>()
  for seat in 0..slice_count {
    if plate.seats[seat] is some(diner) and is_meant(seat) { diners.push(diner) }
  }

  diners
}
