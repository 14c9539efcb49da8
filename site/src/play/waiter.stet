// Chooses the one thing that's most worth saying to the player just now.
import ./hands
import ./session
import ./words { prospect_of, twist_in_words }

pub live remark: Text = about_the_grip()
  else if session.news.is_empty() { session.dish.note } else { session.news }

fn about_the_grip() -> Text? {
  twist = try hands.grip?.twist()
  plate = session.game.plate
  prospect = prospect_of(plate.twisted(twist))
  if hands.is_using_keys {
    return "Enter twists {twist_in_words(twist, plate.ring_count())}. {prospect}".trim()
  }

  if prospect.is_empty() { none } else { prospect }
}
