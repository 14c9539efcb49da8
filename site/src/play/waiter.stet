// Chooses the one thing that's most worth saying to the player just now.
import ./chef
import ./hands
import ./links
import ./remark { remark_on }
import ./session
import ./shelf
import ./words { prospect_of, tasting, twist_in_words }

pub live remark =
  about_the_grip() else remark_on(session.game, chef.verdict, session.news, chef.is_asked)

// This is said above the remark, since it isn't about the game.
pub live notice: Text = if links.is_pending {
  tasting
} else if links.is_refused {
  "That link isn't a plate we can serve."
} else if shelf.is_unsaved(session.dish.id) {
  "Storage is full, so this plate lasts only for this visit."
} else {
  ""
}

fn about_the_grip() -> Text? {
  twist = try hands.grip?.twist()
  plate = session.game.plate
  prospect = prospect_of(plate, twist)
  if hands.is_using_keys {
    return "Enter twists {twist_in_words(twist, plate.ring_count())}. {prospect}".trim()
  }

  if prospect.is_empty() { none } else { prospect }
}
