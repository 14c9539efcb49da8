// Chooses the one thing that's most worth saying to the player just now.
import ./chef
import ./hands
import ./session
import ./words { prospect_of, twist_in_words }

pub live remark = most_pressing()

fn most_pressing() -> Text {
  if about_the_grip() is some(words) { return words }
  if chef.is_dead_end {
    return "What's left can't feed everyone now. Undo, and try another way."
  }

  // Asking the chef clears the news, so any that's here is newer than the question.
  if not session.news.is_empty() { return session.news }
  if chef.is_asked { from_the_chef() } else { session.dish.note }
}

fn about_the_grip() -> Text? {
  twist = try hands.grip?.twist()
  plate = session.game.plate
  prospect = prospect_of(plate, twist)
  if hands.is_using_keys {
    return "Enter twists {twist_in_words(twist, plate.ring_count())}. {prospect}".trim()
  }

  if prospect.is_empty() { none } else { prospect }
}

fn from_the_chef() -> Text {
  verdict = chef.verdict else return "The chef is thinking…"
  :found(way) = verdict else return "The chef is stumped. Undo or restart, and ask again."
  twist = twist_in_words(way[0], session.game.plate.ring_count())
  "Twist {twist}. You can finish in {way.size.with_noun("more turn", "more turns")}."
}
