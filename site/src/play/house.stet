// Serves and removes the plates of Della Casa.
import widgets/dialog
import ../rules/game { Game }
import ../rules/homemade { Homemade, id_of, is_homemade }
import ../rules/link { Offer }
import ../rules/menu { dishes }
import ../rules/search_limits { max_positions, positions_per_frame }
import ../rules/tasting { Outcome, Tasting }
import ./hands
import ./kept
import ./scores
import ./session
import ./shelf

// This changes nothing that's saved, so it can be called off at any point.
pub fn taste(offer: Offer) -> Outcome {
  shelf.read_again()
  if shelf.find(id_of(offer.draft)) is some(known) { return :served(known) }

  var tasting = Tasting(offer, max_positions)
  loop {
    if tasting.advance(positions_per_frame) is some(outcome) { return outcome }
    _ = await Window.next_frame()
  }
}

pub fn put_on_table(made: Homemade) {
  hands.drop()
  session.choose(shelf.add(made).dish())
}

pub action ask_to_remove(made: Homemade) {
  skip if running

  is_sure = await dialog.confirm(
    "Remove {made.offer.name}?",
    detail: "Its best score and any half-played game go with it.",
    accept: "Remove",
    decline: "Keep it",
    is_destructive: true,
  )
  if is_sure { remove(made) }
}

fn remove(made: Homemade) {
  scores.forget(made.dish())

  // A game with no turns keeps nothing.
  kept.save(Game(made.dish()))

  // This comes last. A tab that hears of it saves its new dish along with the scores that it sees.
  shelf.remove(made)
}

// The place in Della Casa of the plate that's on the table, which is needed once that plate has
// gone.
var last_place: Size? = none

// A plate that's changed or removed can't stay on the table, since playing on would save its game
// again. If another tab did it, this one sees only that the plate has gone. A change leaves the new
// plate in the same place, and a removal leaves that place empty, which tells the two apart.
task follow_the_shelf {
  run while is_homemade(session.dish)
  restart on shelf.entry(session.dish.id)

  if shelf.entry(session.dish.id) is some(plate) {
    @last_place = plate.place
    session.rename(plate.made.offer.name)
  } else {
    hands.drop()
    session.choose(shelf.in_place(@last_place)?.dish() else dishes[0])
  }
}
