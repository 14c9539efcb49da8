// Serves the plates of Della Casa, from the kitchen or from a link.
import ../rules/homemade { Homemade, id_of }
import ../rules/link { Offer }
import ../rules/tasting { Outcome, Tasting }
import ./chef { max_positions, positions_per_frame }
import ./hands
import ./session
import ./shelf

// This changes nothing that's saved, so it can be called off at any point.
pub fn taste(offer: Offer) -> Outcome {
  shelf.read_again()
  if shelf.find(id_of(offer.draft)) is some(known) { return :served(known) }

  var tasting = Tasting(offer, max_positions)
  loop {
    if tasting.advance(positions_per_frame) is some(outcome) { return outcome }
    _ = await Window.next_frame()
  }
}

pub fn put_on_table(made: Homemade) {
  hands.drop()
  session.serve(shelf.add(made).dish())
}
