// A plate of Della Casa, which was cooked in the kitchen or came by a link.
import ./code { code_of }
import ./draft { Draft }
import ./link { Offer }
import ./menu { Dish, dishes }
import ./name { Name }
import ./plate { Twist }
import ./puzzle { Puzzle }
import ./refusal { flaw_in }

pub type Homemade { pub readonly offer: Offer, pub readonly puzzle: Puzzle }
  claim @puzzle.plate == @offer.draft.plate and flaw_in(@puzzle.plate) is none

// This is the only way to make one.
pub fn Homemade.checked(offer: Offer, recipe: [Twist]) -> Homemade? {
  claim if result is some(made) { made.offer == offer and made.puzzle.recipe == recipe }

  if flaw_in(offer.draft.plate) is not none { return none }
  Homemade { offer, puzzle: try Puzzle.checked(offer.draft.plate, recipe) }
}

pub fn Homemade.named(self, name: Name) -> Homemade {
  claim result.offer == Offer { ..@offer, name } and result.puzzle == @puzzle

  Homemade { offer: Offer { ..@offer, name }, puzzle: @puzzle }
}

const prefix = "casa/"
const note = "A specialty of the house. Copy its link to send it to a friend."

pub fn id_of(draft: Draft) -> Text { prefix + code_of(draft) }

pub fn Homemade.id(self) -> Text { id_of(@offer.draft) }

pub fn is_homemade(dish: Dish) -> Bool { dish.id.starts_with(prefix) }

pub fn Homemade.dish(self) -> Dish {
  claim result.puzzle == @puzzle and result.name == @offer.name and is_homemade(result)

  Dish { id: @id(), name: @offer.name, note, puzzle: @puzzle }
}

// Scores and games are saved by id. Whatever they're called, two plates share one only if they have
// the same tiles and seats, and none has the id of a standard dish.
pub proof fn has_own_id(one: Homemade, other: Homemade) {
  claim (one.dish().id == other.dish().id) == (one.puzzle.plate == other.puzzle.plate)
  claim every standard in dishes { standard.id != one.dish().id }

  code.reads_back(one.offer.draft)
  code.reads_back(other.offer.draft)
}
