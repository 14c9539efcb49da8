// Decides whether a plate can be served, a little at a time, so that a page can keep drawing.
import ./homemade { Homemade }
import ./link { Offer }
import ./refusal { Refusal, flaw_in }
import ./search { Search, is_right }

pub type Outcome = served(Homemade) | refused(Refusal)

type Stage = flawed(Refusal) | searching(Search)

pub type Tasting { pub readonly offer: Offer, stage: Stage }
  claim match @stage {
    :flawed(flaw) => flaw_in(@offer.draft.plate) == flaw
    :searching(search) => flaw_in(@offer.draft.plate) is none and search.start == @offer.draft.plate
  }

pub fn Tasting.new(offer: Offer, max_positions: Int) -> Tasting {
  claim result.offer == offer

  if flaw_in(offer.draft.plate) is some(flaw) { return Tasting { offer, stage: :flawed(flaw) } }
  Tasting { offer, stage: :searching(Search(offer.draft.plate, max_positions)) }
}

// Tries about `effort` more positions, and returns none if there's more to do.
pub fn Tasting.advance(edit self, effort: Int) -> Outcome? {
  spec plate = (old @offer).draft.plate
  claim @offer == old @offer
  claim if flaw_in(plate) is some(flaw) { result == Outcome.refused(flaw) }

  // What's served is what was offered, and its par can't be beaten.
  claim if result is some(:served(made)) {
    made.offer == @offer and is_right(:found(made.puzzle.recipe), plate)
  }

  // Nobody is told that a plate can't be finished when it can.
  claim if result == Outcome.refused(:impossible) { is_right(:impossible, plate) }

  match edit @stage {
    :flawed(flaw) => :refused(flaw)
    :searching(search) => match try search.advance(effort) {
      :found(way) => :served(Homemade.checked(@offer, way) else panic("a shortest way is a recipe"))
      :impossible => :refused(:impossible)
      :gave_up => :refused(:cannot_tell)
    }
  }
}
