// What the chef knows about the plate in play, from its recipe or from a search.
import ./game { Game }
import ./plate { Plate, Twist }
import ./search { Search, Verdict, is_right }
import ./twisting_back { way_by_twisting_back }
import ./ways { wins }

// A verdict is kept with the plate that it's about, so that it can't be given for another.
pub type Opinion { plate: Plate, verdict: Verdict }
  claim is_right(@verdict, @plate)

// Searches a little more, and returns none if there's more to do.
pub fn ponder(edit search: Search, effort: Int) -> Opinion? {
  verdict = try search.advance(effort)
  Opinion { plate: search.start, verdict }
}

pub fn advice_for(game: Game, opinion: Opinion?) -> Verdict? {
  // A hint never leads astray, and nobody is told to give up on a plate that can be finished.
  claim if result is some(:found(way)) { wins(game.plate, way) }
  claim if result == Verdict.impossible {
    every way: List<Twist> { not wins(game.plate, way) }
  }

  // While nobody has eaten there's always a way, and it's no longer than going back to the start.
  claim if result is some(verdict) and not game.has_anyone_eaten() {
    verdict is :found(way) and way.size <= game.dish.puzzle.par() + game.turns()
  }

  claim (result is none)
    == (game.dish.puzzle.recipe_from(game.plate) is none and opinion?.plate != game.plate)

  if game.dish.puzzle.recipe_from(game.plate) is some(rest) { return :found(rest) }
  held = try opinion
  if held.plate != game.plate { return none }
  if game.has_anyone_eaten() { return held.verdict }

  // This is given only if the search gives up, but the proof needs it either way. The search's way
  // is within the bound because it's no longer than this one, and the prover knows of this one only
  // once the call has returned. It costs a few steps for each turn taken.
  long_way = way_by_twisting_back(game)
  if held.verdict is :found(_) { held.verdict } else { :found(long_way) }
}
