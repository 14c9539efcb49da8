// What the chef knows about the plate in play, from its recipe or from a search.
import ./plate { Plate, Twist }
import ./puzzle { Puzzle }
import ./search { Search, Verdict, is_right }
import ./ways { wins }

// A verdict is kept with the plate that it's about, so that it can't be given for another.
pub type Opinion { plate: Plate, verdict: Verdict }
  claim is_right(@verdict, @plate)

// Searches a little more, and returns none if there's more to do.
pub fn ponder(edit search: Search, effort: Int) -> Opinion? {
  verdict = try search.advance(effort)
  Opinion { plate: search.start, verdict }
}

pub fn advice_for(puzzle: Puzzle, plate: Plate, opinion: Opinion?) -> Verdict? {
  // A hint never leads astray, and nobody is told to give up on a plate that can be finished.
  claim if result is some(:found(way)) { wins(plate, way) }
  claim if result == Verdict.impossible {
    every way: List<Twist> { not wins(plate, way) }
  }

  claim (result is none) == (puzzle.recipe_from(plate) is none and opinion?.plate != plate)

  if puzzle.recipe_from(plate) is some(rest) { return :found(rest) }
  held = try opinion
  if held.plate == plate { held.verdict } else { none }
}
