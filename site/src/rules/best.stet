// Best scores, which are the fewest turns that each dish has taken, by the dish's name.
import ./game { Game }
import ./ways { wins }

pub fn keep_best(edit bests: Map<Text, Int>, game: Game) {
  spec is_finished = wins(game.dish.puzzle.plate, game.twists)

  // No score is lost, or gets worse.
  claim every name, turns in old bests { bests.get(name) is some(best) and best <= turns }

  // A score comes only from a finished game of that dish, and is the turns that it took.
  claim every name, turns in bests {
    (old bests).get(name) == turns
      or (is_finished and name == game.dish.name and turns == game.twists.size)
  }

  // And every finished game counts.
  claim if is_finished {
    bests.get(game.dish.name) is some(best) and best <= game.twists.size
  }

  if not game.plate.is_everyone_fed() { return }
  bests[game.dish.name] = min(game.turns(), bests.get(game.dish.name) else game.turns())
}
