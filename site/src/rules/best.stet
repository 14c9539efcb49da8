// Best scores, which are the fewest turns that each dish has taken, by the dish's id.
import ./game { Game }
import ./menu { Dish }
import ./ways { wins }

pub fn best_of(bests: Map<Text, Int>, dish: Dish) -> Int? {
  // Par can't be beaten, so nobody earned a score below it. Any other that's saved counts.
  claim every turns: Int {
    (result == turns) == (bests.get(dish.id) == turns and turns >= dish.puzzle.par())
  }

  saved = try bests.get(dish.id)
  if saved < dish.puzzle.par() { none } else { saved }
}

pub fn keep_best(edit bests: Map<Text, Int>, game: Game) {
  spec is_finished = wins(game.dish.puzzle.plate, game.twists)

  // No score is lost, or gets worse, unless it's one for this dish that nobody could have earned.
  claim every id, turns in old bests {
    (bests.get(id) is some(best) and best <= turns)
      or (id == game.dish.id and turns < game.dish.puzzle.par())
  }

  // A score comes only from a finished game of that dish, and is the turns that it took.
  claim every id, turns in bests {
    (old bests).get(id) == turns
      or (is_finished and id == game.dish.id and turns == game.twists.size)
  }

  // And every finished game counts.
  claim if is_finished {
    bests.get(game.dish.id) is some(best) and best <= game.twists.size
  }

  // Whatever was saved, the dish then has a score to show, since par is the shortest way.
  claim if is_finished and game.twists.size >= game.dish.puzzle.par() {
    bests.get(game.dish.id) is some(best) and best >= game.dish.puzzle.par()
  }

  if not game.plate.is_everyone_fed() { return }
  bests[game.dish.id] = min(game.turns(), best_of(bests, game.dish) else game.turns())
}

pub fn forget_best(edit bests: Map<Text, Int>, dish: Dish) {
  claim every id: Text {
    bests.get(id) == if id == dish.id { none } else { (old bests).get(id) }
  }

  _ = bests.swap_remove(dish.id)
}
