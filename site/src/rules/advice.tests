import random
import ./menu { dishes }
import ./plate { slice_count }

// The chef starts from nothing each time, as after a reload.
fn ask(game: Game, max_positions: Int) -> Verdict? {
  var search = Search(game.plate, max_positions), opinion: Opinion? = none
  while advice_for(game, opinion) is none { opinion = ponder(edit search, 1000) }
  advice_for(game, opinion)
}

// Follows the recipe, and takes other twists, without feeding anyone.
fn strayed(edit rng: random.Rng) -> Game {
  var game = Game(dishes[rng.below(dishes.size)])
  for _ in 0..rng.below(9) {
    idle = Twist {
      ring: rng.below(game.plate.ring_count()),
      notches: rng.between(1, slice_count - 1),
    }

    planned = game.dish.puzzle.recipe_from(game.plate)?.first() else idle
    var next = copy game
    _ = next.play(if rng.below(3) == 0 { planned } else { idle })
    if not next.has_anyone_eaten() { game = next }
  }

  game
}

test "while nobody has eaten, hints finish the plate as promised, wherever the search gives up" (
  seed: u16,
) {
  set_time_limit(300s)
  var rng = random.new(seed), game = strayed(edit rng)
  max_positions = rng.below(2.pow(rng.below(12)))
  var turns_left = game.dish.puzzle.par() + game.turns()
  while not game.plate.is_everyone_fed() {
    verdict = ask(game, max_positions)
    expect verdict is some(:found(_))
    some(:found(way)) = verdict else return
    expect way.size <= turns_left and game.play(way[0])
    turns_left = way.size - 1
  }
}
