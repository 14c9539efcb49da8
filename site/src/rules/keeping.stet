// A half-played game, as the text that's saved for its dish.
import json { Json }
import ./game { Game }
import ./menu { Dish }
import ./plate { Twist }
import ./ways { played, wins }

// The plate isn't saved. It comes from playing the twists again, so it's never out of reach.
data Kept { twists: List<Twist> }
Kept is Json { is_saved = true }

// Whether these twists are a game of the dish that has begun, and isn't over.
spec fn is_half_played(dish: Dish, twists: [Twist]) -> Bool {
  twists.size > 0
    and played(dish.puzzle.plate, twists) is not none
    and not wins(dish.puzzle.plate, twists)
}

fn is_worth_keeping(game: Game) -> Bool { game.turns() > 0 and not game.plate.is_everyone_fed() }

// This is none if there's nothing to keep.
pub fn write_game(game: Game) -> Text? {
  claim (result is not none) == is_half_played(game.dish, game.twists)

  if is_worth_keeping(game) { json.encode(Kept { twists: copy game.twists }) } else { none }
}

pub fn read_game(dish: Dish, text: Str) -> Game? {
  // A save is taken whole, or not at all.
  spec saved = json.try_decode<Kept>(text)
  claim (result is not none) == (saved is some(kept) and is_half_played(dish, kept.twists))
  claim if result is some(game) { game.dish == dish and saved?.twists == game.twists }

  // Whatever was saved, the plate is one that the dish's allowed twists reach in the turns shown.
  claim if result is some(game) {
    game.twists.size == game.turns() and played(dish.puzzle.plate, game.twists) == game.plate
  }

  kept = try json.try_decode<Kept>(text)
  game = try Game.replayed(dish, kept.twists)
  if is_worth_keeping(game) { game } else { none }
}

// The game that's brought back is the one that was left.
pub proof fn reads_back(game: Game) {
  claim if write_game(game) is some(text) { read_game(game.dish, text) == game }
}
