// The half-played games that the browser keeps. Each dish has a key of its own, so neither damage
// nor another tab's save can cost a different dish its game or its score.
import ../rules/game { Game }
import ../rules/keeping { read_game, write_game }
import ../rules/menu { Dish }

// The games that storage had no room for, by their keys. They last until the page is closed.
var unsaved = Map<Text, Text>()

pub fn key_of(dish: Dish) -> Text { "noodles-game/{dish.id}" }

// The dish's kept game, or else a fresh one.
pub fn game_of(dish: Dish) -> Game {
  key = key_of(dish)
  text = Storage.get(:local, key) else @unsaved.get(key) else return Game(dish)
  read_game(dish, text) else Game(dish)
}

pub fn save(game: Game) {
  // Saving a game can't touch the scores, or another dish's game.
  claim before Storage.set(_, written, _) { written == "noodles-game/{game.dish.id}" }

  (key, text) = (key_of(game.dish), write_game(game))
  _ = @unsaved.swap_remove(key)
  if Storage.set(:local, key, text) { return }

  // An older save has to go, or it would come back in place of the game that was left.
  _ = Storage.set(:local, key, none)
  @unsaved[key] = text else return
}
