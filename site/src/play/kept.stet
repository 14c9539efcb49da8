// The half-played games that the browser keeps. Each dish has a key of its own, so neither damage
// nor another tab's save can cost a different dish its game or its score.
import storage
import ../rules/game { Game }
import ../rules/keeping { read_game, write_game }
import ../rules/menu { Dish }

const prefix = "noodles-game/"

fn key_of(dish: Dish) -> Text { "{prefix}{dish.name}" }

var saves = read_saves()
live other_tabs = storage.watch(prefix, on.outside_change: @saves = read_saves())

fn read_saves() -> Map<Text, Text> {
  var found = Map<Text, Text>()
  for key in Storage.keys(:local) {
    if key.starts_with(prefix) and Storage.get(:local, key) is some(text) { found[key] = text }
  }

  found
}

// The dish's kept game, or else a fresh one.
pub fn game_of(dish: Dish) -> Game {
  text = @saves.get(key_of(dish)) else return Game(dish)
  read_game(dish, text) else Game(dish)
}

pub fn save(game: Game) {
  // Saving a game can't touch the scores, or another dish's game.
  claim before Storage.set(_, written, _) { written == "noodles-game/{game.dish.name}" }

  key = key_of(game.dish)
  text = write_game(game)
  if text is some(kept) { @saves[key] = kept } else { _ = @saves.swap_remove(key) }

  // If storage is full, an older save has to go, or it would come back as the game that was left.
  if not Storage.set(:local, key, text) { _ = Storage.set(:local, key, none) }
}
