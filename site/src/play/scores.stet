// The best scores and the last dish, which the browser remembers between visits.
import json { Json }
import storage
import ../rules/best { best_of, forget_best, keep_best }
import ../rules/game { Game }
import ../rules/homemade { is_homemade }
import ../rules/menu { Dish, dishes }
import ./shelf

data Saved { fewest_turns: Map<Text, Int> = Map(), last_dish: Text = "" }
Saved is Json

fn read_saved(text: Str) -> Saved? {
  if json.try_decode<Saved>(text) is some(sound) { return sound }

  // Each score is read by itself, and so is the last dish, so that damage to one costs no other.
  options = json.Options { allow_duplicates: true, keep_deeper_raw: true }
  record = json.parse_with(json.make_strict(text, :null), options) catch _ { return none }

  var fewest_turns = Map<Text, Int>()
  for score in record.at("fewest_turns").as_object() else json.no_members {
    turns = score.value.decimal(Int.min_value(), Int.max_value(), 0) catch _ { continue }
    fewest_turns[score.name] = turns
  }

  Saved { fewest_turns, last_dish: record.at("last_dish").as_text() else "" }
}

live saved = storage.slot("noodles", Saved {}, from_text: read_saved)

pub live total_stars = dishes.sum(dish => stars_for(dish))

pub fn best_for(dish: Dish) -> Int? { best_of(@saved.value.fewest_turns, dish) }

pub fn stars_for(dish: Dish) -> Int { best_for(dish).map(turns => dish.puzzle.stars(turns)) else 0 }

pub fn record(game: Game) { @saved.change(it => keep_best(edit it.fewest_turns, game)) }

pub fn forget(dish: Dish) { @saved.change(it => forget_best(edit it.fewest_turns, dish)) }

pub fn last_dish() -> Dish {
  id = @saved.value.last_dish
  if shelf.find(id) is some(made) { return made.dish() }
  dishes.first_where(dish => dish.id == id) else dishes[0]
}

// A special isn't remembered, since it may be off the menu by the next visit.
pub fn remember(dish: Dish) {
  if dishes.has(dish) or is_homemade(dish) { @saved.change(it => it.last_dish = copy dish.id) }
}
