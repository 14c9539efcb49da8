// Plays the page at random for an evening, beside a plain model of all that its card shows.
import random
import test_tabs { BrowserTab, css }
import ./player { best, hold_by_keys, news, order, party, sit_down, turns }
import ./rules/menu { Dish, dishes }
import ./rules/plate { Plate, Twist }
import ./rules/search { solve }
import ./rules/turn { after_turn }

with test_tabs

// The last of `games` is on the table, and each has its plate and its count of turns.
type Model {
  dish: Dish,
  games: List<(Plate, Int)>,
  bests: Map<Text, Int> = Map(),
  // Each dish's game as it was left, from its start.
  kept: Map<Text, List<(Plate, Int)>> = Map(),
}

// Leaves the table, and sits down to this dish.
fn Model.choose(edit self, dish: Dish) {
  (plate, count) = @game()
  since_restart = @games[@games.size - 1 - count..]
  @kept[@dish.name] = if plate.is_everyone_fed() { since_restart[..1] } else { since_restart }
  @dish = dish
  @games = @kept.get(dish.name) else [(dish.puzzle.plate, 0)]
}

fn Model.game(self) -> (Plate, Int) { @games[@games.size - 1] }

// Twists a plate of two rings by the keys, and checks what's said before the ring is let go.
fn Model.play(edit self, tab: BrowserTab, twist: Twist) {
  (plate, count) = @game()
  hold_by_keys(tab, 1 - twist.ring, twist.notches)
  promise = news(tab)
  tab.press("enter")
  outcome = after_turn(plate, twist)
  expect promise.contains("Careful!") == (outcome is none)

  after = outcome else return
  expect promise.contains("Let go to feed") == (after.seats != plate.seats)
  @games.push((after, count + 1))
  if after.is_everyone_fed() and count < (@bests.get(@dish.name) else 1000) {
    @bests[@dish.name] = count + 1
  }
}

fn Model.compare(self, tab: BrowserTab) {
  (plate, count) = @game()
  expect tab.texts(css(".order h2")) == [@dish.name] and turns(tab) == "{count}"
  expect party(tab).count(diner => diner.ends_with("hungry")) == plate.hungry_count()
  expect best(tab) == (@bests.get(@dish.name).map(fewest => "{fewest}") else "–")
  expect tab.is_enabled("Undo") == (@games.size > 1)
  expect tab.is_visible(css(".bill")) == plate.is_everyone_fed()
}

test "the card agrees with a plain model, through twists, Undo, Restart, the menu and reloads" {
  set_time_limit(300s)
  var rng = random.new(each(1, 2))
  tab = sit_down()
  tab.set_reduced_motion(true)
  var model = Model { dish: dishes[0], games: [(dishes[0].puzzle.plate, 0)] }
  for step in 1..=50 {
    (plate, count) = model.game()
    roll = rng.below(10)
    if step % 9 == 0 {
      model.choose(dishes[if model.dish == dishes[0] { 2 } else { 0 }])
      order(tab, model.dish.name)
    } else if step % 11 == 0 {
      model.choose(copy model.dish)
      tab.reload()
    } else if roll == 0 {
      if count > 0 { model.games.push((model.dish.puzzle.plate, 0)) }
      tab.press("r")
    } else if roll == 1 or plate.is_everyone_fed() {
      if model.games.size > 1 { _ = model.games.pop() }
      tab.press("z")
    } else if roll <= 6 and solve(plate, 10_000) is :found(way) {
      model.play(tab, way[0])
    } else {
      model.play(tab, Twist { ring: rng.below(2), notches: rng.between(1, 7) })
    }

    model.compare(tab)
  }

  expect model.bests.size == 2
}
