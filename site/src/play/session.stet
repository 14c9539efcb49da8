// The game that's on the table.
import ../rules/game { Game }
import ../rules/menu { Dish }
import ../rules/sitting { Sitting }
import ../rules/turn { stages }
import ./beats { beats_of_arrival, beats_of_turn, spring_back }
import ./grip { Grip }
import ./kept
import ./scores
import ./show
import ./words { story_of }

var sitting = Sitting(kept.game_of(scores.last_dish()))
pub var news = ""

pub live game = @sitting.game
pub live dish = @game.dish
pub live can_undo = @sitting.can_undo()
pub live is_won = @game.plate.is_everyone_fed()

// Puts a dish on the table, with any game that it has kept.
pub fn choose(next: Dish) {
  // Under a new name, it's still the dish that's on the table.
  if next.id == @dish.id { rename(next.name) }
  @sitting.order(kept.game_of(next))
  scores.remember(next)
  @news = ""
  show.start(beats_of_arrival(@game.plate))
}

pub fn rename(name: Str) { @sitting.rename(name) }

// A move that changes nothing saves nothing, so it can't write over another tab's game.
fn save_if_changed(before: Game) {
  if @game != before { kept.save(@game) }
}

// Lets go of a ring. The turn is taken at once, and the show then catches up with it.
pub fn play(grip: Grip) {
  twist = grip.twist() else return put_back(grip)
  before = copy @game
  @sitting.play(twist)
  save_if_changed(before)
  if @is_won { scores.record(@game) }
  plates = stages(before.plate, twist)
  @news = story_of(plates)
  show.start(beats_of_turn(before.plate, grip, plates))
}

pub fn put_back(grip: Grip) { show.start([spring_back(@game.plate, grip)]) }

pub fn clear_news() { @news = "" }

pub fn take_back() {
  before = copy @game
  @sitting.take_back()
  save_if_changed(before)
  @news = ""
  show.skip()
}

pub fn start_over() {
  before = copy @game
  @sitting.start_over()
  save_if_changed(before)
  @news = ""
  show.skip()
}
