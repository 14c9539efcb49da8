// The game that's on the table.
import extra/undo
import ../rules/game { Game }
import ../rules/menu { Dish }
import ../rules/turn { stages }
import ./beats { beats_of_arrival, beats_of_turn, spring_back }
import ./grip { Grip }
import ./scores
import ./show
import ./words { story_of }

pub var dish = scores.last_dish()
pub var game = Game(@dish.puzzle)
pub var news = ""
var history = undo.History<Game>.new()

pub live can_undo = @history.can_undo()
pub live is_won = @game.plate.is_everyone_fed()

pub fn serve(take next: Dish) {
  @dish = next
  scores.remember(@dish)
  start_over()
  @history.clear()
  show.start(beats_of_arrival(@game.plate))
}

// Lets go of a ring. The turn is taken at once, and the show then catches up with it.
pub fn play(grip: Grip) {
  twist = grip.twist() else return put_back(grip)
  before = copy @game
  if @game.play(twist) { @history.record(before) }
  if @is_won { scores.record(@dish, @game.turns) }
  plates = stages(before.plate, twist)
  @news = story_of(plates)
  show.start(beats_of_turn(before.plate, grip, plates))
}

pub fn put_back(grip: Grip) { show.start([spring_back(@game.plate, grip)]) }

pub fn take_back() {
  @history.undo(edit @game)
  @news = ""
  show.skip()
}

// Undo takes this back too, since a key for it is easily pressed by mistake.
pub fn start_over() {
  if @game.turns > 0 { @history.record(@game) }
  @game = Game(@dish.puzzle)
  @news = ""
  show.skip()
}
