// The game that's on the table.
import extra/undo
import ../rules/game { Game }
import ../rules/menu { Dish, dishes }
import ../rules/plate { Twist }
import ../rules/turn { stages }
import ./words { story_of }

pub var dish: Dish = dishes[0]
pub var game = Game(dishes[0].puzzle)
pub var news = ""
var history = undo.History<Game>.new()

pub live can_undo = @history.can_undo()
pub live is_won = @game.plate.is_everyone_fed()

pub fn play(twist: Twist) {
  before = copy @game
  if @game.play(twist) { @history.record(before) }
  @news = story_of(stages(before.plate, twist))
}

pub fn take_back() {
  @history.undo(edit @game)
  @news = ""
}

pub fn start_over() {
  @game = Game(@dish.puzzle)
  @history.clear()
  @news = ""
}
