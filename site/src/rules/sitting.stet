// The game on the table, with the earlier ones that Undo brings back.
import extra/undo
import ./game { Game }
import ./menu { Dish }
import ./plate { Twist }
import ./turn { after_turn }

pub type Sitting { pub readonly game: Game, history: undo.History<Game> }
  claim @history.max_steps >= 1000

pub fn Sitting.new(dish: Dish) -> Sitting {
  claim result.game == Game(dish) and result.earlier() is none

  Sitting { game: Game(dish), history: undo.History<Game>.new() }
}

// What Undo would bring back, for the claims below.
fn Sitting.earlier(self) -> Game? {
  var history = copy @history, game = copy @game
  if history.undo(edit game) { game } else { none }
}

pub fn Sitting.can_undo(self) -> Bool {
  claim result == (@earlier() is not none)

  @history.can_undo()
}

pub fn Sitting.order(edit self, dish: Dish) {
  // A game in play is given up only for another dish.
  claim if dish == old @game.dish and not old @game.plate.is_everyone_fed() {
    identical(self, old self)
  } else {
    @game == Game(dish) and @earlier() is none
  }

  if dish != @game.dish or @game.plate.is_everyone_fed() { self = Sitting(dish) }
}

pub fn Sitting.play(edit self, twist: Twist) {
  require twist.ring < @game.plate.ring_count()
  claim @game.dish == old @game.dish
  claim if after_turn(old @game.plate, twist) is none {
    identical(self, old self)
  } else {
    @game.twists == old @game.twists + [twist] and @earlier() == old @game
  }

  before = copy @game
  if @game.play(twist) { @history.record(before) }
}

pub fn Sitting.take_back(edit self) {
  claim @game == ((old self).earlier() else old @game)

  @history.undo(edit @game)
}

// Undo takes this back too, since a key for it is easily pressed by mistake.
pub fn Sitting.start_over(edit self) {
  claim @game == Game(old @game.dish)
  claim @earlier() == if old @game.turns() > 0 { some(old @game) } else { (old self).earlier() }

  if @game.turns() > 0 { @history.record(@game) }
  @game = Game(@game.dish)
}
