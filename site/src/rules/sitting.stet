// The game on the table, with what Undo brings back.
import ./game { Game }
import ./menu { Dish }
import ./plate { Twist }
import ./turn { after_turn }

// A game knows its own turns, so Undo needs nothing more than the games that Restart has cleared.
pub type Sitting { pub readonly game: Game, cleared: List<Game> }
  claim every earlier in @cleared { earlier.dish == @game.dish }

pub fn Sitting.new(take game: Game) -> Sitting {
  claim result.game == game and result.cleared.is_empty()

  Sitting { game, cleared: [] }
}

// What Undo would bring back.
fn Sitting.earlier(self) -> Game? {
  if @game.turns() > 0 { @game.before_last_turn() } else { @cleared.last() }
}

pub fn Sitting.can_undo(self) -> Bool {
  claim result == (@earlier() is not none)

  @game.turns() > 0 or not @cleared.is_empty()
}

pub fn Sitting.order(edit self, take next: Game) {
  spec is_in_play = (old self).can_undo() and not old @game.plate.is_everyone_fed()

  // A game in play is given up only for another dish, and no Restart from before can be undone.
  claim if is_in_play and next.dish == old @game.dish {
    identical(self, old self)
  } else {
    @game == next and @cleared.is_empty() and @can_undo() == (next.turns() > 0)
  }

  // An untouched plate has nothing to lose, so it makes way for a game that another tab has kept.
  if next.dish != @game.dish or @game.plate.is_everyone_fed() or not @can_undo() {
    self = Sitting(next)
  }
}

// A new name costs neither the game nor anything that Undo would bring back.
pub fn Sitting.rename(edit self, name: Str) {
  claim @game.dish == Dish { ..old @game.dish, name } and @game.twists == old @game.twists
  claim @cleared.size == old @cleared.size
  claim every i in 0..@cleared.size { @cleared[i].twists == (old @cleared)[i].twists }

  @game.rename(name)
  for edit earlier in @cleared { earlier.rename(name) }
}

pub fn Sitting.play(edit self, twist: Twist) {
  require twist.ring < @game.plate.ring_count()
  claim @game.dish == old @game.dish and @cleared == old @cleared
  claim if after_turn(old @game.plate, twist) is none {
    identical(self, old self)
  } else {
    @game.twists == old @game.twists + [twist] and @earlier() == old @game
  }

  _ = @game.play(twist)
}

pub fn Sitting.take_back(edit self) {
  claim @game == ((old self).earlier() else old @game)
  claim @game.dish == old @game.dish

  // Turns are taken back one at a time, however many there are.
  claim if old @game.turns() > 0 {
    @game.twists == old @game.twists[..old @game.turns() - 1] and @cleared == old @cleared
  }

  if @game.turns() > 0 {
    @game = @game.before_last_turn()
  } else if @cleared.pop() is some(game) {
    @game = game
  }
}

// Undo takes this back too, since a key for it is easily pressed by mistake.
pub fn Sitting.start_over(edit self) {
  claim @game == Game(old @game.dish)
  claim @earlier() == if old @game.turns() > 0 { some(old @game) } else { (old self).earlier() }

  if @game.turns() > 0 { @cleared.push(@game) }
  @game = Game(@game.dish)
}
