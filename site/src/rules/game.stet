// A dish that's being played. Other files can change it only by taking a turn.
import ./menu { Dish }
import ./noodle { Step, follow }
import ./plate { Plate, Slice, Twist }
import ./strand
import ./turn { after_turn, is_at_rest }
import ./ways { played }

pub type Game {
  pub readonly dish: Dish,
  pub readonly plate: Plate,
  pub readonly twists: List<Twist>,
}
  // No two diners are ever joined, and no finished noodle is left lying on the plate.
  claim is_at_rest(@plate)
  // The plate is the dish's own, after just the turns that have been counted.
  claim played(@dish.puzzle.plate, @twists) == @plate

pub fn Game.new(dish: Dish) -> Game {
  claim result.dish == dish and result.turns() == 0

  Game { dish: copy dish, plate: copy dish.puzzle.plate, twists: [] }
}

pub fn Game.turns(self) -> Int { @twists.size }

pub fn Game.has_anyone_eaten(self) -> Bool { @plate.seats != @dish.puzzle.plate.seats }

pub fn Game.rename(edit self, name: Str) {
  claim @dish == Dish { ..old @dish, name }
  claim @plate == old @plate and @twists == old @twists

  @dish.name = name
}

// Returns false if the twist is refused, which costs nothing.
pub fn Game.play(edit self, twist: Twist) -> Bool {
  require twist.ring < @plate.ring_count()
  spec outcome = after_turn(old @plate, twist)
  claim result == (outcome is not none)
  claim if result {
    outcome == @plate and @twists == old @twists + [twist] and @dish == old @dish
  } else {
    identical(self, old self)
  }

  @plate = after_turn(@plate, twist) else return false
  @twists.push(twist)
  true
}

// The game that these twists make, or none if they can't all be played.
pub fn Game.replayed(dish: Dish, twists: [Twist]) -> Game? {
  claim (result is none) == (played(dish.puzzle.plate, twists) is none)
  claim if result is some(game) { game.dish == dish and game.twists == twists }

  var game = Game(dish)
  for twist in twists {
    if twist.ring >= game.plate.ring_count() or not game.play(twist) { return none }
  }

  game
}

pub fn Game.before_last_turn(self) -> Game {
  require @turns() > 0
  claim result.dish == @dish and result.twists == @twists[..@turns() - 1]

  Game.replayed(@dish, @twists[..@turns() - 1]) else panic("a game's own turns can be played")
}

// The same rule in the brief's terms, which doesn't rely on how the code follows a noodle: in any
// game, there's no strand that joins two forks, and none that's waiting to be eaten.
pub proof fn nobody_shares(game: Game, seat: Slice, other: Slice, steps: [Step]) {
  claim if follow(game.plate, seat) returns _ {
    not strand.joins(game.plate, seat, other, steps) and not strand.feeds(game.plate, seat, steps)
  }

  strand.none_is_missed(game.plate, seat, other, steps)
}
