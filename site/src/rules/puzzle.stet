// A plate that's fit to serve, with its recipe: the recorded way to feed everyone.
import ./plate { Plate, Twist }
import ./turn { after_turn, is_at_rest }
import ./ways { played, wins }

pub type Puzzle { pub readonly plate: Plate, pub readonly recipe: List<Twist> }
  claim is_at_rest(@plate) and feeds_everyone(@plate, @recipe)
  claim wins(@plate, @recipe)

// Whether these twists are all allowed, and the last of them feeds the last hungry diner.
pub fn feeds_everyone(start: Plate, twists: [Twist]) -> Bool {
  claim if result { wins(start, twists) }

  var plate = copy start
  for done, twist in twists {
    invariant played(start, twists[..done]) == plate

    if plate.is_everyone_fed() or twist.ring >= plate.ring_count() { return false }
    plate = after_turn(plate, twist) else return false
  }

  plate.is_everyone_fed()
}

// This is the only way to make a Puzzle.
pub fn Puzzle.checked(take plate: Plate, take recipe: List<Twist>) -> Puzzle? {
  if is_at_rest(plate) and feeds_everyone(plate, recipe) { Puzzle { plate, recipe } } else { none }
}

// What remains of the recipe, if following it leads through this plate.
pub fn Puzzle.recipe_from(self, current: Plate) -> List<Twist>? {
  claim if result is some(rest) { wins(current, rest) }
  claim if result is some(rest) {
    rest.size <= @recipe.size and rest == @recipe[@recipe.size - rest.size..]
  }

  claim (result is none)
    == every done in 0..=@recipe.size { played(@plate, @recipe[..done]) != current }

  var plate = copy @plate
  for done, twist in @recipe {
    proof ways.resumes(@plate, @recipe, done, plate)
    if plate == current { return @recipe[done..] }
    proof ways.stops_early(@plate, @recipe, done + 1)
    plate = try after_turn(plate, twist)
  }

  if plate == current { [] } else { none }
}

pub fn Puzzle.par(self) -> Int { @recipe.size }

// Par earns three stars, and up to two turns more earns two.
pub fn Puzzle.stars(self, turns: Int) -> Int {
  if turns <= @par() { 3 } else if turns <= @par() + 2 { 2 } else { 1 }
}
