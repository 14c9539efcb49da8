// The special of the day, which is cooked from the date, so everyone gets the same one.
import random { Rng }
import time
import ./puzzle { Puzzle }
import ./search { Search, is_right }
import ./toss { Order, toss }
import ./turn { is_at_rest }

const months = "Jan Feb Mar Apr May Jun Jul Aug Sep Oct Nov Dec"

// Scores and games are saved under this name, so a date has to keep both its name and its plate.
pub fn special_name(date: time.Date) -> Text {
  "{date.day} {months.words().list()[date.month - 1]} {date.year} Special"
}

const order = Order { ring_count: 3, diner_count: 3 }
const least_par = 4

// A plate that takes longer than this to solve is thrown out, so that nobody waits long.
const patience = 10_000

// Tosses plates until one is worth serving. A seed always leads to the same one.
pub type Cook { rng: Rng, trial: Search? }

fn Cook.new(seed: Int) -> Cook { Cook { rng: random.new(seed), trial: none } }

pub fn cook_for(date: time.Date) -> Cook { Cook(date.year * 10_000 + date.month * 100 + date.day) }

// Does a little more work, and returns none if there's more to do.
pub fn Cook.advance(edit self, effort: Int) -> Puzzle? {
  // A special's par can't be beaten, and is never less than four.
  claim if result is some(puzzle) {
    is_right(:found(puzzle.recipe), puzzle.plate)
      and puzzle.recipe.size == puzzle.par()
      and puzzle.par() >= 4
  }

  if edit @trial is some(search) {
    verdict = try search.advance(effort)
    if verdict is :found(way) and way.size >= least_par { return Puzzle.checked(search.start, way) }
  }

  plate = toss(edit @rng, order)
  @trial = if is_at_rest(plate) { Search(plate, patience) } else { none }
  none
}
