// The plates on the menu. They were picked from thousands that were tossed at random.
import ./notation { read_plate, read_twist }
import ./puzzle { Puzzle }

// A player's best score and half-played game are saved under the dish's id. For the twenty dishes
// here and for a special, that's its name.
pub data Dish { key id: Text, name: Text, note: Text, puzzle: Puzzle }
pub data Course { key name: Text, dishes: List<Dish> }

// The menu is worked out when the page is built, so a recipe that doesn't work stops the build.
fn dish(name: Str, note: Str, recipe: Str, layout: Str) -> Dish {
  plate = read_plate(layout) else panic("{name} is misspelled")
  twists = recipe.words().list().filter_map(word => read_twist(word, plate.ring_count()))
  puzzle = Puzzle.checked(plate, twists) else panic("{name} can't be finished")
  Dish { id: name, name, note, puzzle }
}

const antipasti: List<Dish> = [
  dish(
    "Table for Two",
    "Drag a ring to twist it. Lead each diner's fork to the meatball with their flag.",
    "1+3 2+4",
    """
      .  B  .  .  .  A  .  .
      Z  ┼  Z  ─  └  Z  ┼  S
      B^ S  Z  ┌  S  ┼  A> Z
      """,
  ),
  dish(
    "Meet Me Halfway",
    "A twist of any length is one turn. Sometimes it takes two rings to splice a noodle.",
    "2+4 2+2 1+3",
    """
      A  .  .  .  B  .  .  .
      Z  ┼  ┐  ┼  ┘  │  ┼  ┌
      Z  A> ┼  ┘  B> Z  S  Z
      """,
  ),
  dish(
    "Bella Notte",
    "Never join two diners to the same noodle. They're only friends.",
    "2+1 1+3",
    """
      .  .  A  .  .  .  B  .
      S  Z  S  ─  S  ┌  Z  ┼
      └  Z  A^ B> Z  ┼  S  Z
      """,
  ),
  dish(
    "Three's Company",
    "When tiles slide in, a fork reaches over the gap to the outermost tile.",
    "1+3 2+2 2-2",
    """
      .  .  B  A  .  .  C  .
      Z  S  ┐  ┼  ┌  S  S  ┌
      C^ A< S  ─  ┼  B< └  Z
      """,
  ),
  dish(
    "Two for One",
    "A slide can finish someone else's noodle, at no cost.",
    "1-2",
    """
      .  .  .  A  .  .  B  .
      Z  ┼  ┼  ┼  ┼  Z  ┌  │
      │  ┘  B> ┼  ─  ┼  A^ ┌
      """,
  ),
]

const primi: List<Dish> = [
  dish(
    "The Long Way Home",
    "One diner, three rings, and a very long noodle.",
    "3+4 1-3",
    """
      .  .  .  .  .  .  .  A
      Z  Z  S  S  S  │  ─  Z
      Z  ┘  ┘  Z  └  Z  Z  Z
      ┼  ┘  └  Z  │  │  ┼  A>
      """,
  ),
  dish(
    "Aglio e Olio",
    "Try working backward, from the meatball out to the fork.",
    "3-2 2+1 3+3",
    """
      .  A  .  .  .  B  .  .
      S  └  S  ┼  Z  Z  ┼  ┼
      S  ─  ┼  S  Z  A< ┘  S
      S  ┼  │  B^ Z  ┼  ┼  ┌
      """,
  ),
  dish(
    "Cacio e Pepe",
    "Two twists each, if you waste none.",
    "2+2 1-3 2-2 1+2",
    """
      B  .  .  .  A  .  .  .
      S  Z  S  Z  ─  │  ┌  ┼
      ┘  Z  ┼  ┼  │  A^ ─  S
      └  ┼  └  ┌  S  ┼  Z  B^
      """,
  ),
  dish(
    "Arrabbiata",
    "These three sit elbow to elbow, so tangles come easily.",
    "3+4 2+4 3+3 2-3",
    """
      .  .  .  .  .  C  A  B
      │  ┼  S  Z  └  Z  ┼  S
      Z  └  Z  ┼  ┼  S  ┼  Bv
      S  ┘  │  A^ └  C^ ┼  ┼
      """,
  ),
  dish(
    "Family Style",
    "Set it up, and a single twist feeds all three.",
    "3+3 1-3",
    """
      C  .  .  .  A  .  .  B
      S  Z  Z  Z  ┼  ┼  S  Z
      A^ S  S  S  B> ─  Z  ┼
      ┼  C^ S  Z  ┼  Z  ┌  Z
      """,
  ),
]

const secondi: List<Dish> = [
  dish(
    "Four Forks",
    "Not every slurp is a good one. Mind who eats first.",
    "2+1 1-1 2+2 2-3",
    """
      .  D  A  B  C  .  .  .
      Z  Z  ┼  ┼  Z  S  S  ┘
      │  C> ┘  ┼  A< ─  B> D^
      """,
  ),
  dish(
    "Lazy Susan",
    "One ring can do all of the work.",
    "3+3 3+4 3-2",
    """
      .  B  .  D  A  C  .  .
      ┐  ┼  ─  ┼  S  S  │  Z
      S  │  C> S  ┼  S  ┼  ┌
      Z  D> ┘  A< B< ┌  ┌  S
      """,
  ),
  dish(
    "Carbonara",
    "What's left after one diner's meal is the next one's dinner.",
    "3-3 2-2 1+3 3-3 2-1",
    """
      .  .  B  .  C  .  A  .
      Z  │  │  └  ─  Z  Z  ┘
      ┼  S  S  Z  B< Z  ─  └
      Z  ┐  S  A< ┘  S  C> ─
      """,
  ),
  dish(
    "Sunday Lunch",
    "Everybody came, and everybody's hungry.",
    "3-3 2+4 1+1 3+1 2+4",
    """
      .  .  B  .  A  C  .  D
      ┼  ┼  S  Z  Z  Z  │  ┘
      A< S  Z  ┼  ─  S  ┼  S
      S  C^ S  D< B^ ┘  ┘  ┼
      """,
  ),
  dish(
    "Slow Food",
    "Six turns is as quick as this one gets.",
    "3+4 2+2 3+4 2-3 3+1 2+3",
    """
      .  .  .  A  .  .  B  C
      ┼  S  Z  ┼  S  ┌  S  ┼
      C^ │  S  ─  │  Bv └  Z
      │  └  ┐  ┼  S  S  A> Z
      """,
  ),
]

const piatti_grandi: List<Dish> = [
  dish(
    "The Big Plate",
    "A fourth ring, and that much more to get lost in.",
    "2-1 4+3 3+4",
    """
      .  B  A  .  .  .  .  .
      Z  Z  S  S  ┼  ┼  │  ┌
      ┼  │  Z  S  S  ─  ─  S
      ┘  B> S  ┼  ┼  Z  Z  │
      Z  ─  S  S  ┼  A^ ─  Z
      """,
  ),
  dish(
    "Vongole",
    "Start deep, and work your way out.",
    "4+1 3-3 3-3 2+2",
    """
      .  A  .  B  C  .  .  .
      │  S  ┐  Z  ┘  S  ┘  │
      ─  Z  S  S  S  S  B> Z
      │  │  └  ┼  C< A> Z  Z
      ┘  ┌  ┘  Z  │  └  S  Z
      """,
  ),
  dish(
    "Fra Diavolo",
    "Four in a row, with a double slurp to finish.",
    "3+1 1+4 3+2 3+1",
    """
      .  .  D  C  B  A  .  .
      ┼  ┼  S  ┌  ┌  S  ┘  │
      ┼  D^ Z  │  ┼  S  ┌  ┼
      │  Z  Z  └  B< ─  C> S
      ┌  ┼  A> ┼  Z  Z  │  S
      """,
  ),
  dish(
    "Nonna's Secret",
    "Her recipe moves every ring.",
    "3-2 2+2 1-2 4-2 4-2",
    """
      .  .  .  .  A  .  B  C
      Z  S  ┼  S  Z  Z  Z  ─
      S  ┼  S  S  ┼  Z  │  S
      S  Z  S  ┌  ┼  ┼  Z  ┼
      B> C> ┼  A^ ┘  ┼  │  Z
      """,
  ),
  dish(
    "The Last Noodle",
    "The whole table, the whole plate. Buon appetito!",
    "4-2 2+3 3-1 1+2 4+4 4-3",
    """
      .  .  B  A  D  .  C  .
      S  S  S  ┐  S  ┘  │  │
      S  ┼  ┐  Z  │  ┘  └  │
      S  S  Z  Z  ─  B^ ─  Dv
      C^ S  S  ┼  A^ │  S  Z
      """,
  ),
]

pub const courses: List<Course> = [
  Course { name: "Antipasti", dishes: antipasti },
  Course { name: "Primi", dishes: primi },
  Course { name: "Secondi", dishes: secondi },
  Course { name: "Piatti Grandi", dishes: piatti_grandi },
]

pub const dishes: List<Dish> = courses.flat_map(course => course.dishes)

// This is none after the last dish, and for one that isn't on the menu.
pub fn dish_after(current: Dish) -> Dish? {
  dishes.get(1 + try dishes.find_where(other => other.id == current.id))
}
