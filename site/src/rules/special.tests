import ./helpers { fingerprint }
import ./menu { dishes }
import ./notation { write_plate }
import ./plate { Plate }
import ./search { solve }

fn day(text: Str) -> time.Date {
  time.Date.parse(text) else panic("the test's date is misspelled")
}

fn cooked(take cook: Cook, effort: Int = 2500) -> Puzzle {
  for _ in 0..10_000 {
    if cook.advance(effort) is some(puzzle) { return puzzle }
  }

  panic("this cook would keep the player waiting")
}

fn written(date: time.Date) -> Text {
  puzzle = cooked(cook_for(date))
  "{special_name(date)}, par {puzzle.par()}\n{write_plate(puzzle.plate)}"
}

test "each day of a month gets its own plate, whose par is the shortest way" {
  set_time_limit(120s)
  var plates = Set<Plate>()
  for seed in 20270101..=20270131 {
    puzzle = cooked(Cook(seed))
    expect puzzle.par() >= 4 and puzzle.plate.hungry_count() == 3
    expect solve(puzzle.plate, 100_000) == :found(puzzle.recipe)
    plates.add(puzzle.plate)
  }

  expect plates.size == 31
}

expect cooked(Cook(7), effort: 300) == cooked(Cook(7), effort: 50_000)

// These were recorded when specials began. If a change breaks them, players' saved scores would
// be shown beside plates that they never played. Have it apply only to dates that are yet to come.
test "a date keeps its name, its par and its plate" {
  expect written(day("2027-01-08")) == """
    8 Jan 2027 Special, par 4
    .  B  .  A  .  .  C  .
    ┼  └  S  ┐  │  │  └  ┼
    C> Z  B< ┘  ┼  ┼  Z  ┼
    ┼  ─  S  A> ┼  Z  ┌  Z
    """

  expect written(day("2027-03-01")) == """
    1 Mar 2027 Special, par 5
    C  .  .  .  A  B  .  .
    ─  S  ─  │  │  Z  └  └
    S  Z  Z  Z  S  Av ┌  ┼
    │  C^ ┼  B^ S  ┌  Z  ┘
    """

  expect written(day("2028-02-29")) == """
    29 Feb 2028 Special, par 5
    .  .  .  C  B  .  A  .
    ┼  S  Z  S  ─  Z  ┼  Z
    ┐  │  ┌  S  S  A< ┼  B<
    C^ S  ┌  ┼  ┐  ┼  └  └
    """

  expect written(day("2099-12-31")) == """
    31 Dec 2099 Special, par 6
    .  .  .  C  B  .  .  A
    Z  S  ─  ┘  ─  Z  └  ┼
    └  │  S  A< ─  B< │  ┼
    C< S  ┐  ─  ┘  S  S  S
    """
}

// A small change, such as to the cook's patience, alters only a few days.
test "every fifth day of 2027 keeps its special" {
  set_time_limit(180s)
  dates = day("2027-01-01").through(day("2027-12-31")).filter(date => date.day_of_year() % 5 == 0)
  expect fingerprint(dates.map(written)) == "dc35646c8757cadf"
}

test "no two dates in ten years, and no dishes, share a saved score" {
  dates = day("2027-01-01").through(day("2036-12-31"))
  names = dates.map(special_name) + dishes.map(dish => dish.name)
  expect Set.of(names).size == names.size
}
