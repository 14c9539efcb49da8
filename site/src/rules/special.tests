import ./helpers { fingerprint }
import ./menu { dishes }
import ./notation { write_plate }
import ./puzzle { Puzzle }

fn day(text: Str) -> time.Date {
  time.Date.parse(text) else panic("the test's date is misspelled")
}

fn cooked_on(date: time.Date) -> Puzzle {
  var cook = cook_for(date)
  for _ in 0..10_000 {
    if cook.advance(2500) is some(puzzle) { return puzzle }
  }

  panic("{date} would keep the player waiting")
}

fn written(date: time.Date) -> Text {
  puzzle = cooked_on(date)
  "{special_name(date)}, par {puzzle.par()}\n{write_plate(puzzle.plate)}"
}

// These were recorded from the first kitchen. If a change breaks them, players' saved scores would
// be shown beside plates that they never played. Have it apply only to dates that are yet to come.
test "a date keeps its name, its par and its plate" {
  expect written(day("2027-01-08")) == """
    8 Jan 2027 Special, par 4
    .  B  .  A  .  .  C  .
    ┼  └  S  ┐  │  │  └  ┼
    C> Z  B< ┘  ┼  ┼  Z  ┼
    ┼  ─  S  A> ┼  Z  ┌  Z
    """

  expect written(day("2027-03-01")) == """
    1 Mar 2027 Special, par 5
    C  .  .  .  A  B  .  .
    ─  S  ─  │  │  Z  └  └
    S  Z  Z  Z  S  Av ┌  ┼
    │  C^ ┼  B^ S  ┌  Z  ┘
    """

  expect written(day("2028-02-29")) == """
    29 Feb 2028 Special, par 5
    .  .  .  C  B  .  A  .
    ┼  S  Z  S  ─  Z  ┼  Z
    ┐  │  ┌  S  S  A< ┼  B<
    C^ S  ┌  ┼  ┐  ┼  └  └
    """

  expect written(day("2099-12-31")) == """
    31 Dec 2099 Special, par 6
    .  .  .  C  B  .  .  A
    Z  S  ─  ┘  ─  Z  └  ┼
    └  │  S  A< ─  B< │  ┼
    C< S  ┐  ─  ┘  S  S  S
    """
}

// A small change, such as to the cook's patience, alters only a few days.
test "every fifth day of 2027 keeps its special" {
  set_time_limit(180s)
  dates = day("2027-01-01").through(day("2027-12-31")).filter(date => date.day_of_year() % 5 == 0)
  expect fingerprint(dates.map(written)) == "dc35646c8757cadf"
}

test "no two dates in ten years, and no dishes, share a saved score" {
  dates = day("2027-01-01").through(day("2036-12-31"))
  names = dates.map(special_name) + dishes.map(dish => dish.name)
  expect Set.of(names).size == names.size
}
