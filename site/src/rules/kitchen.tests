import ./search { solve }

fn cooked(seed: Int, effort: Int) -> Puzzle {
  var cook = Cook(seed)
  for _ in 0..10_000 {
    if cook.advance(effort) is some(puzzle) { return puzzle }
  }

  panic("seed {seed} would keep the player waiting")
}

test "each day of a month gets its own plate, whose par is the shortest way" {
  set_time_limit(120s)
  var plates = Set<Plate>()
  for day in 20270101..=20270131 {
    puzzle = cooked(day, 2500)
    expect puzzle.par() >= 4 and puzzle.plate.hungry_count() == 3
    expect solve(puzzle.plate, 100_000) == :found(puzzle.recipe)
    plates.add(puzzle.plate)
  }

  expect plates.size == 31
}

expect cooked(7, 300) == cooked(7, 50_000)
