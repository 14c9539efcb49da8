import ./helpers { draft_of, pair, solo }
import ./tile { Diner }

fn tasted(text: Str, max_positions: Int = 400_000) -> Outcome {
  var tasting = Tasting(Offer { name: "Test", draft: draft_of(text) }, max_positions)
  loop {
    if tasting.advance(10) is some(outcome) { return outcome }
  }
}

fn par_of(text: Str) -> Int? {
  if tasted(text) is :served(made) { made.puzzle.par() } else { none }
}

expect par_of(solo) == 2 and par_of(pair) == 4 and par_of(solo.replace("─", ".")) == 1
expect tasted(solo.replace("│", "─")) == :refused(:impossible)
expect tasted(pair, max_positions: 20) == :refused(:cannot_tell)

// Each of these plates has later flaws too, and a diner who'd come first by seat.
test "the first refusal that applies is given, for the first diner alphabetically" {
  expect tasted("""
    .  .  .  .  .  .  .  .
    .  .  .  .  .  .  .  .
    A^ .  .  .  .  .  .  .
    """)
    == :refused(:nobody_seated)
  expect tasted("""
    D  C  .  .  .  .  .  .
    └  ┘  .  .  .  .  .  .
    A^ .  .  .  .  .  .  .
    """)
    == :refused(:no_meatball(:cleo))
  expect tasted("""
    A  B  .  .  .  .  .  .
    └  ┘  .  .  .  .  .  .
    D^ C^ A^ B^ .  .  .  .
    """)
    == :refused(:no_seat(:cleo))
  expect tasted("""
    D  B  A  .  .  .  .  .
    └  ┘  .  .  .  .  .  .
    D^ B^ A^ .  .  .  .  .
    """)
    == :refused(:joined(:basil, :dino))
  expect tasted("""
    D  B  A  .  .  .  .  .
    .  │  ─  .  .  .  .  .
    D^ B^ A^ .  .  .  .  .
    """)
    == :refused(:already_finished(:basil))
}

test "of two couples, the one that's named really shares a noodle" {
  expect tasted("""
    C  B  D  A  .  .  .  .
    └  ┘  └  ┘  .  .  .  .
    .  .  .  .  A^ B^ C^ D^
    """)
    == :refused(:joined(:alba, :dino))
}

expect Diner.all.map(diner => diner.name) == Diner.all.map(diner => diner.name).sorted()
