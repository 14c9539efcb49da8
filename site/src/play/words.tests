import random
import ../rules/helpers { plate_of }
import ../rules/plate { Twist, slice_count }
import ../rules/toss { Order, toss }
import ../rules/turn { after_turn, stages }

fn story(layout: Str) -> Text {
  story_of(stages(plate_of(layout), Twist { ring: 0, notches: 1 }))
}

test "the story names who ate, and who would have been joined" {
  expect story("A . . . . . . .\n│ . . . . . . .") == ""
  expect story("C A B . . . . .\nA^ B^ . . . . . C^") == "Slurp! That fed Alba, Basil and Cleo."
  expect story("A . B . . . . .\n│ B> . . . . . .\nA< ┘ . . . . . └")
    == "Slurp! That fed Alba, and the slide fed Basil."
  expect story("D B . C . . . .\n┘ . . . . . . └")
    == "Basil and Dino would share a noodle! That twist doesn't count."
  expect story("A . B C . . . .\n│ . └ . . . . .\n─ A< ┘ . . . . └")
    == "After the slide, Basil and Cleo would share a noodle! That twist doesn't count."
}

fn prospect(layout: Str) -> Text { prospect_of(plate_of(layout), Twist { ring: 0, notches: 1 }) }

test "the prospect looks past the slide" {
  expect prospect("A . B . . . . .\n│ B> . . . . . .\nA< ┘ . . . . . └")
    == "Let go to feed Alba and Basil."
  expect prospect("D B . C . . . .\n┘ . . . . . . └")
    == "Careful! Basil and Dino would share a noodle."
  expect prospect("A . B C . . . .\n│ . └ . . . . .\n─ A< ┘ . . . . └")
    == "Careful! After the slide, Basil and Cleo would share a noodle."
}

test "what's said before a ring is let go is what the whole turn then does" (seed: u16) {
  var rng = random.new(seed)
  var plate = toss(edit rng, Order { ring_count: rng.between(2, 4), diner_count: 4 })
  for _ in 0..100 {
    twist = Twist { ring: rng.below(plate.ring_count()), notches: rng.between(1, slice_count - 1) }
    (promise, report) = (prospect_of(plate, twist), story_of(stages(plate, twist)))
    after = after_turn(plate, twist) else {
      expect promise == "Careful! " + report.replace("! That twist doesn't count", "")
      continue
    }

    expect promise.starts_with("Let go to feed") == (after.seats != plate.seats)
    for diner in Diner.all {
      has_eaten = plate.seats.has(diner) and not after.seats.has(diner)
      expect promise.contains(name_of(diner)) == has_eaten
      expect report.contains(name_of(diner)) == has_eaten
    }

    plate = after
  }
}

expect twist_in_words(Twist { ring: 3, notches: 4 }, 4) == "the outer ring 4 notches clockwise"

expect twist_in_words(Twist { ring: 2, notches: 5 }, 4)
  == "the second ring in 3 notches counterclockwise"

expect twist_in_words(Twist { ring: 1, notches: 1 }, 4) == "the third ring in 1 notch clockwise"

expect twist_in_words(Twist { ring: 1, notches: 7 }, 3)
  == "the middle ring 1 notch counterclockwise"
