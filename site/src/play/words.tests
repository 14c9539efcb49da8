import ../rules/helpers { plate_of }
import ../rules/plate { Twist }
import ../rules/turn { stages }

fn story(layout: Str) -> Text {
  story_of(stages(plate_of(layout), Twist { ring: 0, notches: 1 }))
}

test "the story names who ate, and who would have been joined" {
  expect story("A . . . . . . .\n│ . . . . . . .") == ""
  expect story("C A B . . . . .\nA^ B^ . . . . . C^") == "Slurp! That fed Alba, Basil and Cleo."
  expect story("A . B . . . . .\n│ B> . . . . . .\nA< ┘ . . . . . └")
    == "Slurp! That fed Alba, and the slide fed Basil."
  expect story("D B . C . . . .\n┘ . . . . . . └")
    == "Basil and Dino would share a noodle! That twist doesn't count."
  expect story("A . B C . . . .\n│ . └ . . . . .\n─ A< ┘ . . . . └")
    == "After the slide, Basil and Cleo would share a noodle! That twist doesn't count."
}

expect twist_in_words(Twist { ring: 3, notches: 4 }, 4) == "the outer ring 4 notches clockwise"

expect twist_in_words(Twist { ring: 2, notches: 5 }, 4)
  == "the second ring in 3 notches counterclockwise"

expect twist_in_words(Twist { ring: 1, notches: 1 }, 4) == "the third ring in 1 notch clockwise"

expect twist_in_words(Twist { ring: 1, notches: 7 }, 3)
  == "the middle ring 1 notch counterclockwise"
