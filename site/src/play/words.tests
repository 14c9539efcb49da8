import ../rules/helpers { plate_of }
import ../rules/plate { Twist }
import ../rules/turn { stages }

fn story(layout: Str) -> Text {
  story_of(stages(plate_of(layout), Twist { ring: 0, notches: 1 }))
}

test "the story names who ate, and who would have been joined" {
  expect story("A . . . . . . .\n│ . . . . . . .") == ""
  expect story("C A B . . . . .\nA^ B^ . . . . . C^") == "Slurp! That fed Alba, Basil and Cleo."
  expect story("A . B . . . . .\n│ B> . . . . . .\nA< ┘ . . . . . └")
    == "Slurp! That fed Alba, and the slide fed Basil."
  expect story("D B . C . . . .\n┘ . . . . . . └")
    == "Basil and Dino would share a noodle! That twist doesn't count."
  expect story("A . B C . . . .\n│ . └ . . . . .\n─ A< ┘ . . . . └")
    == "After the slide, Basil and Cleo would share a noodle! That twist doesn't count."
}
