import ./menu { dishes }

const bella_notte = dishes[2]

test "a game is saved as its twists, unless it's fresh or finished" {
  var game = Game(bella_notte)
  expect write_game(game) is none
  expect game.play(Twist { ring: 0, notches: 1 })
  expect write_game(game) == `{"twists":[{"ring":0,"notches":1}]}`
  expect read_game(bella_notte, `{"twists":[{"ring":0,"notches":1}]}`) == game
  expect game.play(Twist { ring: 1, notches: 3 })
  expect write_game(game) is none
}

test "one bad twist spoils a whole save" {
  bad = each(
    `{"ring":2,"notches":1}`,
    `{"ring":-1,"notches":1}`,
    `{"ring":0,"notches":0}`,
    `{"ring":0,"notches":8}`,
    `{"ring":0}`,
    "null",
    // This finishes the game, and the next plays on after that.
    `{"ring":1,"notches":3}`,
    `{"ring":1,"notches":3},{"ring":0,"notches":1}`,
  )
  expect read_game(bella_notte, `{"twists":[{"ring":0,"notches":1},` + bad + "]}") is none
}

expect ["", "nonsense", "\{}", `{"twists":[]}`, `{"twists":[{"ring":1,"notches":4}]}`].all(
  text => read_game(bella_notte, text) is none
)
