import ./menu { dishes }
import ./plate { Notches, Plate }

type Action = twist(u8, Notches) | follow_recipe | undo | restart | rename(Text)

test "Undo goes back through every earlier plate, each with its count" (
  choice: u8,
  actions: List<Action>,
) {
  var dish = copy dishes[Int(choice) % dishes.size]
  var sitting = Sitting(Game(dish))
  var model: List<(Plate, Int)> = [(dish.puzzle.plate, 0)]
  for action in actions + List.filled(actions.size, Action.undo) {
    (plate, turns) = copy model[model.size - 1]
    var chosen: Twist? = none
    match action {
      :twist(ring, notches) => chosen = Twist { ring: Int(ring) % plate.ring_count(), notches }
      :follow_recipe => chosen = dish.puzzle.recipe_from(plate)?.first()
      :undo => {
        sitting.take_back()
        if model.size > 1 { _ = model.pop() }
      }
      :restart => {
        sitting.start_over()
        if turns > 0 { model.push((dish.puzzle.plate, 0)) }
      }
      :rename(name) => {
        sitting.rename(name)
        dish.name = name
      }
    }

    if chosen is some(twist) {
      sitting.play(twist)
      if after_turn(plate, twist) is some(after) { model.push((after, turns + 1)) }
    }

    expect (sitting.game.plate, sitting.game.turns()) == model[model.size - 1]
    expect sitting.game.dish == dish and sitting.can_undo() == (model.size > 1)
  }
}

test "Undo goes back to the start of a game of over a thousand turns" {
  set_time_limit(120s)
  var sitting = Sitting(Game(dishes[0]))
  for turn in 0..1002 {
    sitting.play(Twist { ring: 1, notches: if turn % 2 == 0 { 1 } else { 7 } })
  }

  expect sitting.game.turns() == 1002
  for _ in 0..1002 { sitting.take_back() }
  expect sitting.game == Game(dishes[0]) and not sitting.can_undo()
}
