// What the keys do in the kitchen. The same list is shown in the help.
import widgets/shortcuts { Command }
import ./kitchen

pub type Chore = outward | inward | clockwise | counterclockwise | undo

pub const all: List<Command<Chore>> = [
  Command { id: :outward, label: "Move out, toward the seats", keys: "up" },
  Command { id: :inward, label: "Move in", keys: "down" },
  Command { id: :clockwise, label: "Move clockwise", keys: "right" },
  Command { id: :counterclockwise, label: "Move counterclockwise", keys: "left" },
  Command { id: :undo, label: "Undo an edit", keys: "z" },
]

pub fn run(chore: Chore) {
  match chore {
    :outward => kitchen.move_in(-1)
    :inward => kitchen.move_in(1)
    :clockwise => kitchen.move_round(1)
    :counterclockwise => kitchen.move_round(-1)
    :undo => kitchen.take_back()
  }
}
