// What the keys do in the kitchen. The same list is shown in the help.
import widgets/shortcuts { Command }
import ../rules/draft { ingredients, owner_of }
import ../rules/tile { Diner, Tile, gap }
import ./cursor
import ./worktop

pub type Chore =
  | outward
  | inward
  | clockwise
  | counterclockwise
  | next_noodle
  | put(Diner)
  | clear
  | undo

pub const all: List<Command<Chore>> = [
  Command { id: :outward, label: "Move out, toward the seats", keys: "up" },
  Command { id: :inward, label: "Move in", keys: "down" },
  Command { id: :clockwise, label: "Move clockwise", keys: "right" },
  Command { id: :counterclockwise, label: "Move counterclockwise", keys: "left" },
  Command { id: :next_noodle, label: "Lay a noodle, or change it to the next", keys: "n" },
  Command { id: :put(:alba), label: "Seat Alba, or lay or turn her meatball", keys: "a" },
  Command { id: :put(:basil), label: "The same for Basil", keys: "b" },
  Command { id: :put(:cleo), label: "The same for Cleo", keys: "c" },
  Command { id: :put(:dino), label: "The same for Dino", keys: "d" },
  Command { id: :clear, label: "Leave a gap, or empty the seat", keys: "backspace" },
  Command { id: :undo, label: "Undo an edit", keys: "z" },
]

pub fn run(chore: Chore) {
  match chore {
    :outward => cursor.move_in(-1)
    :inward => cursor.move_in(1)
    :clockwise => cursor.move_round(1)
    :counterclockwise => cursor.move_round(-1)
    :next_noodle =>
      lay_next(ingredients.filter(tile => not tile.is_gap() and owner_of(tile) is none))
    :put(diner) => if cursor.lying is none {
      cursor.seat(diner)
    } else {
      lay_next(ingredients.filter(tile => owner_of(tile) == diner))
    }
    :clear => if cursor.lying is none { cursor.seat(none) } else { cursor.lay(gap) }
    :undo => worktop.take_back()
  }
}

// Lays the first of these, or if one of them is there already, the one after it.
fn lay_next(choices: [Tile]) {
  lying = cursor.lying else return
  cursor.lay(choices[choices.find(lying).map(at => (at + 1) % choices.size) else 0])
}
