// What the keys do. The same list is shown in the help.
import widgets/shortcuts { Command }
import ./chef
import ./hands
import ./session

pub type Move =
  | outward
  | inward
  | clockwise
  | counterclockwise
  | let_go
  | put_back
  | undo
  | restart
  | hint

pub const all: List<Command<Move>> = [
  Command { id: :outward, label: "Choose the next ring out", keys: "up" },
  Command { id: :inward, label: "Choose the next ring in", keys: "down" },
  Command { id: :clockwise, label: "Twist clockwise", keys: "right" },
  Command { id: :counterclockwise, label: "Twist counterclockwise", keys: "left" },
  Command { id: :let_go, label: "Let go, and take the turn", keys: "enter" },
  Command { id: :put_back, label: "Put the ring back", keys: "escape" },
  Command { id: :undo, label: "Undo", keys: "z" },
  Command { id: :restart, label: "Restart", keys: "r" },
  Command { id: :hint, label: "Hint", keys: "h" },
]

// Unless a ring is held, Enter is left to whichever button has the focus.
pub live available =
  all.filter(command => hands.grip is not none or command.id is not :let_go | :put_back)

// The canvas lights this ring, and the arrow keys act on it.
pub live lit_ring = hands.ring_to_light(chef.hint?.ring)

pub fn run(move: Move) {
  match move {
    :outward => hands.choose_ring(@lit_ring, 1)
    :inward => hands.choose_ring(@lit_ring, -1)
    :clockwise => hands.nudge(@lit_ring, 1.0)
    :counterclockwise => hands.nudge(@lit_ring, -1.0)
    :let_go => hands.let_go()
    :put_back => hands.drop()
    :hint => {
      hands.drop()
      hands.forget_choice()
      chef.ask()
    }
    :undo => {
      hands.drop()
      session.take_back()
    }
    :restart => {
      hands.drop()
      session.start_over()
    }
  }
}
