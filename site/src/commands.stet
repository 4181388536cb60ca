// The keyboard's shortcuts.
import widgets/shortcuts { Command }
import ./draft
import ./race

pub type Action = further | nearer | turn_in | turn_out | next_ship | give | hint | undo

pub const all: List<Command<Action>> = [
  Command { id: Action.further, label: "Next spot", keys: "up" },
  Command { id: Action.nearer, label: "Previous spot", keys: "down" },
  Command { id: Action.turn_in, label: "Turn in", keys: "left" },
  Command { id: Action.turn_out, label: "Turn out", keys: "right" },
  Command { id: Action.next_ship, label: "Next ship", keys: "n" },
  Command { id: Action.give, label: "Give the order", keys: "g" },
  Command { id: Action.hint, label: "Hint", keys: "h" },
  Command { id: Action.undo, label: "Undo", keys: "u" },
]

var listener = shortcuts.Listener()

pub fn hear(event: KeyEvent) {
  chosen = @listener.press(event, all) else return

  // A key that's held down may go on steering, but it only changes the race once.
  if event.repeat and chosen is not :further | :nearer | :turn_in | :turn_out | :next_ship {
    return
  }

  match chosen {
    :further => draft.step_goal(1)
    :nearer => draft.step_goal(-1)
    :turn_in => draft.step_heading(-1)
    :turn_out => draft.step_heading(1)
    :next_ship => draft.step_ship()
    :give => draft.give()
    :hint => draft.suggest()
    :undo => race.undo()
  }
}
