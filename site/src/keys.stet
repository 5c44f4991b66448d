// The keyboard. The eight keys round S point the way that the thread goes.
import widgets/shortcuts { Command }
import ./play
import ./rules/direction { Direction }

pub type Deed = go(Direction) | unwind | undo | redo | hint | chalk | follow

pub const commands: List<Command<Deed>> = [
  steer(:up_left, "q"),
  steer(:up, "w"),
  steer(:up_right, "e"),
  steer(:left, "a"),
  steer(:right, "d"),
  steer(:down_left, "z"),
  steer(:down, "x"),
  steer(:down_right, "c"),
  Command { id: Deed.unwind, label: "Unwind one peg", keys: "backspace" },
  Command { id: Deed.undo, label: "Undo", keys: "mod+z" },
  Command { id: Deed.redo, label: "Redo", keys: "mod+shift+z" },
  Command { id: Deed.hint, label: "Hint", keys: "h" },
  Command { id: Deed.chalk, label: "Chalk", keys: "s" },
  Command { id: Deed.follow, label: "Follow the chalk", keys: "f" },
]

fn steer(direction: Direction, take keys: shortcuts.Keys) -> Command<Deed> {
  Command { id: Deed.go(direction), label: direction.label, keys }
}

var listener = shortcuts.Listener()

pub fn press(event: KeyEvent) {
  match @listener.press(event, commands) else return {
    :go(direction) => play.steer(direction)
    :unwind => play.unwind_last_move()
    :undo => play.step_back()
    :redo => play.step_forward()
    :hint => play.ask_for_hint()
    :chalk => play.toggle_chalking()
    :follow => play.follow_chalk()
  }
}
