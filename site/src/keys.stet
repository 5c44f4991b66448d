// The keyboard. The eight keys round S point the way that the thread goes. A plain letter here
// stands for its place on an English keyboard.
import widgets/shortcuts { Command }
import ./play
import ./rules/direction { Direction }

pub type Deed = go(Direction) | unwind | undo | redo | hint | chalk | follow

pub const commands: List<Command<Deed>> = [
  steer(:up_left, "q"),
  steer(:up, "w"),
  steer(:up_right, "e"),
  steer(:left, "a"),
  steer(:right, "d"),
  steer(:down_left, "z"),
  steer(:down, "x"),
  steer(:down_right, "c"),
  Command { id: Deed.unwind, label: "Unwind one peg", keys: "backspace" },
  Command { id: Deed.undo, label: "Undo", keys: "mod+z" },
  Command { id: Deed.redo, label: "Redo", keys: "mod+shift+z" },
  Command { id: Deed.hint, label: "Hint", keys: "h" },
  Command { id: Deed.chalk, label: "Chalk", keys: "s" },
  Command { id: Deed.follow, label: "Follow the chalk", keys: "f" },
]

fn steer(direction: Direction, take keys: shortcuts.Keys) -> Command<Deed> {
  Command { id: Deed.go(direction), label: direction.label, keys }
}

var listener = shortcuts.Listener()

pub fn press(event: KeyEvent) {
  match @listener.press(by_place(event), commands) else return {
    :go(direction) => play.steer(direction)
    :unwind => play.unwind_last_move()
    :undo => play.step_back()
    :redo => play.step_forward()
    :hint => play.ask_for_hint()
    :chalk => play.toggle_chalking()
    :follow => play.follow_chalk()
  }
}

// The press as an English keyboard would send it. Undo and Redo go by their letter, as they do in
// other programs, and so does a keyboard that gives no place, as one on a screen may not.
fn by_place(event: KeyEvent) -> KeyEvent {
  has_place = event.code is not "" | "Unidentified"
  if event.ctrl or event.meta or event.key == "Backspace" or not has_place { return event }
  KeyEvent { ..event, key: event.code.strip_prefix("Key")?.lower_ascii() else "Unidentified" }
}
