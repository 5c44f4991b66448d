// The page doesn't always hear a mouse's button go up, as when a menu opens over it. So whatever
// can be dragged also ends its drag when that mouse moves with no button down.
import browser

// Gives the pointer's id for each such move, anywhere in the window, before any element hears it.
pub helper watch(on.move: Int) {
  task listen {
    window.on_pointermove(
      event => if event.buttons == 0 and event.pointer_type is not "touch" | "pen" {
        on.move(event.pointer_id)
      },
      capture: true,
    )
    await until false
  }
}
