// Dragging the thread. It catches on each peg that it's pulled over, and comes off again if it's
// pulled back to the peg before.
import ../play
import ../rules/peg { Peg }
import ./board { Point }
import ./layout { Layout }

// A press is a click until the pointer has moved this many pixels.
const click_slop = 8.0

// The thread has to pass close to a peg to catch, but may be let go a little further from one.
const catch_radius = 1.1
const drop_radius = 1.9

data Grip { pointer: Int, peg: Peg, pressed_at: Point, layout: Layout }

var grip: Grip? = none
var was_dragged = false

// Where the pointer is during a drag, in the frame's units.
var position: Point? = none
pub live is_dragging = @position is not none

// Where the end of the thread is being held. While someone is chalking, a drag has no hold of it.
pub live thread_end = if play.is_chalking { none } else { @position }

// The frame is held still from the press, so that no other peg can come under the pointer.
pub live held_layout = @grip?.layout

pub fn press(peg: Peg, event: PointerEvent) {
  is_second_finger = @is_dragging and @grip?.pointer != event.id
  if event.button != 0 or is_second_finger { return }
  @grip = Grip { pointer: event.id, peg, pressed_at: on_screen(event), layout: Layout.measure() }
  @was_dragged = false
  @position = none
}

pub fn move(point: Point, event: PointerEvent) {
  held = @grip else return
  if held.pointer != event.id { return }
  is_starting = not @was_dragged
  if is_starting and held.pressed_at.distance(on_screen(event)) < click_slop { return }
  @was_dragged = true
  @position = point

  if @thread_end is none { return }
  if is_starting { play.choose(held.peg) }
  if peg_near(point, catch_radius) is some(peg) {
    play.choose(peg)
  } else if previous_peg() is some(peg) and point.distance_to(peg) < catch_radius {
    play.choose(peg)
  } else {
    play.point_at(peg_near(point, drop_radius))
  }
}

pub fn release(event: PointerEvent) {
  if @grip?.pointer != event.id { return }
  if @thread_end is some(point) and peg_near(point, drop_radius) is some(peg) { play.choose(peg) }

  cancel()
}

pub fn interrupt(pointer: Int) {
  if @grip?.pointer == pointer { cancel() }
}

pub fn cancel() {
  @grip = none
  @position = none
}

// A drag ends with a click on the peg where it began, which would unwind all that it had wound.
// A click with no count comes from a screen reader, and not from a pointer.
pub fn click(peg: Peg, event: PointerEvent) {
  if not @was_dragged or event.click_count == 0 { play.choose(peg) }
}

// The nearest of all the pegs, if it's close enough and the thread can go to it.
fn peg_near(point: Point, radius: F64) -> Peg? {
  nearest = try play.frame.pegs().min_by(peg => point.distance_to(peg))
  if point.distance_to(nearest) < radius and play.reachable.has(nearest) { nearest } else { none }
}

fn previous_peg() -> Peg? {
  stops = play.game.winding.stops
  stops.get(stops.size - 2)?.peg
}

fn on_screen(event: PointerEvent) -> Point { Point { x: event.client_x, y: event.client_y } }
