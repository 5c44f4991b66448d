// Dragging the thread. It catches on each peg that it's pulled over, and comes off again if it's
// pulled back to the peg before. While someone is chalking, a drag only holds the frame still.
import ../play
import ../rules/peg { Peg }
import ./board { Point }
import ./layout { Layout }

// A press is a click until the pointer has moved this many pixels.
const click_slop = 8.0

// The thread has to pass close to a peg to catch, but may be let go a little further from one.
const catch_radius = 1.1
const drop_radius = 1.9

data Grip { pointer: Int, peg: Peg, pressed_at: Point, layout: Layout }

var grip: Grip? = none
var was_dragged = false

// Where the end of the thread is being held, in the frame's units.
pub var position: Point? = none

// The frame is held still from the press, so that no other peg can come under the pointer.
pub live held_layout = @grip?.layout

pub fn press(peg: Peg, event: PointerEvent) {
  is_second_finger = @position is not none and @grip?.pointer != event.id
  if event.button != 0 or is_second_finger { return }
  @grip = Grip { pointer: event.id, peg, pressed_at: on_screen(event), layout: Layout.measure() }
  @was_dragged = false
  @position = none
}

pub fn move(point: Point, event: PointerEvent) {
  held = @grip else return
  if held.pointer != event.id { return }
  if not @was_dragged {
    if held.pressed_at.distance(on_screen(event)) < click_slop { return }
    @was_dragged = true
    if not play.is_chalking { play.choose(held.peg) }
  }

  @position = point
  if play.is_chalking { return }
  if peg_near(point, catch_radius) is some(peg) {
    play.choose(peg)
  } else if previous_peg() is some(peg) and point.distance_to(peg) < catch_radius {
    play.choose(peg)
  } else {
    play.point_at(peg_near(point, drop_radius))
  }
}

pub fn release(event: PointerEvent) {
  if @grip?.pointer != event.id { return }
  if not play.is_chalking
      and @position is some(point)
      and peg_near(point, drop_radius) is some(peg) {
    play.choose(peg)
  }

  cancel()
}

pub fn interrupt(pointer: Int) {
  if @grip?.pointer == pointer { cancel() }
}

pub fn cancel() {
  @grip = none
  @position = none
}

// A drag ends with a click on the peg where it began, which would unwind all that it had wound.
// A click with no count comes from a screen reader, and not from a pointer.
pub fn click(peg: Peg, event: PointerEvent) {
  if not @was_dragged or event.click_count == 0 { play.choose(peg) }
}

// The nearest of all the pegs, if it's close enough and the thread can go to it.
fn peg_near(point: Point, radius: F64) -> Peg? {
  nearest = try play.frame.pegs().min_by(peg => point.distance_to(peg))
  if point.distance_to(nearest) < radius and play.reachable.has(nearest) { nearest } else { none }
}

fn previous_peg() -> Peg? {
  stops = play.game.winding.stops
  stops.get(stops.size - 2)?.peg
}

fn on_screen(event: PointerEvent) -> Point { Point { x: event.client_x, y: event.client_y } }
