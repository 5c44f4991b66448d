// The frame, with its pegs and its thread.
import ../address
import ../hovering
import ../play
import ../preferences
import ../rules/frame { Side, starting_side }
import ../words
import ./board { Board }
import ./cords { Cords }
import ./hand
import ./pegs { Pegs }
import ./picture { Picture }
import ./skein { Skein }

pub view Loom() {
  live progress = words.progress(play.game, is_by_eye: preferences.is_by_eye)

  <p
    class="caption"
    role="status"
    style.height={if hand.held_layout is some(held) { "{held.caption_height}px" }}
  >
    if play.complaint is some(complaint) {
      {words.complaint(complaint)}
    } else if play.advice is some(hint) {
      {words.advice(play.game, hint)}
    } else if play.selected_line is some(line) {
      {words.chalked(play.game, line, preferences.is_by_eye)}
    } else {
      {@progress}
    }
  </p>
  <PegFrame/>
  if play.game.winding.is_finished() {
    <div class="afterward">
      // Taking the focus can scroll the page, so that waits for a drag to end.
      <button class="onward" autofocus={not hand.is_dragging} on.click={play.weave()}>
        "Weave the cloth"
      </button>
    </div>
  } else {
    <Skein/>
  }
}

view PegFrame() {
  live board = Board.around(play.frame)
  live side = side_to_show()
  live mouse = hovering.watch(on.move: hand.interrupt(value))

  // A drag mustn't carry over from one frame to the next.
  task let_go {
    restart on address.pattern.id

    hand.cancel()
  }

  <div class="loom">
    <svg
      id="frame"
      viewBox="{@board.left} {@board.top} {@board.width} {@board.height}"
      style.--aspect={F64(@board.width) / F64(@board.height)}
      style.--side-share={F64(@board.reach) / F64(@board.width)}
      class="at-{@side.name}"
      class.still={hand.held_layout is not none}
      style.translate={if hand.held_layout is some(held) { "{held.slide}px" }}
      role="group"
      aria-label="The frame"
      on.pointermove={hand.move(@board.locate(event), event)}
      on.pointerup={hand.release(event)}
      on.pointercancel={hand.interrupt(event.id)}
    >
      <Picture
        puzzle={play.puzzle}
        starts={play.game.winding.starts}
        outlook={play.outlook?.starts else []}
      />
      <Cords/>
      <Pegs/>
    </svg>
  </div>
}

// A phone has room for one side. That's the one being wound, unless the chalk or a hint is on the
// other.
fn side_to_show() -> Side {
  if play.selected_line is some(line) { return starting_side(line.row) }
  if play.advice?.peg() is some(peg) {
    if peg.x < 0 { return :left }
    if peg.x > play.frame.width { return :right }
  }

  starting_side(min(play.game.winding.next_row(), play.frame.row_count - 1))
}
