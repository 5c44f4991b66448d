// The frame, with its pegs and its thread.
import ../play
import ./board { Board }
import ./cords { Cords }
import ./pegs { Pegs }
import ./picture { Picture }

pub view Loom() {
  live board = Board.around(play.frame)

  <div class="loom">
    <svg
      id="frame"
      viewBox="{@board.left} {@board.top} {@board.width} {@board.height}"
      role="group"
      aria-label="The frame"
    >
      <Picture
        puzzle={play.puzzle}
        starts={play.game.winding.starts}
        outlook={play.outlook?.starts else []}
      />
      <Cords/>
      <Pegs/>
    </svg>
  </div>
}
