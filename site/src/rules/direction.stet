// The thread can reach at most one peg in each direction, so a direction names a move.
import ./peg { Peg }

pub table Direction | label: Str       | x: Int | y: Int {
  up_left           | "Up and left"    | -1     | -1
  up                | "Up"             | 0      | -1
  up_right          | "Up and right"   | 1      | -1
  left              | "Left"           | -1     | 0
  right             | "Right"          | 1      | 0
  down_left         | "Down and left"  | -1     | 1
  down              | "Down"           | 0      | 1
  down_right        | "Down and right" | 1      | 1
}

pub fn Direction.between(from: Peg, to: Peg) -> Direction? {
  step = ((to.x - from.x).clamp(-1, 1), (to.y - from.y).clamp(-1, 1))
  Direction.all.first_where(it => (it.x, it.y) == step)
}
