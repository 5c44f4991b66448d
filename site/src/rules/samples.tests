// The tests of the rules share what's here. In the small frame, K is the knot, and the digits are
// the pegs at which the rows start.
//
//     o  o  K
//        o  0-----+  o
//           +-----1
//        o  2-----+
import random
import ./design { Cell, Design, grid_size }
import ./dyer { Difficulty }
import ./frame { Frame }
import ./game { Game }
import ./link
import ./motif { Motif }
import ./pattern { Pattern }
import ./peg { Peg }
import ./puzzle { Puzzle }
import ./thread { Dye }
import ./winding { Winding, led_to }

pub fn at(x: Int, y: Int) -> Peg { Peg { x, y } }

pub fn small_frame() -> Frame {
  Frame {
    width: 9,
    row_count: 3,
    side_pegs: [at(-8, 0), at(-4, 0), at(-4, 3), at(-4, 9), at(13, 3)],
  }
}

pub fn wound(pegs: [Peg]) -> Winding {
  var winding = Winding(small_frame())
  for peg in pegs { winding.lead(peg) }
  winding
}

// The dyer's turns are 4 + 5, 4 + 5 and 3 long.
pub fn small_puzzle() -> Puzzle {
  motif = Motif.parse("i.. mm. .io") else panic("the sample motif is wrong")
  Puzzle.dye(motif, wound([at(-4, 0), at(0, 3), at(13, 3), at(9, 6), at(0, 9)]))
}

pub fn played(moves: [Peg]) -> Game { Game.replay(small_puzzle(), moves) }

// A slow model of the searches. It tries every route into a row, and gives the length of thread at
// which each starts that row.
pub fn all_starts(winding: Winding, row: Int) -> List<Int> {
  if winding.starts.get(row) is some(start) { return [start] }
  winding.reachable().flat_map(peg => all_starts(led_to(winding, peg), row))
}

// How many cells a motif has along one side.
pub type Cells = Int where 1 <= it <= grid_size

// Paints a motif at random, as someone might in the studio. Some of its rows are left blank.
pub fn drawn(
  rows: Int,
  columns: Int,
  difficulty: Difficulty,
  seed: Int,
  blank_share: F64 = 0.25,
) -> Pattern {
  var rng = random.new(seed), drawing = Design()
  for row in 0..rows {
    if rng.chance(blank_share) { continue }
    for column in 0..columns {
      drawing.paint(Cell { row, column }, Dye.all[rng.below(Dye.all.size)], false)
    }
  }

  // Two corners keep it from being cropped.
  drawing.paint(Cell { row: 0, column: 0 }, :indigo, false)
  drawing.paint(Cell { row: rows - 1, column: columns - 1 }, :madder, false)
  link.from_design(drawing, "Doodle", difficulty) else panic("the studio refused a drawing")
}
