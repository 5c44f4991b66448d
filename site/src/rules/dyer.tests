import ./design { fewest_rows, grid_size }
import ./game { Game }
import ./samples { Cells, drawn }
import ./score
import ./solvable { follow_the_dyer }
import ./thread { Dye }

// Walks the dyer's winding with a ruler, and notes the dye that falls on each unit of the picture.
// It shares no arithmetic with the rules.
fn measured_picture(puzzle: Puzzle) -> List<List<Dye>> {
  pegs = puzzle.solution.stops.map(stop => stop.peg)
  var picture = List<List<Dye>>(), along = 0.0
  for i in 1..pegs.size {
    (from, to) = (pegs[i - 1], pegs[i])
    length = F64((to.x - from.x).pow(2) + (to.y - from.y).pow(2)).sqrt()
    if min(from.x, to.x) < puzzle.motif.width() and max(from.x, to.x) > 0 {
      piece = puzzle.thread.units[whole(along)..whole(along + length)]
      picture.push(if from.x < to.x { piece } else { piece.reversed() })
    }

    along += length
  }

  picture
}

fn whole(length: F64) -> Int {
  if length != length.floor() { panic("{length} isn't a whole number") }
  length.to_int() else panic("{length} is too long")
}

test "measured with a ruler, the dyer's winding makes any motif" (
  columns: Cells,
  rows: Cells,
  difficulty: Difficulty,
  seed: u32,
) {
  var rng = random.new(seed)
  cells = List.filled_by(rows, _ => List.filled_by(columns, _ => Dye.all[rng.below(Dye.all.size)]))
  motif = Motif.from_rows(cells) else panic("the cells aren't a rectangle")

  puzzle = make_puzzle(motif, difficulty, seed)
  expect measured_picture(puzzle) == cells.map(row => row.flat_map(dye => [dye, dye, dye]))
  expect puzzle == make_puzzle(motif, difficulty, seed)

  // A player may make the same moves. The thread goes to a row's far peg by itself.
  var game = Game(puzzle)
  for stop in puzzle.solution.stops {
    if not game.winding.holds(stop.peg) { game.lead(stop.peg) }
  }

  expect score.percent(game) == 100
}

// The proofs don't show that the dyer returns a puzzle, only that one which it returns can be won.
test "a drawing of every size and difficulty is dyed, with no turn too long, and is won" {
  difficulty = each(Difficulty.all)
  for rows in fewest_rows..=grid_size {
    for columns in 1..=grid_size {
      puzzle = drawn(rows, columns, difficulty, rows * grid_size + columns).puzzle()
      expect puzzle.motif.rows.size == rows and puzzle.motif.column_count == columns
      for row in 0..rows { expect 3 <= puzzle.turn_length(row) <= difficulty.longest }
      expect score.percent(follow_the_dyer(puzzle)) == 100
    }
  }
}
