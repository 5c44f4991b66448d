// The score compares the motif with the strands that cross the picture area, unit by unit.
import ./game { Game }
import ./thread { Dye }

// The colors that a wound row shows, from left to right.
pub fn strand(game: Game, row: Int) -> List<Dye> {
  require 0 <= row < game.winding.starts.size

  // A strand is an unbroken piece of the thread, which is turned round in every other row.
  spec start = game.winding.starts[row]
  spec piece = game.puzzle.thread.units[start..start + game.winding.frame.width]
  claim if row % 2 == 0 { result == piece } else { result == piece.reversed() }

  List.filled_by(game.winding.frame.width, x => shown_at(game, row, x))
}

fn shown_at(game: Game, row: Int, x: Int) -> Dye {
  game.puzzle.thread.units[game.winding.starts[row] + game.winding.frame.units_before(row, x)]
}

// How many units of a row have the motif's color.
fn matches_in(game: Game, row: Int) -> Int {
  require 0 <= row < game.winding.starts.size
  claim result == range_list(0, game.winding.frame.width)
    .count(x => shown_at(game, row, x) == game.puzzle.motif.dye_at(row, x))
  claim 0 <= result <= game.winding.frame.width
  claim (result == game.winding.frame.width) == shows_motif(game, row)

  var count = 0
  for x in 0..game.winding.frame.width {
    if shown_at(game, row, x) == game.puzzle.motif.dye_at(row, x) { count += 1 }
  }

  count
}

pub fn is_lined_up(game: Game, row: Int) -> Bool {
  0 <= row < game.winding.starts.size and matches_in(game, row) == game.winding.frame.width
}

pub fn rows_lined_up(game: Game) -> Int {
  List.filled_by(game.winding.starts.size, row => row).count(row => is_lined_up(game, row))
}

// The share of the whole picture that has the right color. It's rounded down, so that a picture
// with any flaw scores less than 100.
pub fn percent(game: Game) -> Int {
  spec rows_wound = game.winding.starts.size
  spec area = game.winding.frame.row_count * game.winding.frame.width

  // Only the strands that cross the picture count.
  claim result == 100 * range_list(0, rows_wound).sum(row => matches_in(game, row)) / area
  claim 0 <= result <= 100

  // Rows that aren't wound earn nothing, however much thread is on the side pegs.
  claim result * game.winding.frame.row_count <= 100 * rows_wound
  claim (result == 100)
    == (game.winding.is_finished() and (every row in 0..rows_wound { shows_motif(game, row) }))

  frame = game.winding.frame
  var matches = 0
  for row in 0..game.winding.starts.size {
    invariant matches == range_list(0, row).sum(done => matches_in(game, done))
    invariant 0 <= matches <= row * frame.width
    invariant (matches == row * frame.width) == (every done in 0..row { shows_motif(game, done) })

    matches += matches_in(game, row)
  }

  100 * matches / (frame.row_count * frame.width)
}

spec fn shows_motif(game: Game, row: Int) -> Bool {
  every x in 0..game.winding.frame.width {
    shown_at(game, row, x) == game.puzzle.motif.dye_at(row, x)
  }
}

// It doesn't matter which side pegs are used: detours as long as the dyer's earn full marks.
pub proof fn any_detours_of_the_right_length_win(game: Game) {
  require game.winding.starts == game.puzzle.solution.starts
  claim percent(game) == 100
}
