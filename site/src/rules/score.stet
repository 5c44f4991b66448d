// The score compares the motif with the strands that cross the picture area, unit by unit.
import ./game { Game }
import ./motif { Motif }
import ./thread { Dye }

// The colors that a wound row shows, from left to right.
pub fn strand(game: Game, row: Int) -> List<Dye> {
  require 0 <= row < game.winding.starts.size

  // A strand is an unbroken piece of the thread, which is turned round in every other row.
  spec start = game.winding.starts[row]
  spec piece = game.puzzle.thread.units[start..start + game.winding.frame.width]
  claim if row % 2 == 0 { result == piece } else { result == piece.reversed() }

  List.filled_by(game.winding.frame.width, x => shown_at(game, row, x))
}

fn shown_at(game: Game, row: Int, x: Int) -> Dye {
  game.puzzle.thread.units[game.winding.starts[row] + game.winding.frame.units_before(row, x)]
}

// How many units of a row have the motif's color.
fn matches_in(game: Game, row: Int) -> Int {
  require 0 <= row < game.winding.starts.size
  claim result == range_list(0, game.winding.frame.width)
    .count(x => shown_at(game, row, x) == game.puzzle.motif.dye_at(row, x))
  claim 0 <= result <= game.winding.frame.width
  claim (result == game.winding.frame.width) == shows_motif(game, row)

  var count = 0
  for x in 0..game.winding.frame.width {
    if shown_at(game, row, x) == game.puzzle.motif.dye_at(row, x) { count += 1 }
  }

  count
}

pub fn is_lined_up(game: Game, row: Int) -> Bool {
  claim result == (0 <= row < game.winding.starts.size and shows_motif(game, row))

  0 <= row < game.winding.starts.size and matches_in(game, row) == game.winding.frame.width
}

pub fn rows_lined_up(game: Game) -> Int {
  claim result == range_list(0, game.winding.starts.size).count(row => shows_motif(game, row))

  var count = 0
  for row in 0..game.winding.starts.size {
    if is_lined_up(game, row) { count += 1 }
  }

  count
}

// The share of the whole picture that has the right color. It's rounded down, so that a picture
// with any flaw scores less than 100.
pub fn percent(game: Game) -> Int {
  spec rows_wound = game.winding.starts.size
  spec area = game.winding.frame.row_count * game.winding.frame.width

  // Only the strands that cross the picture count.
  claim result == 100 * range_list(0, rows_wound).sum(row => matches_in(game, row)) / area
  claim 0 <= result <= 100

  // Rows that aren't wound earn nothing, however much thread is on the side pegs.
  claim result * game.winding.frame.row_count <= 100 * rows_wound
  claim (result == 100)
    == (game.winding.is_finished() and (every row in 0..rows_wound { shows_motif(game, row) }))

  frame = game.winding.frame
  var matches = 0
  for row in 0..game.winding.starts.size {
    invariant matches == range_list(0, row).sum(done => matches_in(game, done))
    invariant 0 <= matches <= row * frame.width
    invariant (matches == row * frame.width) == (every done in 0..row { shows_motif(game, done) })

    matches += matches_in(game, row)
  }

  100 * matches / (frame.row_count * frame.width)
}

spec fn shows_motif(game: Game, row: Int) -> Bool {
  every x in 0..game.winding.frame.width {
    shown_at(game, row, x) == game.puzzle.motif.dye_at(row, x)
  }
}

// It doesn't matter which side pegs are used: detours as long as the dyer's earn full marks.
pub proof fn any_detours_of_the_right_length_win(game: Game) {
  require game.winding.starts == game.puzzle.solution.starts
  claim percent(game) == 100
}

// The next three judge some strands by a motif, whose cells are 3 units wide. They share no code
// with the score.
spec fn is_right(strands: [List<Dye>], motif: Motif, row: Int, x: Int) -> Bool {
  strands.get(row)?.get(x) == motif.rows.get(row)?.get(x / 3)
}

pub spec fn is_flawless(strands: [List<Dye>], motif: Motif) -> Bool {
  every row in 0..motif.rows.size {
    every x in 0..3 * motif.column_count { is_right(strands, motif, row, x) }
  }
}

pub spec fn share_right(strands: [List<Dye>], motif: Motif) -> Int {
  width = 3 * motif.column_count
  right = range_list(0, strands.size)
    .sum(row => range_list(0, width).count(x => is_right(strands, motif, row, x)))
  100 * right / (motif.rows.size * width)
}

// The score can be told from the strands and the motif alone, so nothing else has a part in it.
pub proof fn scores_the_strands(game: Game, strands: [List<Dye>]) {
  require strands.size == game.winding.starts.size
  require every row, shown in strands { shown == strand(game, row) }
  claim percent(game) == share_right(strands, game.puzzle.motif)
  claim (percent(game) == 100) == is_flawless(strands, game.puzzle.motif)

  (motif, width) = (game.puzzle.motif, game.winding.frame.width)
  prove width == 3 * motif.column_count and motif.rows.size == game.winding.frame.row_count
  prove every row in 0..strands.size {
    every x in 0..width {
      is_right(strands, motif, row, x) == (shown_at(game, row, x) == motif.dye_at(row, x))
    }
  }

  prove every row in 0..strands.size {
    matches_in(game, row) == range_list(0, width).count(x => is_right(strands, motif, row, x))
  }

  prove range_list(0, strands.size).sum(row => matches_in(game, row))
    == range_list(0, strands.size)
      .sum(row => range_list(0, width).count(x => is_right(strands, motif, row, x)))
  prove every row in 0..strands.size {
    shows_motif(game, row) == every x in 0..width { is_right(strands, motif, row, x) }
  }

  prove if not game.winding.is_finished() { not is_right(strands, motif, strands.size, 0) }
}
