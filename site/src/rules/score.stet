// The score compares the motif with the strands that cross the picture area, unit by unit.
import ./game { Game }
import ./motif { Motif }
import ./thread { Dye }

// The colors that a wound row shows, from left to right.
pub fn strand(game: Game, row: Int) -> List<Dye> {
  require 0 <= row < game.winding.starts.size

  // A strand is an unbroken piece of the thread, which is turned round in every other row.
  spec start = game.winding.starts[row]
  spec piece = game.puzzle.thread.units[start..start + game.winding.frame.width]
  claim if row % 2 == 0 { result == piece } else { result == piece.reversed() }

  List.filled_by(game.winding.frame.width, x => shown_at(game, row, x))
}

fn shown_at(game: Game, row: Int, x: Int) -> Dye {
  game.puzzle.thread.units[game.winding.starts[row] + game.winding.frame.units_before(row, x)]
}

// How many units of a row have the motif's color.
fn matches_in(game: Game, row: Int) -> Int {
  require 0 <= row < game.winding.starts.size
  claim result == range_list(0, game.winding.frame.width)
    .count(x => shown_at(game, row, x) == game.puzzle.motif.dye_at(row, x))
  claim 0 <= result <= game.winding.frame.width
  claim (result == game.winding.frame.width) == shows_motif(game, row)

  var count = 0
  for x in 0..game.winding.frame.width {
    if shown_at(game, row, x) == game.puzzle.motif.dye_at(row, x) { count += 1 }
  }

  count
}

pub fn is_lined_up(game: Game, row: Int) -> Bool {
  claim result == (0 <= row < game.winding.starts.size and shows_motif(game, row))

  0 <= row < game.winding.starts.size and matches_in(game, row) == game.winding.frame.width
}

pub fn rows_lined_up(game: Game) -> Int {
  claim result == range_list(0, game.winding.starts.size).count(row => shows_motif(game, row))

  var count = 0
  for row in 0..game.winding.starts.size {
    if is_lined_up(game, row) { count += 1 }
  }

  count
}

// The strands of the rows that are wound so far.
pub fn wound_strands(game: Game) -> List<List<Dye>> {
  claim result.size == game.winding.starts.size
  claim every row, shown in result { shown == strand(game, row) }

  List.filled_by(game.winding.starts.size, row => strand(game, row))
}

// The match, which says how much of the motif is there.
pub fn percent(game: Game) -> Int {
  spec rows_wound = game.winding.starts.size

  // Only the strands that cross the picture count.
  claim result == share_right(wound_strands(game), game.puzzle.motif)
  claim 0 <= result <= 100

  // Nothing is earned until a row is wound, however much thread is on the side pegs.
  claim if rows_wound == 0 { result == 0 }
  claim (result == 100)
    == (game.winding.is_finished() and (every row in 0..rows_wound { shows_motif(game, row) }))

  strands = wound_strands(game)
  proof judges_the_strands(game, strands)
  percent_of(strands, game.puzzle.motif)
}

// The match that some strands earn as a motif's first rows.
pub fn percent_of(strands: [List<Dye>], motif: Motif) -> Int {
  require strands.size <= motif.rows.size and strands.all(it => it.size == motif.width())
  claim result == share_right(strands, motif)
  claim 0 <= result <= 100
  claim (result == 100) == is_flawless(strands, motif)
  claim if strands.is_empty() { result == 0 }

  // Bare ground earns nothing: a flawed picture only scores if some of its dye is in place.
  claim if 0 < result < 100 {
    any row in 0..strands.size { has_dye_in_place(strands, motif, row) }
  }

  var counted = 0, right = 0
  for row in 0..motif.rows.size {
    invariant counted == range_list(0, row).sum(done => counted_in(strands, motif, done))
    invariant right == range_list(0, row).sum(done => right_in(strands, motif, done))
    invariant 0 <= right <= counted
    invariant if row <= strands.size {
      (right == counted) == (every done in 0..row { is_all_right(strands, motif, done) })
    }

    invariant right == 0 or (any done in 0..row { has_dye_in_place(strands, motif, done) })

    tally = tally_row(strands, motif, row)
    counted += tally.counted
    right += tally.right
  }

  is_finished = strands.size == motif.rows.size
  if counted == 0 {
    return if is_finished { 100 } else { 0 }
  }

  share = 100 * right / counted
  if is_finished { share } else { min(share, 99) }
}

data Tally { counted: Int, right: Int }

fn tally_row(strands: [List<Dye>], motif: Motif, row: Int) -> Tally {
  require 0 <= row < motif.rows.size and strands.all(it => it.size == motif.width())
  claim result.counted == counted_in(strands, motif, row)
  claim result.right == right_in(strands, motif, row)
  claim 0 <= result.right <= result.counted
  claim if row < strands.size {
    (result.right == result.counted) == is_all_right(strands, motif, row)
  }

  claim result.right == 0 or has_dye_in_place(strands, motif, row)

  var counted = 0, right = 0
  for x in 0..motif.width() {
    invariant counted == range_list(0, x).count(it => is_counted(strands, motif, row, it))
    invariant right == range_list(0, x)
      .count(it => is_counted(strands, motif, row, it) and is_right(strands, motif, row, it))
    invariant 0 <= right <= counted
    invariant if row < strands.size {
      (right == counted) == (every done in 0..x { is_right(strands, motif, row, done) })
    }

    invariant right == 0 or has_dye_in_place(strands, motif, row)

    wanted = motif.dye_at(row, x)
    shown = if row < strands.size { strands[row][x] } else { Dye.undyed }
    prove is_counted(strands, motif, row, x) == (wanted != :undyed or shown != :undyed)
    if wanted == :undyed and shown == :undyed { continue }
    counted += 1
    if shown == wanted { right += 1 }
  }

  Tally { counted, right }
}

spec fn shows_motif(game: Game, row: Int) -> Bool {
  every x in 0..game.winding.frame.width {
    shown_at(game, row, x) == game.puzzle.motif.dye_at(row, x)
  }
}

// It doesn't matter which side pegs are used: detours as long as the dyer's earn full marks.
pub proof fn any_detours_of_the_right_length_win(game: Game) {
  require game.winding.starts == game.puzzle.solution.starts
  claim percent(game) == 100
}

// The spec functions from here on judge some strands by a motif, whose cells are 3 units wide. They
// share no code with the score.
spec fn is_counted(strands: [List<Dye>], motif: Motif, row: Int, x: Int) -> Bool {
  (motif.rows.get(row)?.get(x / 3) is some(wanted) and wanted != :undyed)
    or (strands.get(row)?.get(x) is some(shown) and shown != :undyed)
}

spec fn is_right(strands: [List<Dye>], motif: Motif, row: Int, x: Int) -> Bool {
  strands.get(row)?.get(x) == motif.rows.get(row)?.get(x / 3)
}

spec fn is_all_right(strands: [List<Dye>], motif: Motif, row: Int) -> Bool {
  every x in 0..3 * motif.column_count { is_right(strands, motif, row, x) }
}

spec fn has_dye_in_place(strands: [List<Dye>], motif: Motif, row: Int) -> Bool {
  shown = strands.get(row) else return false
  any x, dye in shown { dye != :undyed and motif.rows.get(row)?.get(x / 3) == dye }
}

spec fn counted_in(strands: [List<Dye>], motif: Motif, row: Int) -> Int {
  range_list(0, 3 * motif.column_count).count(x => is_counted(strands, motif, row, x))
}

spec fn right_in(strands: [List<Dye>], motif: Motif, row: Int) -> Int {
  range_list(0, 3 * motif.column_count)
    .count(x => is_counted(strands, motif, row, x) and is_right(strands, motif, row, x))
}

pub spec fn is_flawless(strands: [List<Dye>], motif: Motif) -> Bool {
  every row in 0..motif.rows.size { is_all_right(strands, motif, row) }
}

pub spec fn share_right(strands: [List<Dye>], motif: Motif) -> Int {
  counted = range_list(0, motif.rows.size).sum(row => counted_in(strands, motif, row))
  right = range_list(0, motif.rows.size).sum(row => right_in(strands, motif, row))
  if strands.size == motif.rows.size {
    if counted == 0 { 100 } else { 100 * right / counted }
  } else {
    if counted == 0 { 0 } else { min(100 * right / counted, 99) }
  }
}

// A game's strands are flawless just when all of its rows are wound and lined up.
proof fn judges_the_strands(game: Game, strands: [List<Dye>]) {
  require strands.size == game.winding.starts.size
  require every row, shown in strands { shown == strand(game, row) }
  claim is_flawless(strands, game.puzzle.motif)
    == (game.winding.is_finished() and (every row in 0..strands.size { shows_motif(game, row) }))

  (motif, width) = (game.puzzle.motif, game.winding.frame.width)
  prove width == 3 * motif.column_count and motif.rows.size == game.winding.frame.row_count
  prove every row in 0..strands.size {
    every x in 0..width {
      is_right(strands, motif, row, x) == (shown_at(game, row, x) == motif.dye_at(row, x))
    }
  }

  prove every row in 0..strands.size {
    shows_motif(game, row) == every x in 0..width { is_right(strands, motif, row, x) }
  }

  prove if not game.winding.is_finished() { not is_right(strands, motif, strands.size, 0) }
}
