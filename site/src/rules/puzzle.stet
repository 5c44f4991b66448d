// A puzzle is a thread that was dyed while it lay in a winding, as ikat is, and then taken off.
import ./motif { Motif }
import ./thread { Dye, Thread }
import ./winding { Winding }

pub type Puzzle {
  pub readonly motif: Motif,
  pub readonly thread: Thread,
  pub readonly solution: Winding,
}
  claim fits(@motif, @solution)
  claim @solution.used() <= @thread.length()
  // Wound as the dyer wound it, the thread makes the motif.
  claim every row, start in @solution.starts {
    every x in 0..@solution.frame.width {
      @thread.units[start + @solution.frame.units_before(row, x)] == @motif.dye_at(row, x)
    }
  }

fn fits(motif: Motif, winding: Winding) -> Bool {
  winding.is_finished()
    and winding.frame.row_count == motif.rows.size
    and winding.frame.width == motif.width()
}

// Dyes the motif onto the strands that cross the picture, and leaves the detours undyed. A row's
// length of spare thread at the end leaves room for some mistakes.
pub fn Puzzle.dye(take motif: Motif, take solution: Winding) -> Puzzle {
  require fits(motif, solution)
  claim result.motif == motif and result.solution == solution

  length = solution.used() + solution.frame.width
  units = List.filled_by(length, along => dye_for(motif, solution, along))
  Puzzle { motif, thread: Thread(units), solution }
}

fn dye_for(motif: Motif, winding: Winding, along: Int) -> Dye {
  frame = winding.frame
  row = winding.starts.find_where(start => start <= along < start + frame.width) else return :undyed

  // A row is either reversed or not, so the same sum turns a count of units back into an x.
  motif.dye_at(row, frame.units_before(row, along - winding.starts[row]))
}

// How much thread the dyer used on the way into a row, from the end of the one before it.
pub fn Puzzle.turn_length(self, row: Int) -> Int {
  starts = @solution.starts
  if row == 0 { starts[0] } else { starts[row] - starts[row - 1] - @solution.frame.width }
}
