// A line is the chalk for one row's turn. It keeps to the frame as thread does, but knows nothing
// of the thread or of other lines.
import ./frame { Frame }
import ./peg { Peg, span }
import ./winding { Refusal, is_clear, is_side_peg_for, refusal_in_turn }

// `pegs` has the ones that were chosen, which leaves out the turn's start.
pub type Line { pub readonly frame: Frame, pub readonly row: Int, pub readonly pegs: List<Peg> }
  // It keeps to the side pegs on its row's side, unless it ends at that row's first peg.
  claim every i, peg in @pegs {
    is_side_peg_for(@frame, @row, peg) or (peg == @frame.entry(@row) and i == @pegs.size - 1)
  }

// Chalks a row's turn round some pegs, as far as the first that the rules refuse.
pub fn Line.replay(take frame: Frame, row: Int, pegs: [Peg]) -> Line {
  claim result.frame == frame and result.row == row

  // No saved move is lost, unless it or one before it isn't allowed.
  claim result.pegs.is_prefix_of(pegs)
  claim if pegs.get(result.pegs.size) is some(peg) { not result.allows(peg) }

  var line = Line { frame, row, pegs: [] }
  for peg in pegs {
    if line.refusal(peg) is not none { break }
    line.pegs.push(peg)
  }

  line
}

pub fn Line.start(self) -> Peg { @frame.turn_start(@row) }

pub fn Line.goal(self) -> Peg { @frame.entry(@row) }

pub fn Line.tip(self) -> Peg { @pegs.last() else @start() }

pub fn Line.holds(self, peg: Peg) -> Bool { peg == @start() or @pegs.has(peg) }

pub fn Line.length(self) -> Int {
  claim result == length_of(@start(), @pegs)

  var length = 0, from = @start()
  for at, peg in @pegs {
    invariant length == length_of(@start(), @pegs[..at])
      and from == (@pegs[..at].last() else @start())

    length += span(from, peg) else panic("a crooked stretch was chalked")
    from = peg
  }

  length
}

pub spec fn length_of(start: Peg, pegs: [Peg]) -> Int {
  last = pegs.last() else return 0
  rest = pegs[..pegs.size - 1]
  length_of(start, rest) + (span(rest.last() else start, last) else 0)
}

// Until it's at its row's first peg, a line may go there or to a peg beside it that's in sight.
pub spec fn Line.allows(self, peg: Peg) -> Bool {
  @tip() != @goal()
    and (peg == @goal() or is_side_peg_for(@frame, @row, peg))
    and not @pegs.has(peg)
    and is_clear(@frame, @tip(), peg)
}

// Says why the line can't go to a peg next, or returns none if it can.
pub fn Line.refusal(self, peg: Peg) -> Refusal? {
  claim (result is none) == @allows(peg)

  if @tip() == @goal() { return :out_of_turn }
  refusal_in_turn(@frame, @row, @tip(), peg, @pegs.has(peg))
}

pub fn Line.reachable(self) -> List<Peg> {
  claim every peg: Peg { result.has(peg) == @allows(peg) }

  @frame.pegs_for(@row).filter(peg => @refusal(peg) is none)
}

// The pegs that are left if the line is cut back to one that holds it.
pub fn Line.pegs_up_to(self, peg: Peg) -> List<Peg> {
  claim result.is_prefix_of(@pegs)
  claim if peg == @start() { result.is_empty() } else { result.last() == peg }

  if peg == @start() { return [] }
  index = @pegs.find(peg) else panic("a line was cut back to a peg that isn't on it")
  @pegs[..index + 1]
}
