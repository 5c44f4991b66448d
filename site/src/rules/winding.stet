// A winding is the way that a thread has been led round a frame. It knows lengths, and no colors.
import ./frame { Frame, knot }
import ./peg { Peg, is_distance, is_on_a_line, row_gap, runs_through, span }

// `along` is the length of thread from the knot to this peg.
pub data Stop { peg: Peg, along: Int }

pub type Refusal = finished | out_of_turn | crooked | taken | blocked | out_of_thread

// `starts` has the length of thread from the knot to the start of each row that's been crossed.
pub type Winding {
  pub readonly frame: Frame,
  pub readonly stops: List<Stop>,
  pub readonly starts: List<Int>,
}
  claim @stops.size > 0 and @stops[0] == Stop { peg: knot, along: 0 }
  // Every stretch of thread uses its true length.
  claim every i in 1..@stops.size {
    is_distance(@stops[i - 1].peg, @stops[i].peg, @stops[i].along - @stops[i - 1].along)
  }
  // No peg holds the thread twice.
  claim every later in 0..@stops.size {
    every earlier in 0..later { @stops[earlier].peg != @stops[later].peg }
  }
  // Each row starts where the thread really reaches its first peg, and ends one width later.
  claim every row, start in @starts { @stops.has(Stop { peg: @frame.entry(row), along: start }) }
  claim every row, start in @starts {
    any stop in @stops {
      stop.peg == @frame.exit(row) and stop.along == start + @frame.width
    }
  }
  // The rows lie one after another along the thread, and never overlap.
  claim @starts.size <= @frame.row_count
  claim every later in 0..@starts.size {
    every earlier in 0..later { @starts[earlier] + @frame.width <= @starts[later] }
  }
  claim every start in @starts { 0 <= start <= @stops[@stops.size - 1].along - @frame.width }
  claim every stop in @stops { stop.along >= 0 }
  // The end pegs of the rows that are still to be wound are free.
  claim every stop in @stops {
    stop.peg.x < 0 or stop.peg.x > @frame.width or stop.peg.y <= row_gap * @starts.size
  }
  // The thread keeps to the grid's lines, and never runs through a side peg.
  claim every i in 1..@stops.size { is_clear(@frame, @stops[i - 1].peg, @stops[i].peg) }
  // Nor does it run through a peg at the picture's edge, though no move is checked for that.
  claim every i in 1..@stops.size { misses_edge_pegs(@frame, @stops[i - 1].peg, @stops[i].peg) }
  // The rows are the only stretches in the picture, so none that lies there goes unscored.
  claim every i in 1..@stops.size {
    enters_picture(@frame, @stops[i - 1].peg, @stops[i].peg) == @starts.has(@stops[i - 1].along)
  }
  // The thread ends just above the next row's first peg, or at a side peg on that side.
  claim is_side_peg_for(@frame, @starts.size, @stops[@stops.size - 1].peg)
    or is_above_entry(@frame, @starts.size, @stops[@stops.size - 1].peg)

pub spec fn is_clear(frame: Frame, from: Peg, to: Peg) -> Bool {
  is_on_a_line(from, to) and (every peg in frame.side_pegs { not runs_through(from, to, peg) })
}

pub spec fn is_side_peg_for(frame: Frame, row: Int, peg: Peg) -> Bool {
  frame.side_pegs.has(peg) and if row % 2 == 0 { peg.x < 0 } else { peg.x > frame.width }
}

spec fn is_above_entry(frame: Frame, row: Int, peg: Peg) -> Bool {
  peg.y == row_gap * row and peg.x == if row % 2 == 0 { 0 } else { frame.width }
}

spec fn misses_edge_pegs(frame: Frame, from: Peg, to: Peg) -> Bool {
  every peg: Peg {
    if (peg.x == 0 or peg.x == frame.width) and peg.y % row_gap == 0 {
      not runs_through(from, to, peg)
    }
  }
}

spec fn enters_picture(frame: Frame, from: Peg, to: Peg) -> Bool {
  max(from.x, to.x) > 0 and min(from.x, to.x) < frame.width
}

pub fn Winding.new(take frame: Frame) -> Winding {
  claim result.frame == frame and result.used() == 0 and result.starts.is_empty()

  Winding { frame, stops: [Stop { peg: knot, along: 0 }], starts: [] }
}

// The last peg that the thread was led to.
pub fn Winding.tip(self) -> Peg { @stops[@stops.size - 1].peg }

pub fn Winding.used(self) -> Int { @stops[@stops.size - 1].along }

pub fn Winding.next_row(self) -> Int { @starts.size }

// The peg at which the next row starts.
pub fn Winding.goal(self) -> Peg { @frame.entry(@next_row()) }

pub fn Winding.is_finished(self) -> Bool { @starts.size == @frame.row_count }

pub fn Winding.holds(self, peg: Peg) -> Bool { @stops.any(stop => stop.peg == peg) }

// Says why the thread can't go to a peg next, or returns none if it can.
pub fn Winding.refusal(self, peg: Peg) -> Refusal? {
  // It may go to the next row's first peg or a side peg on that side, if that's free and in sight.
  spec is_in_turn = peg == @goal() or is_side_peg_for(@frame, @starts.size, peg)
  claim (result is none)
    == (not @is_finished() and is_in_turn and not @holds(peg) and is_clear(@frame, @tip(), peg))

  tip = @tip()
  if @is_finished() { return :finished }
  if peg != @goal() and not @frame.is_beside(@next_row(), peg) { return :out_of_turn }
  if peg != @goal() and not @frame.side_pegs.has(peg) { return :out_of_turn }
  if span(tip, peg) is none { return :crooked }
  if @holds(peg) { return :taken }
  if @frame.side_pegs.any(other => other.is_between(tip, peg)) { return :blocked }
  none
}

pub fn Winding.reachable(self) -> List<Peg> {
  claim every peg: Peg { result.has(peg) == (@refusal(peg) is none) }

  @frame.pegs_for(@next_row()).filter(peg => @refusal(peg) is none)
}

// Leads the thread to a peg. From the first peg of a row, it goes straight on across the picture.
pub fn Winding.lead(edit self, peg: Peg) {
  claim fails == (old @refusal(peg) is not none)
  claim if fails { identical(self, old self) }
  claim identical(@frame, old @frame)
  claim @stops[..old @stops.size] == old @stops and @starts[..old @starts.size] == old @starts
  claim if succeeds { @stops[old @stops.size].peg == peg }

  // A detour stays beside the picture and adds no strand to it.
  claim if succeeds and peg != old @goal() {
    (peg.x < 0 or peg.x > @frame.width) and @starts == old @starts
  }

  if @refusal(peg) is some(reason) { fail reason }
  along = @used() + (span(@tip(), peg) else panic("a crooked stretch was allowed"))
  row = @next_row()
  @stops.push(Stop { peg, along })
  if peg == @frame.entry(row) {
    @stops.push(Stop { peg: @frame.exit(row), along: along + @frame.width })
    @starts.push(along)
  }
}
