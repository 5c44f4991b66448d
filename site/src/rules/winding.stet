// A winding is the way that a thread has been led round a frame. It knows lengths, and no colors.
import ./frame { Frame, knot }
import ./peg { Peg, is_distance, row_gap, span }

// `along` is the length of thread from the knot to this peg.
pub data Stop { peg: Peg, along: Int }

pub type Refusal = finished | out_of_turn | crooked | taken | blocked | out_of_thread

// `starts` has the length of thread from the knot to the start of each row that's been crossed.
pub type Winding {
  pub readonly frame: Frame,
  pub readonly stops: List<Stop>,
  pub readonly starts: List<Int>,
}
  claim @stops.size > 0 and @stops[0] == Stop { peg: knot, along: 0 }
  // Every stretch of thread uses its true length.
  claim every i in 1..@stops.size {
    is_distance(@stops[i - 1].peg, @stops[i].peg, @stops[i].along - @stops[i - 1].along)
  }
  // No peg holds the thread twice.
  claim every later in 0..@stops.size {
    every earlier in 0..later { @stops[earlier].peg != @stops[later].peg }
  }
  // Each row starts where the thread really reaches its first peg, and ends one width later.
  claim every row, start in @starts { @stops.has(Stop { peg: @frame.entry(row), along: start }) }
  claim every row, start in @starts {
    any stop in @stops {
      stop.peg == @frame.exit(row) and stop.along == start + @frame.width
    }
  }
  // The rows lie one after another along the thread, and never overlap.
  claim @starts.size <= @frame.row_count
  claim every later in 0..@starts.size {
    every earlier in 0..later { @starts[earlier] + @frame.width <= @starts[later] }
  }
  claim every start in @starts { 0 <= start <= @stops[@stops.size - 1].along - @frame.width }
  claim every stop in @stops { stop.along >= 0 }
  // The end pegs of the rows that are still to be wound are free.
  claim every stop in @stops {
    stop.peg.x < 0 or stop.peg.x > @frame.width or stop.peg.y <= row_gap * @starts.size
  }

pub fn Winding.new(take frame: Frame) -> Winding {
  claim result.frame == frame and result.used() == 0 and result.starts.is_empty()

  Winding { frame, stops: [Stop { peg: knot, along: 0 }], starts: [] }
}

// The last peg that the thread was led to.
pub fn Winding.tip(self) -> Peg { @stops[@stops.size - 1].peg }

pub fn Winding.used(self) -> Int { @stops[@stops.size - 1].along }

pub fn Winding.next_row(self) -> Int { @starts.size }

// The peg at which the next row starts.
pub fn Winding.goal(self) -> Peg { @frame.entry(@next_row()) }

pub fn Winding.is_finished(self) -> Bool { @starts.size == @frame.row_count }

pub fn Winding.holds(self, peg: Peg) -> Bool { @stops.any(stop => stop.peg == peg) }

// Says why the thread can't go to a peg next, or returns none if it can.
pub fn Winding.refusal(self, peg: Peg) -> Refusal? {
  tip = @tip()
  if @is_finished() { return :finished }
  if peg != @goal() and not @frame.is_beside(@next_row(), peg) { return :out_of_turn }
  if peg != @goal() and not @frame.side_pegs.has(peg) { return :out_of_turn }
  if span(tip, peg) is none { return :crooked }
  if @holds(peg) { return :taken }
  if @frame.side_pegs.any(other => other.is_between(tip, peg)) { return :blocked }
  none
}

pub fn Winding.reachable(self) -> List<Peg> {
  @frame.pegs_for(@next_row()).filter(peg => @refusal(peg) is none)
}

// Leads the thread to a peg. From the first peg of a row, it goes straight on across the picture.
pub fn Winding.lead(edit self, peg: Peg) {
  claim fails == (old @refusal(peg) is not none)
  claim if fails { identical(self, old self) }
  claim identical(@frame, old @frame)
  claim @stops[..old @stops.size] == old @stops and @starts[..old @starts.size] == old @starts
  claim if succeeds { @stops[old @stops.size].peg == peg }

  // A detour stays beside the picture and adds no strand to it.
  claim if succeeds and peg != old @goal() {
    (peg.x < 0 or peg.x > @frame.width) and @starts == old @starts
  }

  if @refusal(peg) is some(reason) { fail reason }
  along = @used() + (span(@tip(), peg) else panic("a crooked stretch was allowed"))
  row = @next_row()
  @stops.push(Stop { peg, along })
  if peg == @frame.entry(row) {
    @stops.push(Stop { peg: @frame.exit(row), along: along + @frame.width })
    @starts.push(along)
  }
}
