// A winding is the way that a thread has been led round a frame. It knows lengths, and no colors.
import ./frame { Frame, knot }
import ./peg { Peg, is_distance, is_on_a_line, row_gap, runs_through, span }

// `along` is the length of thread from the knot to this peg.
pub data Stop { peg: Peg, along: Int }

pub type Refusal = finished | out_of_turn | crooked | taken | blocked | out_of_thread

// `starts` has the length of thread from the knot to the start of each row that's been crossed.
pub type Winding {
  pub readonly frame: Frame,
  pub readonly stops: List<Stop>,
  pub readonly starts: List<Int>,
}
  claim @stops.size > 0 and @stops[0] == Stop { peg: knot, along: 0 }
  // Every stretch of thread uses its true length.
  claim every i in 1..@stops.size {
    is_distance(@stops[i - 1].peg, @stops[i].peg, @stops[i].along - @stops[i - 1].along)
  }
  // No peg holds the thread twice.
  claim every later in 0..@stops.size {
    every earlier in 0..later { @stops[earlier].peg != @stops[later].peg }
  }
  // Each row starts where the thread really reaches its first peg, and ends one width later.
  claim every row, start in @starts { @stops.has(Stop { peg: @frame.entry(row), along: start }) }
  claim every row, start in @starts {
    any stop in @stops {
      stop.peg == @frame.exit(row) and stop.along == start + @frame.width
    }
  }
  // The rows lie one after another along the thread, and never overlap.
  claim @starts.size <= @frame.row_count
  claim every later in 0..@starts.size {
    every earlier in 0..later { @starts[earlier] + @frame.width <= @starts[later] }
  }
  claim every start in @starts { 0 <= start <= @stops[@stops.size - 1].along - @frame.width }
  claim every stop in @stops { stop.along >= 0 }
  // The end pegs of the rows that are still to be wound are free.
  claim every stop in @stops {
    stop.peg.x < 0 or stop.peg.x > @frame.width or stop.peg.y <= row_gap * @starts.size
  }
  // The thread keeps to the grid's lines, and never runs through a side peg.
  claim every i in 1..@stops.size { is_clear(@frame, @stops[i - 1].peg, @stops[i].peg) }
  // Nor does it run through a peg at the picture's edge, though no move is checked for that.
  claim every i in 1..@stops.size { misses_edge_pegs(@frame, @stops[i - 1].peg, @stops[i].peg) }
  // The rows are the only stretches in the picture, so none that lies there goes unscored.
  claim every i in 1..@stops.size {
    enters_picture(@frame, @stops[i - 1].peg, @stops[i].peg) == @starts.has(@stops[i - 1].along)
  }
  // Between one row and the next, the thread only visits side pegs on that side.
  claim every stop in @stops {
    every row in 0..=@starts.size {
      if is_in_turn(@starts, @frame.width, row, stop.along) {
        is_side_peg_for(@frame, row, stop.peg)
      }
    }
  }
  // A row is one straight stretch.
  claim every stop in @stops {
    every start in @starts { stop.along <= start or stop.along >= start + @frame.width }
  }
  // A finished winding ends with its last row.
  claim if @starts.size == @frame.row_count {
    @stops[@stops.size - 1].along == @starts[@starts.size - 1] + @frame.width
  }
  // The stops are listed in the order that the thread reaches them.
  claim every later in 0..@stops.size {
    every earlier in 0..later { @stops[earlier].along < @stops[later].along }
  }
  // The thread ends just above the next row's first peg, or at a side peg on that side.
  claim is_side_peg_for(@frame, @starts.size, @stops[@stops.size - 1].peg)
    or is_on_edge(@frame, @starts.size, @stops[@stops.size - 1].peg, @starts.size)

pub spec fn is_clear(frame: Frame, from: Peg, to: Peg) -> Bool {
  is_on_a_line(from, to) and (every peg in frame.side_pegs { not runs_through(from, to, peg) })
}

pub spec fn is_side_peg_for(frame: Frame, row: Int, peg: Peg) -> Bool {
  frame.side_pegs.has(peg) and if row % 2 == 0 { peg.x < 0 } else { peg.x > frame.width }
}

// Whether a point on the thread comes after one row, and before the given one.
pub spec fn is_in_turn(starts: [Int], width: Int, row: Int, along: Int) -> Bool {
  turn_start = if starts.get(row - 1) is some(start) { start + width } else { 0 }
  along > turn_start and if starts.get(row) is some(start) { along < start } else { true }
}

// Whether a peg is on the edge where a row starts, and some lines below the knot.
spec fn is_on_edge(frame: Frame, row: Int, peg: Peg, lines_down: Int) -> Bool {
  peg.y == row_gap * lines_down and peg.x == if row % 2 == 0 { 0 } else { frame.width }
}

spec fn misses_edge_pegs(frame: Frame, from: Peg, to: Peg) -> Bool {
  every peg: Peg {
    if (peg.x == 0 or peg.x == frame.width) and peg.y % row_gap == 0 {
      not runs_through(from, to, peg)
    }
  }
}

spec fn enters_picture(frame: Frame, from: Peg, to: Peg) -> Bool {
  max(from.x, to.x) > 0 and min(from.x, to.x) < frame.width
}

pub fn Winding.new(take frame: Frame) -> Winding {
  claim result.frame == frame and result.used() == 0 and result.starts.is_empty()

  Winding { frame, stops: [Stop { peg: knot, along: 0 }], starts: [] }
}

// The last peg that the thread was led to.
pub fn Winding.tip(self) -> Peg { @stops[@stops.size - 1].peg }

pub fn Winding.used(self) -> Int { @stops[@stops.size - 1].along }

pub fn Winding.next_row(self) -> Int { @starts.size }

// The peg at which the next row starts.
pub fn Winding.goal(self) -> Peg { @frame.entry(@next_row()) }

pub fn Winding.is_finished(self) -> Bool { @starts.size == @frame.row_count }

pub fn Winding.holds(self, peg: Peg) -> Bool { @stops.any(stop => stop.peg == peg) }

// The pegs that the thread has been led to on its way into a row, including the row's first.
pub fn Winding.turn(self, row: Int) -> List<Peg> {
  if row > @next_row() { return [] }
  from = if row == 0 { 0 } else { @starts[row - 1] + @frame.width }
  to = @starts.get(row) else @used()
  @stops.filter(stop => from < stop.along <= to).map(stop => stop.peg)
}

// The thread may go to the next row's first peg or one beside that, if it's free and in sight.
pub spec fn Winding.allows(self, peg: Peg) -> Bool {
  row = @starts.size
  row < @frame.row_count
    and (is_on_edge(@frame, row, peg, row + 1) or is_side_peg_for(@frame, row, peg))
    and (every stop in @stops { stop.peg != peg })
    and is_clear(@frame, @tip(), peg)
}

// Says why the thread can't go to a peg next, or returns none if it can.
pub fn Winding.refusal(self, peg: Peg) -> Refusal? {
  claim (result is none) == @allows(peg)

  if @is_finished() { return :finished }
  refusal_in_turn(@frame, @next_row(), @tip(), peg, @holds(peg))
}

// Thread and chalk both go by this, on their way into a row.
pub fn refusal_in_turn(frame: Frame, row: Int, tip: Peg, peg: Peg, is_taken: Bool) -> Refusal? {
  if peg != frame.entry(row) and not frame.is_beside(row, peg) { return :out_of_turn }
  if peg != frame.entry(row) and not frame.side_pegs.has(peg) { return :out_of_turn }
  if span(tip, peg) is none { return :crooked }
  if is_taken { return :taken }
  if frame.side_pegs.any(other => other.is_between(tip, peg)) { return :blocked }
  none
}

pub fn Winding.reachable(self) -> List<Peg> {
  claim every peg: Peg { result.has(peg) == @allows(peg) }

  @frame.pegs_for(@next_row()).filter(peg => @refusal(peg) is none)
}

// Leads the thread to a peg. From the first peg of a row, it goes straight on across the picture.
pub fn Winding.lead(edit self, peg: Peg) {
  claim fails == (old @refusal(peg) is not none)
  claim if fails { identical(self, old self) }
  claim identical(@frame, old @frame)
  claim @stops[..old @stops.size] == old @stops and @starts[..old @starts.size] == old @starts

  // A detour stays beside the picture and adds no strand to it.
  claim if succeeds and peg != old @goal() {
    (peg.x < 0 or peg.x > @frame.width) and @starts == old @starts
  }

  claim if succeeds { is_one_move_on(old self, peg, self) }

  if @refusal(peg) is some(reason) { fail reason }
  along = @used() + (span(@tip(), peg) else panic("a crooked stretch was allowed"))
  row = @next_row()
  @stops.push(Stop { peg, along })
  if peg == @frame.entry(row) {
    @stops.push(Stop { peg: @frame.exit(row), along: along + @frame.width })
    @starts.push(along)
  }
}

// The winding after one more move, which has to be a legal one.
pub fn led_to(take winding: Winding, peg: Peg) -> Winding {
  var next = winding
  next.lead(peg) catch reason { panic("a move that was offered was refused: {reason.name}") }
  next
}

pub fn led_along(take winding: Winding, route: [Peg]) -> Winding {
  var next = winding
  for peg in route { next = led_to(next, peg) }
  next
}

// A move adds one stop, or at a row's first peg, that stop and the whole row.
pub spec fn is_one_move_on(was: Winding, peg: Peg, now: Winding) -> Bool {
  stop = now.stops.get(was.stops.size) else return false
  now.frame == was.frame
    and was.stops.is_prefix_of(now.stops)
    and stop.peg == peg
    and if peg.x < 0 or peg.x > was.frame.width {
      now.stops.size == was.stops.size + 1 and now.starts == was.starts
    } else {
      now.stops.size == was.stops.size + 2 and now.starts == was.starts + [stop.along]
    }
}
