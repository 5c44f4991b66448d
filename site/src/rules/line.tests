import random
import ./book
import ./samples { at, small_frame }
import ./winding { Winding, led_along }

fn chalked(row: Int, pegs: [Peg]) -> Line { Line.replay(small_frame(), row, pegs) }

test "a line is measured from the knot, or from the end of the row before" {
  expect chalked(0, []).length() == 0 and chalked(0, [at(-4, 0), at(0, 3)]).length() == 9
  expect chalked(1, [at(13, 3)]).length() == 4
  expect chalked(2, [at(-4, 3), at(-4, 9), at(0, 9)]).length() == 15
}

test "a line ends at its row's first peg" {
  line = chalked(0, [at(0, 3), at(-4, 3)])
  expect line.pegs == [at(0, 3)] and line.reachable().is_empty()
  expect line.refusal(at(-4, 3)) == :out_of_turn
}

test "a line is cut back to one of its pegs, and rubbed out at its start" {
  line = chalked(2, [at(-4, 3), at(-4, 9), at(0, 9)])
  expect line.pegs_up_to(at(-4, 3)) == [at(-4, 3)] and line.pegs_up_to(at(0, 9)) == line.pegs
  expect line.pegs_up_to(at(0, 6)).is_empty()
}

test "a saved line can be anything, and never causes a panic" (pegs: List<Peg>) {
  expect chalked(each(0..3), pegs).pegs.size <= pegs.size
}

test "a line goes just where thread would if no other turn took a detour, and is as long" (
  seed: u32,
) {
  set_time_limit(120s)
  var rng = random.new(seed)
  frame = book.patterns[rng.below(book.patterns.size)].puzzle().solution.frame
  row = rng.below(frame.row_count)
  before = led_along(Winding(frame), List.filled_by(row, it => frame.entry(it)))
  var line = Line.replay(frame, row, []), winding = copy before
  while winding.next_row() == row {
    expect line.tip() == winding.tip() and line.length() == winding.used() - before.used()
    for peg in frame.pegs() { expect line.refusal(peg) == winding.refusal(peg) }
    expect line.reachable() == winding.reachable()
    peg = rng.choice(line.reachable()) else return
    line = Line.replay(frame, row, line.pegs + [peg])
    winding.lead(peg)
  }

  expect line.length() == winding.starts[row] - before.used()
}
