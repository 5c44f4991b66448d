// Whether a turn can have some length. After many short turns a row may ask for over a hundred
// units, and trying every route to that takes minutes. So this sweeps down the frame, and takes or
// leaves each stretch between two pegs. Choices that leave the same loose ends are followed as one.
import ./peg { Peg, span }
import ./winding { Winding }

// The stretches that have been taken make pieces of a route. For each peg that ends a piece, this
// has the index of the peg at its other end. A peg with no stretch has its own index.
type Ends = List<Int>

// This marks a peg that can take no more stretches.
const closed = -1

// Whether any route starts the next row when exactly `start` units of thread have been used.
pub fn can_arrive_at(winding: Winding, start: Int) -> Bool {
  (frame, wanted) = (winding.frame, start - winding.used())
  free = frame.pegs_for(winding.next_row()).filter(peg => not winding.holds(peg))
  pegs = (free + [winding.tip()]).sorted_by(peg => (peg.y, peg.x))

  // The route's two ends begin as one piece, so a whole route closes a loop.
  var at_first: Ends = List.filled_by(pegs.size, i => i)
  at_first.swap(index_of(pegs, winding.tip()), index_of(pegs, winding.goal()))
  var lengths = Map<Ends, Set<Int>>()
  lengths[at_first] = Set.of([0])
  for from in 0..pegs.size {
    for to in from + 1..pegs.size {
      step = span(pegs[from], pegs[to]) else continue
      if frame.side_pegs.any(peg => peg.is_between(pegs[from], pegs[to])) { continue }
      for ends, sums in copy lengths {
        if ends[from] == to {
          if ends_count(ends) == 2 and sums.has(wanted - step) { return true }
        } else if ends[from] != closed and ends[to] != closed {
          edit longer = lengths.get_or_insert(joined(ends, from, to), Set<Int>())
          for sum in sums {
            if sum + step <= wanted { longer.add(sum + step) }
          }
        }
      }
    }

    lengths = swept_past(lengths, from)
  }

  false
}

fn index_of(pegs: [Peg], peg: Peg) -> Int {
  pegs.find(peg) else panic("a route's end was left out")
}

fn ends_count(ends: Ends) -> Int {
  List.filled_by(ends.size, i => ends[i] != i and ends[i] != closed).count(it => it)
}

// Takes the stretch between two pegs, which makes one piece of theirs.
fn joined(ends: Ends, from: Int, to: Int) -> Ends {
  var next = ends
  (next[from], next[to]) = (closed, closed)
  (next[ends[from]], next[ends[to]]) = (ends[to], ends[from])
  next
}

// A peg has no stretches left to choose, so a piece that ends there leads nowhere.
fn swept_past(lengths: Map<Ends, Set<Int>>, peg: Int) -> Map<Ends, Set<Int>> {
  var kept = Map<Ends, Set<Int>>()
  for ends, sums in lengths {
    if sums.is_empty() or (ends[peg] != peg and ends[peg] != closed) { continue }
    var next = ends
    next[peg] = closed
    edit merged = kept.get_or_insert(next, Set<Int>())
    for sum in sums { merged.add(sum) }
  }

  kept
}
