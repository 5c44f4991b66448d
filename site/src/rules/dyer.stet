// The dyer makes a puzzle for any motif: sets out pegs, winds round them at random, dyes the
// thread where it lies, and pulls out most of the pegs that weren't needed.
import random { Rng }
import ./frame { Frame }
import ./motif { Motif }
import ./peg { Peg, column_gap, row_gap }
import ./puzzle { Puzzle }
import ./routes
import ./winding { Winding, led_along, led_to }

// `reach` is the number of columns of side pegs. A detour wanders for up to `steps` pegs before
// it heads for its row, and uses at most `longest` units of thread.
pub table Difficulty | label: Str | reach: Int | steps: Int | longest: Int {
  gentle             | "Gentle"   | 2          | 2          | 18
  steady             | "Steady"   | 3          | 3          | 24
  knotty             | "Knotty"   | 3          | 4          | 30
}

const peg_density = 0.78
const spare_peg_chance = 0.2

// The same motif, difficulty and seed always give the same puzzle.
pub fn make_puzzle(motif: Motif, difficulty: Difficulty, seed: Int) -> Puzzle {
  claim result.motif == motif

  var rng = random.new(seed)
  crowded = scatter_pegs(motif, difficulty.reach, edit rng)
  var winding = Winding(crowded), moves = List<Peg>()
  while not winding.is_finished() {
    route = choose_detour(winding, difficulty, edit rng)
    winding = led_along(winding, route)
    moves.extend(route)
  }

  // Pulling out a peg that holds no thread can't spoil the winding.
  side_pegs = crowded.side_pegs.filter(peg => moves.has(peg) or rng.chance(spare_peg_chance))
  Puzzle.dye(motif, led_along(Winding(Frame { ..crowded, side_pegs }), moves))
}

fn scatter_pegs(motif: Motif, reach: Int, edit rng: Rng) -> Frame {
  width = motif.width()
  var side_pegs = List<Peg>()
  for line in 0..=motif.rows.size + 1 {
    for column in 1..=reach {
      for x in [-column * column_gap, width + column * column_gap] {
        if rng.chance(peg_density) { side_pegs.push(Peg { x, y: line * row_gap }) }
      }
    }
  }

  Frame { width, row_count: motif.rows.size, side_pegs }
}

// Wanders from peg to peg for as long as the row can still be reached on a random allowance.
fn choose_detour(start: Winding, difficulty: Difficulty, edit rng: Rng) -> List<Peg> {
  latest_start = start.used() + difficulty.longest - rng.below(difficulty.longest / 2)
  var winding = start, route = List<Peg>()
  for _ in 0..difficulty.steps {
    var pegs = winding.reachable().filter(peg => peg != start.goal())
    rng.shuffle(edit pegs)
    peg = pegs.first_where(it => can_arrive_by(led_to(copy winding, it), latest_start)) else break
    winding = led_to(winding, peg)
    route.push(peg)
  }

  route + (routes.shortest(winding) else panic("the dyer wandered into a dead end"))
}

fn can_arrive_by(winding: Winding, latest_start: Int) -> Bool {
  route = routes.shortest(winding) else return false
  led_along(winding, route).starts[winding.next_row()] <= latest_start
}
