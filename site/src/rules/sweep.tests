import random
import ./dyer { Difficulty }
import ./frame { Frame }
import ./samples { all_starts, at, drawn, wound }

test "a length can be made only over free pegs" {
  expect can_arrive_at(wound([]), 9) and not can_arrive_at(wound([]), 10)

  // From (-4, 3), the ways are 4, 3 + 5 and 5 + 4 + 5 long. The last two need (-4, 0).
  expect [9, 13, 19].all(start => can_arrive_at(wound([at(-4, 3)]), start))
  expect can_arrive_at(wound([at(-4, 0), at(-4, 3)]), 7 + 4)
  expect not can_arrive_at(wound([at(-4, 0), at(-4, 3)]), 7 + each(8, 14))
}

test "the sweep agrees with trying every route, at every length" (seed: u32) {
  set_time_limit(120s)
  var rng = random.new(seed), side_pegs = List<Peg>()
  for x in [-12, -8, -4, 13, 17, 21] {
    var lines: List<Int> = [0, 1, 2, 3]
    rng.shuffle(edit lines)
    for line in lines[..1 + rng.below(3)] { side_pegs.push(at(x, 3 * line)) }
  }

  var winding = Winding(Frame { width: 9, row_count: 3, side_pegs })
  while rng.choice(winding.reachable()) is some(peg) {
    starts = Set.of(all_starts(winding, winding.next_row()))
    for start in winding.used() - 1..winding.used() + 70 {
      expect can_arrive_at(winding, start) == starts.has(start)
    }

    winding.lead(
      if rng.chance(0.4) and winding.reachable().has(winding.goal()) { winding.goal() } else { peg }
    )
  }
}

test "the dyer's turns can all be made, on a frame of the largest size" (
  level: Difficulty,
  seed: u32,
) {
  set_time_limit(120s)
  solution = drawn(13, 1, level, seed).puzzle().solution
  var winding = Winding(solution.frame)
  while not winding.is_finished() {
    expect can_arrive_at(winding, solution.starts[winding.next_row()])
    winding.lead(solution.stops[winding.stops.size].peg)
  }
}
