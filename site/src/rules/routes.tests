import ./frame { Frame }
import ./samples { all_starts, at, wound }

test "the shortest route goes round only if it has to" {
  expect shortest(wound([])) == [at(0, 3)]
  expect shortest(wound([at(-4, 0), at(-8, 0)])) == [at(-4, 3), at(0, 3)]
}

test "a dead end has no route" { expect shortest(wound([at(-4, 3), at(-4, 9)])) is none }

test "routes of one length are all found" {
  expect all_arriving_at(wound([]), 9) == [[at(-4, 0), at(0, 3)], [at(-4, 3), at(0, 3)]]
  expect all_arriving_at(wound([]), 10).is_empty()
}

test "a budget is spent on side pegs, and a search stops where it runs out" {
  var budget = Budget.tries(1)
  expect some_arriving_at(wound([]), 9, edit budget) == [[at(-4, 0), at(0, 3)]]
  expect budget == :tries(0) and some_arriving_at(wound([]), 9, edit budget).is_empty()
  expect some_arriving_at(wound([]), 3, edit budget) == [[at(0, 3)]]
}

type Hole = Int where 0 <= it < 9

test "both searches agree with trying every route" (holes: List<Hole>, first_move: u8) {
  var side_pegs = List<Peg>()
  for hole in Set.of(holes) { side_pegs.push(at(-4 - 4 * (hole % 3), 3 * (hole / 3))) }
  side_pegs.truncate(6)
  start = Winding(Frame { width: 9, row_count: 1, side_pegs })
  choices = start.reachable()
  peg = choices[first_move % choices.size]
  winding = if peg == start.goal() { start } else { led_to(start, peg) }

  lengths = all_starts(winding, 0)
  expect shortest(winding).map(route => led_along(winding, route).starts[0]) == lengths.min()
  for length in 0..30 {
    expect all_arriving_at(winding, length).size == lengths.count(it => it == length)
  }
}
