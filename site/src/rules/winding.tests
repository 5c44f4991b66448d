import ./samples { at, small_frame, wound }

test "with no detours, each turn uses the gap between two rows" {
  winding = wound([at(0, 3), at(9, 6), at(0, 9)])
  expect winding.starts == [3, 15, 27]
  expect winding.used() == 36 and winding.is_finished()
}

test "a detour moves every later row by its extra length" {
  expect wound([at(-4, 0), at(0, 3), at(9, 6), at(0, 9)]).starts == [9, 21, 33]
  expect wound([at(0, 3), at(13, 3), at(9, 6), at(0, 9)]).starts == [3, 21, 33]
}

test "the thread reaches the nearest peg along each line" {
  expect wound([]).reachable() == [at(0, 3), at(-4, 0), at(-4, 3)]
  expect wound([at(-4, 3)]).reachable() == [at(0, 3), at(-8, 0), at(-4, 0), at(-4, 9)]
}

test "each kind of wrong move is refused, with its reason" {
  expect wound([at(13, 3)]) fails Refusal.out_of_turn
  expect wound([at(0, 9)]) fails Refusal.out_of_turn
  expect wound([at(-4, 3), at(-4, 6)]) fails Refusal.out_of_turn
  expect wound([at(-4, 9)]) fails Refusal.crooked
  expect wound([at(-8, 0)]) fails Refusal.blocked
  expect wound([at(-4, 3), at(0, 3), at(9, 6), at(-4, 3)]) fails Refusal.taken
  expect wound([at(0, 3), at(9, 6), at(0, 9), at(9, 12)]) fails Refusal.finished
}
