import ./samples { small_puzzle }
import ./thread { bands }

test "the thread carries each row in the direction that it's wound" {
  lengths = bands(small_puzzle().thread.units).map(band => "{band.length}{band.dye.letter}")
  expect lengths.join(" ") == "9. 3i 18. 6m 6. 3i 3o 9."
}

test "a turn's length leaves out the rows" {
  puzzle = small_puzzle()
  expect [0, 1, 2].map(row => puzzle.turn_length(row)) == [9, 9, 3]
}
