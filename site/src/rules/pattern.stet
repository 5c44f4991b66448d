// A pattern is the recipe for a puzzle. Its id names it in addresses and in saved work.
import ./dyer { Difficulty }
import ./motif { Motif }
import ./puzzle { Puzzle }

pub data Pattern { key id: Text, name: Text, motif: Motif, difficulty: Difficulty, seed: Int }

pub fn Pattern.puzzle(self) -> Puzzle {
  claim result.motif == @motif

  dyer.make_puzzle(@motif, @difficulty, @seed)
}
