// A cloth is woven from the strands of a finished winding, flaws and all.
import json { Json }
import ./game { Game }
import ./score
import ./thread { Dye }

pub data Cloth { strands: List<List<Dye>>, percent: Int }
Cloth is Json

// Returns none until every row is wound.
pub fn Cloth.weave(game: Game) -> Cloth? {
  claim (result is none) == not game.winding.is_finished()
  claim if result is some(cloth) {
    cloth.strands.size == game.winding.frame.row_count
      and (every row, strand in cloth.strands { strand == score.strand(game, row) })
  }

  if not game.winding.is_finished() { return none }
  strands = List.filled_by(game.winding.starts.size, row => score.strand(game, row))
  Cloth { strands, percent: score.percent(game) }
}

// Repeats the picture three times across, with the middle one mirrored as a folded warp would be,
// and often enough down to make a cloth of a pleasant shape.
pub fn Cloth.field(self) -> List<List<Dye>> {
  gap = List.filled(5, Dye.undyed)
  tier = @strands.map(it => gap + it + gap + it.reversed() + gap + it + gap)
  plain = List.filled(tier.first()?.size else 0, Dye.undyed)
  tier_count = if @strands.size <= 5 { 3 } else { 2 }
  [plain] + List.filled(tier_count, tier + [plain]).flat_map(rows => rows)
}
