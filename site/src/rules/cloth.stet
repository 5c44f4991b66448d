// A cloth is woven from the strands of a finished winding, flaws and all.
import json { Json }
import ./game { Game }
import ./motif { Motif }
import ./score
import ./thread { Dye }

pub type Cloth {
  pub readonly motif: Motif,
  pub readonly strands: List<List<Dye>>,
  pub readonly percent: Int,
}
  // Wherever a cloth came from, its percent is the match that its own strands earn.
  claim fits(@strands, @motif)
  claim @percent == score.share_right(@strands, @motif)

// A cloth as the browser stores it, under its pattern's id. Nothing here reads its percent. That's
// written for a tab that still has an older page open, which couldn't read the book without it.
pub type StoredCloth { strands: List<List<Dye>>, percent: Int }
pub StoredCloth is Json

spec fn fits(strands: [List<Dye>], motif: Motif) -> Bool {
  strands.size == motif.rows.size
    and (every strand in strands { strand.size == 3 * motif.column_count })
}

// Returns none until every row is wound.
pub fn Cloth.weave(game: Game) -> Cloth? {
  claim (result is none) == not game.winding.is_finished()
  claim if result is some(cloth) {
    cloth.motif == game.puzzle.motif
      and cloth.strands.size == game.winding.frame.row_count
      and (every row, strand in cloth.strands { strand == score.strand(game, row) })
  }

  // The book shows the match that the frame showed.
  claim if result is some(cloth) { cloth.percent == score.percent(game) }

  // A cloth with a flaw is never called flawless, and one with none always is.
  claim if result is some(cloth) {
    (cloth.percent == 100) == score.is_flawless(cloth.strands, game.puzzle.motif)
  }

  if not game.winding.is_finished() { return none }
  Cloth {
    motif: game.puzzle.motif,
    strands: score.wound_strands(game),
    percent: score.percent(game),
  }
}

// The cloth that's kept under a pattern's id. It's none unless its strands are the motif's size.
pub fn find_kept(cloths: Map<Text, StoredCloth>, id: Str, motif: Motif) -> Cloth? {
  claim (result is not none) == (cloths.get(id) is some(found) and fits(found.strands, motif))
  claim if result is some(cloth) {
    cloth.motif == motif and cloths.get(id)?.strands == cloth.strands
  }

  strands = (try cloths.get(id)).strands
  if strands.size != motif.rows.size or strands.any(it => it.size != motif.width()) { return none }
  Cloth { motif, strands, percent: score.percent_of(strands, motif) }
}

// Keeps a cloth under its pattern's id, unless a better one is there. A tie goes to the new one.
pub fn keep_best(edit cloths: Map<Text, StoredCloth>, id: Str, cloth: Cloth) {
  spec is_beaten =
    find_kept(old cloths, id, cloth.motif) is some(best) and best.percent > cloth.percent
  claim if is_beaten {
    cloths.get(id) == (old cloths).get(id)
  } else {
    cloths.get(id) is some(now) and now.strands == cloth.strands and now.percent == cloth.percent
  }

  claim every other: Text { other == id or cloths.get(other) == (old cloths).get(other) }

  // Weaving again never costs anyone a cloth or a point, on any pattern.
  claim every woven, earlier in old cloths {
    cloths.get(woven) is some(now)
      and if fits(earlier.strands, cloth.motif) {
        fits(now.strands, cloth.motif)
          and score.share_right(now.strands, cloth.motif)
            >= score.share_right(earlier.strands, cloth.motif)
      }
  }

  if find_kept(cloths, id, cloth.motif) is some(kept) and kept.percent > cloth.percent { return }
  cloths[id] = StoredCloth { strands: cloth.strands, percent: cloth.percent }
}

// Repeats the picture three times across, with the middle one mirrored as a folded warp would be,
// and often enough down to make a cloth of a pleasant shape.
pub fn Cloth.field(self) -> List<List<Dye>> {
  gap = List.filled(5, Dye.undyed)
  tier = @strands.map(it => gap + it + gap + it.reversed() + gap + it + gap)
  plain = List.filled(tier.first()?.size else 0, Dye.undyed)
  tier_count = if @strands.size <= 5 { 3 } else { 2 }
  [plain] + List.filled(tier_count, tier + [plain]).flat_map(rows => rows)
}
