// A thread is drawn as a flat bundle of fibers. Dye creeps a different distance along each one,
// which gives ikat its soft edges. That's only for the eye, and the score uses the exact bands.
import random { Rng }
import ../rules/peg { row_gap }
import ../rules/thread { Dye, bands }

pub data Stroke { path: Text, color: Literal, width: F64, opacity: F64 = 1.0 }

// A hairline is left between one fiber and the next.
const parting = 0.03

// These say how far a band's end may stray, and how far a paler stain may spread beyond that.
const stray = 0.4
const bleed = 1.1

// Draws strands from left to right, one below another. The first has its top edge at y = 0.
pub fn strokes(strands: [List<Dye>], fiber_count: Size) -> List<Stroke> {
  width = F64(row_gap) / F64(fiber_count) - parting
  var rng = random.new(1)
  var layers: List<Stroke> = [
    Stroke { path: ground(strands, fiber_count), color: Dye.undyed.color, width },
  ]
  for dye in Dye.all {
    if dye == :undyed { continue }
    (core, stain) = dyed_paths(strands, fiber_count, dye, edit rng)
    if core.is_empty() { continue }
    layers.push(Stroke { path: stain, color: dye.tint, width })
    layers.push(Stroke { path: core, color: dye.color, width })
  }

  layers
}

fn ground(strands: [List<Dye>], fiber_count: Size) -> Text {
  var path = ""
  for row, strand in strands {
    for y in fiber_heights(row, fiber_count) { path.add(dash(0.0, F64(strand.size), y)) }
  }

  path
}

fn dyed_paths(strands: [List<Dye>], fiber_count: Size, dye: Dye, edit rng: Rng) -> (Text, Text) {
  var core = "", stain = ""
  for row, strand in strands {
    for band in bands(strand).filter(it => it.dye == dye) {
      for y in fiber_heights(row, fiber_count) {
        from = F64(band.start) + stray * (2.0 * rng.float() - 1.0)
        to = F64(band.end()) + stray * (2.0 * rng.float() - 1.0)
        core.add(dash(from, to, y))
        stain.add(dash(from - bleed * rng.float(), to + bleed * rng.float(), y))
      }
    }
  }

  (core, stain)
}

fn fiber_heights(row: Int, fiber_count: Size) -> List<F64> {
  fiber_gap = F64(row_gap) / F64(fiber_count)
  List.filled_by(fiber_count, fiber => F64(row * row_gap) + (F64(fiber) + 0.5) * fiber_gap)
}

fn dash(from: F64, to: F64, y: F64) -> Text {
  "M{from.to_fixed(2)} {y.to_fixed(2)}H{to.to_fixed(2)}"
}
