// Draws a whole cloth, with striped edges, a fringe at each end and the grain of its weft. The
// page and the downloaded file both show these same strokes.
import random
import ../rules/cloth { Cloth }
import ../rules/peg { row_gap }
import ../rules/thread { Dye }
import ./fibers { Stroke }

pub data Drawing { view_box: Text, strokes: List<Stroke> }

// These run outward from the field, and their widths add up to the border's.
const stripes: List<(Dye, F64)> = [
  (:indigo, 0.8), (:undyed, 0.7), (:madder, 2.5), (:ochre, 0.8), (:indigo, 3.2),
]

const border = 8
const fringe_length = 9
const margin = 10
const fiber_count = 5

pub fn draw(cloth: Cloth) -> Drawing {
  field = cloth.field()
  width: Int = field[0].size
  height: Int = field.size * row_gap
  backing = Stroke {
    path: "M0 {F64(height) / 2.0}H{width}",
    color: Dye.undyed.color,
    width: F64(height) + 1.0,
  }

  warp = [backing] + fibers.strokes(field, fiber_count) + edges(width, height)
  Drawing {
    view_box: "{-margin} {-margin} {width + 2 * margin} {height + 2 * margin}",
    strokes: fringe(width, height) + warp + weft(width, height),
  }
}

fn edges(width: Int, height: Int) -> List<Stroke> {
  var strokes = List<Stroke>(), reach = 0.0
  for (dye, thickness) in stripes {
    middle = reach + thickness / 2.0
    path = "M0 {(-middle).to_fixed(2)}H{width}M0 {(F64(height) + middle).to_fixed(2)}H{width}"
    strokes.push(Stroke { path, color: dye.color, width: thickness + 0.1 })
    reach += thickness
  }

  strokes
}

// The loose ends of the warp are gathered into tassels.
fn fringe(width: Int, height: Int) -> List<Stroke> {
  var rng = random.new(1), ends = "", ties = ""
  tassel_count = (height + 2 * border) / 4
  pitch = F64(height + 2 * border) / F64(tassel_count)
  for (x, outward) in [(0.0, -1.0), (F64(width), 1.0)] {
    for tassel in 0..tassel_count {
      middle = (F64(tassel) + 0.5) * pitch - F64(border)
      tie = "{x + 2.5 * outward} {middle.to_fixed(2)}"
      ties.add("M{tie}h{0.8 * outward}")
      for end in -3..=3 {
        spread = F64(end) * pitch / 7.0
        length = outward * (F64(fringe_length) - 2.5 - 1.5 * rng.float())
        droop = 0.7 * spread + rng.float() - 0.5
        ends.add("M{x} {(middle + spread).to_fixed(2)}L{tie}")
        ends.add("q{3.0 * outward} 0 {length.to_fixed(2)} {droop.to_fixed(2)}")
      }
    }
  }

  [
    Stroke { path: ends, color: Dye.undyed.color, width: 0.26 },
    Stroke { path: ties, color: Dye.madder.color, width: 0.9 },
  ]
}

// Each pick of weft leaves a faint rib, and a few are thicker than the rest.
fn weft(width: Int, height: Int) -> List<Stroke> {
  var rng = random.new(2), shadows = "", ribs = "", slubs = ""
  pick = "{-border}V{height + border}"
  for x in 0..width {
    shadows.add("M{x}.25 {pick}")
    ribs.add("M{x}.75 {pick}")
    if rng.chance(0.2) { slubs.add("M{x}.5 {pick}") }
  }

  [
    Stroke { path: shadows, color: "#33231b", width: 0.4, opacity: 0.1 },
    Stroke { path: ribs, color: "#fff8e6", width: 0.4, opacity: 0.1 },
    Stroke { path: slubs, color: "#8f6139", width: 0.8, opacity: 0.06 },
  ]
}

pub fn Drawing.to_svg(self) -> Text {
  var svg = "<svg xmlns='http://www.w3.org/2000/svg' viewBox='{@view_box}' fill='none'>\n"
  for stroke in @strokes {
    svg.add("<path d='{stroke.path}' stroke='{stroke.color}' ")
    svg.add("stroke-width='{stroke.width}' stroke-opacity='{stroke.opacity}'/>\n")
  }

  svg + "</svg>\n"
}
