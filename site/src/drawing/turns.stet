// Outside the picture area, the thread is drawn as a cord, with its bands at their exact places.
import ../rules/thread { Dye, Thread, bands }
import ../rules/winding { Stop, Winding }
import ./fibers { Stroke }

// An undyed rim keeps the dark bands visible against the dark board.
const cord_width = 0.62
const band_width = 0.46

pub fn cord(winding: Winding, thread: Thread) -> List<Stroke> {
  var paths: List<Text> = List.filled(Dye.all.size, "")
  for (from, to) in stretches(winding, 0) {
    for band in bands(thread.units[from.along..to.along]) {
      paths[Int(band.dye)].add("M{point(from, to, band.start)}L{point(from, to, band.end())}")
    }
  }

  rim = Stroke { path: outline(winding, 0), color: Dye.undyed.color, width: cord_width }
  [rim] + Dye.all.map(dye => Stroke { path: paths[Int(dye)], color: dye.color, width: band_width })
}

// The path of the thread round the side pegs, leaving out its first `skipped` units.
pub fn outline(winding: Winding, skipped: Int) -> Text {
  stretches(winding, skipped)
    .map(((from, to)) => "M{from.peg.x} {from.peg.y}L{to.peg.x} {to.peg.y}")
    .join("")
}

fn stretches(winding: Winding, skipped: Int) -> List<(Stop, Stop)> {
  var found = List<(Stop, Stop)>()
  for i in 1..winding.stops.size {
    from = winding.stops[i - 1]
    is_row = winding.starts.has(from.along)
    if from.along >= skipped and not is_row { found.push((from, winding.stops[i])) }
  }

  found
}

// The coordinates of the point that's some units along a stretch.
fn point(from: Stop, to: Stop, units: Int) -> Text {
  share = F64(units) / F64(to.along - from.along)
  x = F64(from.peg.x) + share * F64(to.peg.x - from.peg.x)
  y = F64(from.peg.y) + share * F64(to.peg.y - from.peg.y)
  "{x.to_fixed(1)} {y.to_fixed(1)}"
}
