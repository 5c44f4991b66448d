// Small pieces of SVG that several views share.
import ../rules/motif { Motif, cell_width }
import ../rules/peg { row_gap }
import ../rules/thread { Dye, bands }
import ./fibers { Stroke }

pub view Strokes(strokes: [Stroke]) {
  for i, stroke in strokes key i {
    <path
      d={stroke.path}
      fill="none"
      stroke={stroke.color}
      stroke-width={stroke.width}
      stroke-opacity={stroke.opacity}
    />
  }
}

pub view MotifPicture(motif: Motif, ...svg) {
  <svg viewBox="0 0 {motif.width()} {motif.height()}" ...>
    <MotifCells motif={motif}/>
  </svg>
}

// A motif with hard edges, as it's drawn on paper.
pub view MotifCells(motif: Motif, is_pale: Bool = false) {
  for dye in Dye.all {
    <path
      class="cells-{dye.name}"
      d={cells_path(motif, dye)}
      fill={if is_pale { dye.tint } else { dye.color }}
      shape-rendering="crispEdges"
    />
  }
}

fn cells_path(motif: Motif, dye: Dye) -> Text {
  var path = ""
  for row, cells in motif.rows {
    for band in bands(cells).filter(it => it.dye == dye) {
      width = band.length * cell_width
      path.add("M{band.start * cell_width} {row * row_gap}h{width}v{row_gap}h-{width}z")
    }
  }

  path
}
