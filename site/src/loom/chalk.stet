// The chalk lines. They're dotted and blue, which no thread is, and lie over the thread so that it
// can't hide them.
import ../play
import ../rules/line { Line }

pub view Chalk() {
  for line in play.plan.lines key line.row {
    if line.pegs.is_empty() { continue }
    <g class="chalk for-row-{line.row}" class.selected={play.selected_line?.row == line.row}>
      <path class="rim" d={outline(line)}/>
      <path class="dots" d={outline(line)}/>
    </g>
  }
}

fn outline(line: Line) -> Text {
  "M{line.start().x} {line.start().y}" + line.pegs.map(peg => "L{peg.x} {peg.y}").join("")
}
