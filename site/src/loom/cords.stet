// The thread beside the picture: what's wound, what would follow, and where it can go next.
import ../drawing/shapes { Strokes }
import ../drawing/turns
import ../play
import ../rules/peg { Peg, span }
import ./hand

pub view Cords() {
  live winding = play.game.winding

  for peg in play.reachable key (peg.x, peg.y) {
    <path
      class="guide"
      class.aimed={play.aim == peg}
      d="M{@winding.tip().x} {@winding.tip().y}L{peg.x} {peg.y}"
    />
  }
  if play.outlook is some(outlook) {
    <path class="outlook" d={turns.outline(outlook, @winding.used())}/>
  }
  if hand.position is some(end) and not @winding.is_finished() {
    <path class="in-hand" d="M{@winding.tip().x} {@winding.tip().y}L{end.x} {end.y}"/>
  }
  <path class="shadow" d={turns.outline(@winding, 0)}/>
  <Strokes strokes={turns.cord(@winding, play.puzzle.thread)}/>
  <path class="twist" d={turns.outline(@winding, 0)}/>
  for peg in play.reachable key (peg.x, peg.y) { <Length from={@winding.tip()} to={peg}/> }
}

view Length(from: Peg, to: Peg) {
  // Two pegs of one column can be too close to fit a number between, so it goes beside the line.
  live shift = if from.x != to.x { 0.0 } else if to.x <= 0 { -0.95 } else { 0.95 }

  length = span(from, to) else return

  <text class="length" x={F64(from.x + to.x) / 2.0 + @shift} y={F64(from.y + to.y) / 2.0}>
    "{length}"
  </text>
}
