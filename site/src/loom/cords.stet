// The thread beside the picture: what's wound, what would follow, and where it can go next.
import ../drawing/shapes { Strokes }
import ../drawing/turns
import ../play
import ../rules/peg { Peg, column_gap, row_gap, span }
import ./chalk { Chalk }
import ./hand

pub view Cords() {
  live winding = play.game.winding

  for peg in play.reachable key (peg.x, peg.y) {
    <path
      class="guide"
      class.aimed={play.aim == peg}
      class.chalking={play.is_chalking}
      d="M{play.tip.x} {play.tip.y}L{peg.x} {peg.y}"
    />
  }
  if play.outlook is some(outlook) {
    <path class="outlook" d={turns.outline(outlook, @winding.used())}/>
  }
  if hand.thread_end is some(end) and not @winding.is_finished() {
    <path class="in-hand" d="M{@winding.tip().x} {@winding.tip().y}L{end.x} {end.y}"/>
  }
  <path class="shadow" d={turns.outline(@winding, 0)}/>
  <Strokes strokes={turns.cord(@winding, play.puzzle.thread)}/>
  <path class="twist" d={turns.outline(@winding, 0)}/>
  <Chalk/>
  for peg in play.reachable key (peg.x, peg.y) { <Length from={play.tip} to={peg}/> }
}

view Length(from: Peg, to: Peg) {
  live shift = if from.x == to.x { room_beside(from, to) } else { 0.0 }

  length = span(from, to) else return

  <text class="length" x={F64(from.x + to.x) / 2.0 + @shift} y={F64(from.y + to.y) / 2.0}>
    "{length}"
  </text>
}

// Two pegs of one column leave little room for a number between them, so it goes beside the line.
// But next to a slant's 5 it would read as one number, so between two slants it stays on the line.
fn room_beside(from: Peg, to: Peg) -> F64 {
  outward = if to.x <= 0 { -1 } else { 1 }
  y = from.y + (to.y - from.y).clamp(-row_gap, row_gap)
  for (way, room) in [(outward, 0.95), (-outward, 1.4)] {
    if not play.reachable.has(Peg { x: from.x + way * column_gap, y }) { return room * F64(way) }
  }

  0.0
}
