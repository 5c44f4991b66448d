// Every peg is a button. The one that starts a row also shows how much thread its turn should use.
import ../play
import ../preferences
import ../rules/frame { knot }
import ../rules/peg { Peg }
import ../rules/score
import ../words
import ./hand

const cross = "M-0.95 -0.95L0.95 0.95M0.95 -0.95L-0.95 0.95"

pub view Pegs() {
  <defs>
    <radialGradient id="wood" cx="0.35" cy="0.3" r="0.8">
      <stop offset="0" stop-color="#e9c48f"/>
      <stop offset="1" stop-color="#96622f"/>
    </radialGradient>
  </defs>
  <PegButton peg={knot}/>
  for peg in play.frame.side_pegs key (peg.x, peg.y) { <PegButton peg={peg}/> }
  for row in 0..play.frame.row_count { <PegButton peg={play.frame.exit(row)}/> }
  for row in 0..play.frame.row_count { <PegButton peg={play.frame.entry(row)} row={row}/> }
}

// The empty move handler makes a pressed peg follow the pointer, even outside the frame.
view PegButton(peg: Peg, row: Int? = none) {
  live choice = play.choice_at(peg)
  live is_reachable = @choice is :lead | :extend(_)
  live is_held = @choice is :unwind | :cut_back(_)
  live is_selectable = @choice is :select(_)
  live clashes = play.plan.clashes_at(peg)
  live is_hinted = play.advice?.peg() == peg

  <g
    class="peg"
    class.reachable={@is_reachable}
    class.held={@is_held}
    class.selectable={@is_selectable}
    class.tip={peg == play.game.winding.tip()}
    class.chalking={play.is_chalking}
    transform="translate({peg.x} {peg.y})"
    role="button"
    tabindex={if @is_reachable or @is_hinted or @is_selectable { 0 } else { -1 }}
    aria-label={words.peg_label(play.game, peg, @choice, @clashes)}
    on.pointerdown={hand.press(peg, event)}
    on.pointermove={}
    on.click={hand.click(peg, event)}
    on.keydown.enter.prevent={play.choose(peg)}
    on.keydown.space.prevent={play.choose(peg)}
    on.pointerenter={play.point_at(peg)}
    on.pointerleave={play.point_at(none)}
    on.focus={play.point_at(peg)}
    on.blur={play.point_at(none)}
  >
    <rect class="target" x="-2" y="-1.5" width="4" height="3"/>
    <circle class="halo" r={if row is none { 1.1 } else { 1.5 }}/>
    if @is_hinted { <circle class="beacon" r="1.7"/> }
    if play.selected_line is some(line) {
      if peg == line.goal() {
        <rect class="selected" x="-1.3" y="-1.3" width="2.6" height="2.6" rx="0.2"/>
      }
    }
    if row is some(number) {
      <RowHead row={number}/>
    } else {
      <circle class="shadow" cx="0.12" cy="0.2" r="0.8"/>
      <circle class="head" r="0.75" fill="url(#wood)"/>
      if play.is_chalking and peg == play.tip { <circle class="chalk-tip" r="0.5"/> }
      if @clashes {
        <g class="clash"><path class="rim" d={cross}/><path d={cross}/></g>
      }
    }
  </g>
}

type RowState = later | next | lined_up | adrift

view RowHead(row: Int) {
  live state = row_state(row)

  <g class="row-head {@state.name}">
    <circle r="1.2"/>
    <text>
      match @state {
        :later | :next if preferences.is_by_eye => "?"
        :later => "{play.puzzle.turn_length(row)}"
        :next => "{play.game.slack()}"
        :lined_up => "✓"
        :adrift => "✗"
      }
    </text>
  </g>
}

fn row_state(row: Int) -> RowState {
  next_row = play.game.winding.next_row()
  if row > next_row { return :later }
  if row == next_row { return :next }
  if score.is_lined_up(play.game, row) { :lined_up } else { :adrift }
}
