// What choosing a peg does, to the thread or to the chalk. The page both acts on this and reads it
// out, so the two can't disagree.
import ./game { Game }
import ./line { Line }
import ./peg { Peg }
import ./plan { Plan }
import ./winding { Refusal }

// A choice that changes the chalk holds the line that it changes.
pub type Choice =
  | lead
  | unwind
  | select(row: Int)
  | extend(Line)
  | cut_back(Line)
  | refused(Refusal)

// `selected` is the line that's being chalked, if there is one.
pub fn Choice.of(plan: Plan, selected: Line?, peg: Peg) -> Choice {
  // The thread only goes where the rules allow, and never moves while someone is chalking.
  claim (result is :lead) == (selected is none and plan.game.allows(peg))
  claim (result is :unwind) == (selected is none and plan.game.winding.holds(peg))

  if selected is some(line) { in_chalk(plan, line, peg) } else { in_thread(plan.game, peg) }
}

fn in_thread(game: Game, peg: Peg) -> Choice {
  if game.winding.holds(peg) { return :unwind }
  if game.refusal(peg) is some(reason) { :refused(reason) } else { :lead }
}

// The first peg of any other row that's unwound selects that row.
fn in_chalk(plan: Plan, line: Line, peg: Peg) -> Choice {
  unwound = plan.lines[plan.game.winding.next_row()..]
  if unwound.first_where(it => it.row != line.row and it.goal() == peg) is some(other) {
    return :select(other.row)
  }

  if line.holds(peg) { return :cut_back(line) }
  if line.refusal(peg) is some(reason) { :refused(reason) } else { :extend(line) }
}
