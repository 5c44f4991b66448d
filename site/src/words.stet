// What the page says about a game.
import ./rules/choice { Choice }
import ./rules/direction { Direction }
import ./rules/game { Game }
import ./rules/hint { Hint }
import ./rules/line { Line }
import ./rules/peg { Peg, span }
import ./rules/routes
import ./rules/score
import ./rules/sweep
import ./rules/winding { Refusal }

const how_to_unwind = "Choose a wound peg to unwind to it."

// Why nothing moved. Either the rules refused a peg, or a direction key found none to choose.
pub type Complaint = refused(Refusal) | no_way

pub fn complaint(given: Complaint) -> Str {
  match given {
    :refused(reason) => refusal(reason)
    :no_way => "The thread can't go that way."
  }
}

table refusal(reason: Refusal) -> Str {
  :finished      => "Every row is wound. Choose a wound peg to unwind to it."
  :out_of_turn   => "That peg isn't part of this turn. Choose a ringed one."
  :crooked       => "The thread only runs level, upright, or on a slant of 4 across and 3 down."
  :taken         => "That peg already holds the thread."
  :blocked       => "Another peg is in the way."
  :out_of_thread => "There isn't enough thread left for that."
}

// Tells a screen reader what choosing a peg would do.
pub fn peg_label(game: Game, peg: Peg, choice: Choice, clashes: Bool) -> Text {
  deed: Text = match choice {
    :lead => move(game, peg)
    :unwind => "Unwind to here"
    :select(row) => "Chalk row {row + 1}"
    :extend(line) => chalk_move(line, peg)
    :cut_back(line) if peg == line.start() => "Rub out the line"
    :cut_back(_) => "Cut the line back to here"
    :refused(_) => "Out of reach"
  }

  if clashes { "{deed}. It clashes" } else { deed }
}

// Names the move to a peg that the thread can reach.
fn move(game: Game, peg: Peg) -> Text {
  winding = game.winding
  crossing = if peg == winding.goal() { ", and across row {winding.next_row() + 1}" } else { "" }
  "{step(winding.tip(), peg)}{crossing}"
}

// Names the move to a peg that a line can reach.
fn chalk_move(line: Line, peg: Peg) -> Text {
  arrival = if peg == line.goal() { ", to row {line.row + 1}" } else { "" }
  "Chalk {step(line.tip(), peg).lower_ascii()}{arrival}"
}

fn step(from: Peg, to: Peg) -> Text {
  direction = Direction.between(from, to) else return ""
  length = span(from, to) else return ""
  "{direction.label} {length}"
}

pub fn chalked(game: Game, line: Line, is_by_eye: Bool) -> Text {
  wanted = if is_by_eye { "" } else { " of {game.puzzle.turn_length(line.row)}" }
  "Row {line.row + 1}: {line.length()} chalked{wanted}."
}

pub fn advice(game: Game, given: Hint) -> Text {
  match given {
    :lead_to(peg) => "Try the flashing peg: {move(game, peg).lower_ascii()}."
    :unwind_to(_) =>
      "Some turn won't match the dyer's this way. Choose the flashing peg to unwind to it."
  }
}

pub fn progress(game: Game, is_by_eye: Bool = false) -> Text {
  if game.winding.is_finished() { return ending(game) }
  row = game.winding.next_row()
  route = routes.shortest(game.winding)
    else return "There's no way to row {row + 1} from here. {how_to_unwind}"
  direct = game.after(route)
  if direct.winding.next_row() == row {
    return "There isn't enough thread left to cross row {row + 1}. {how_to_unwind}"
  }

  drift = direct.drift(row)
  if is_by_eye {
    "Take detours until row {row + 1} lies true on the sketch, then go to the gold peg."
  } else if drift > 0 and score.is_lined_up(direct, row) {
    "The shortest way into row {row + 1} is {drift} too long, but the row still lines up."
  } else if drift > 0 {
    "Even the shortest way into row {row + 1} is now {drift} too long. Unwind, or let it blur."
  } else if drift == 0 and route.size == 1 {
    "Just right. Lead the thread to the gold peg, and across row {row + 1}."
  } else if not sweep.can_arrive_at(game.winding, game.puzzle.solution.starts[row]) {
    if score.is_lined_up(direct, row) {
      "The free pegs can't make {game.slack()}, but the shortest way still lines up row {row + 1}."
    } else {
      "The free pegs can't make {game.slack()}. Unwind, or let it blur."
    }
  } else if game.moves.is_empty() {
    "Lead the thread by the ringed pegs, and reach the gold one in exactly {game.slack()}."
  } else {
    "Reach the gold peg in exactly {game.slack()} more, and row {row + 1} lines up."
  }
}

fn ending(game: Game) -> Text {
  if score.percent(game) == 100 { return "Every band is in its place. It's ready to weave." }
  "It's wound, though some bands have drifted. Weave it as it is, or unwind and try again."
}

pub table verdict(percent: Int) -> Str {
  100     => "A flawless cloth, just as the dyer planned it."
  90..=99 => "A fine cloth, with a shiver that shows it was made by hand."
  70..=89 => "A misty cloth. The motif is in there somewhere."
  else    => "Not the cloth that the dyer planned, but it's all your own."
}
