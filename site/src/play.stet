// The state of the game that's on the frame. Only the pegs that were chosen are stored, and the
// rules work out everything else from them, so no handler can put the thread or the chalk in a
// state that they don't allow.
import ./address
import ./chest { Work }
import ./history
import ./preferences
import ./rules/choice { Choice }
import ./rules/cloth { Cloth }
import ./rules/direction { Direction }
import ./rules/game { Game }
import ./rules/hint { Hint }
import ./rules/peg { Peg, span }
import ./rules/plan { Plan }
import ./rules/routes
import ./rules/score
import ./rules/winding { led_to }
import ./sound
import ./words { Complaint }

// The work as this tab left it, by which it tells whether another has changed it.
var last_saved = Work { moves: [], chalk: [] }

// This is none unless someone is chalking.
var selected_row: Int? = none

// This is the peg that has the pointer or the focus.
var pointed_at: Peg? = none
pub var complaint: Complaint? = none
pub var advice: Hint? = none
var is_woven = false

pub live puzzle = address.pattern.puzzle()
pub live frame = @puzzle.solution.frame
pub live game = Game.replay(@puzzle, chest.moves_for(address.pattern.id))
pub live cloth = if @is_woven { Cloth.weave(@game) } else { none }
pub live has_hint = score.percent(@game) < 100
pub live plan = Plan(@game, chest.chalk_for(address.pattern.id))
pub live can_chalk = not @game.winding.is_finished()
pub live selected_line = if @selected_row is some(row) { @plan.lines.get(row) } else { none }
pub live is_chalking = @selected_line is not none

// The next move is from the end of the selected line, if there is one, and otherwise of the thread.
pub live tip = @selected_line?.tip() else @game.winding.tip()
pub live reachable = @selected_line?.reachable() else @game.reachable()
pub live aim = @reachable.first_where(peg => @pointed_at == peg)

// Where the rest of the thread would fall if it went to the peg that's aimed at, and then took no
// more detours.
pub live outlook = routes.finished_directly(
  if not @is_chalking and @aim is some(peg) { led_to(@game.winding, peg) } else { @game.winding }
)

task follow_pattern {
  restart on address.pattern.id

  forget_session()
}

// Every pattern shares the slots, so a change there may have nothing to do with this game. One
// that's renamed there leaves the book, even if it had no work to take with it.
pub fn follow_other_tab() {
  if @game.moves != @last_saved.moves {
    forget_session()
  } else if work_in(@plan) != @last_saved or not chest.is_listed(address.pattern.id) {
    forget_steps()
  }
}

// Drops whatever belonged to the winding that was on the frame before.
fn forget_session() {
  forget_steps()
  @selected_row = none
  return_to_frame()
}

fn forget_steps() {
  history.forget()
  @last_saved = work_in(@plan)
}

pub fn point_at(peg: Peg?) { @pointed_at = peg }

pub fn choice_at(peg: Peg) -> Choice { Choice.of(@plan, @selected_line, peg) }

pub fn choose(peg: Peg) {
  match choice_at(peg) {
    :lead => lead(peg)
    :unwind => wind_to(@game.moves_up_to(peg))
    :select(row) => select(row)
    :extend(line) => change_to(@plan.with_line(line.row, line.pegs + [peg]))
    :cut_back(line) => change_to(@plan.with_line(line.row, line.pegs_up_to(peg)))
    :refused(reason) => @complaint = :refused(reason)
  }
}

pub fn toggle_chalking() {
  if @can_chalk {
    select(if @is_chalking { none } else { @game.winding.next_row() })
  }
}

fn select(row: Int?) {
  @selected_row = row
  return_to_frame()
}

fn lead(peg: Peg) {
  if preferences.has_sound and span(@game.winding.tip(), peg) is some(length) {
    sound.pluck(length)
  }

  wind_to(@game.moves + [peg])
}

// Chooses the ringed peg that lies in a direction, or says why it can't.
pub fn steer(direction: Direction) {
  if @cloth is not none { return }
  if @reachable.first_where(it => Direction.between(@tip, it) == direction) is some(peg) {
    choose(peg)
  } else {
    @complaint = if @game.winding.is_finished() { :refused(:finished) } else { :no_way }
  }
}

pub fn unwind_last_move() {
  pegs = @selected_line?.pegs else @game.moves
  if pegs.is_empty() { return }
  kept = pegs[..pegs.size - 1]
  if @selected_line is some(line) {
    change_to(@plan.with_line(line.row, kept))
  } else {
    wind_to(kept)
  }
}

pub fn follow_chalk() {
  if @plan.can_follow() { change_to(@plan.followed()) }
}

pub fn start_over() { change_to(Plan(Game(@puzzle), [])) }

pub fn step_back() { save(history.step_back(work_in(@plan)) else return) }

pub fn step_forward() { save(history.step_forward(work_in(@plan)) else return) }

pub fn ask_for_hint() {
  if not @has_hint { return }
  select(none)
  @advice = Hint.find(@game)
}

pub fn weave() {
  chest.keep_cloth(address.pattern.id, Cloth.weave(@game) else return)
  @is_woven = true
}

// Shows the frame as it stands, with nothing left over from earlier moves.
pub fn return_to_frame() {
  @is_woven = false
  @advice = none
  @complaint = none
  @pointed_at = none
}

fn work_in(given: Plan) -> Work { Work { moves: given.game.moves, chalk: given.chalk() } }

fn wind_to(moves: [Peg]) { change_to(@plan.with_thread(Game.replay(@puzzle, moves))) }

// Makes a change that Undo can take back.
fn change_to(next: Plan) {
  work = work_in(next)
  history.record(work_in(@plan), work)
  save(work)
}

// The frame follows what's saved, so saving is what moves the thread and the chalk.
fn save(take work: Work) {
  has_moved = work.moves != @game.moves
  if has_moved { @selected_row = none }
  chest.save(address.pattern.id, work, has_moved)
  @last_saved = work
  return_to_frame()
}
