// The state of the game that's on the frame. Only the moves are stored, and the rules work out
// everything else from them, so no handler can put the thread in a state that they don't allow.
import router
import storage
import extra/undo
import ./chest
import ./preferences
import ./rules/book
import ./rules/cloth { Cloth }
import ./rules/design
import ./rules/direction { Direction }
import ./rules/game { Game }
import ./rules/hint { Hint }
import ./rules/pattern { Pattern }
import ./rules/peg { Peg, span }
import ./rules/routes
import ./rules/score
import ./rules/winding { Refusal }
import ./sound

// The moves are saved under each pattern's id.
live windings =
  storage.slot("windings", Map<Text, List<Peg>>(), on.outside_change: follow_other_tab())

pub var history = undo.History<List<Peg>>.new()

// The moves as this tab left them, by which it tells whether another has changed them.
var last_shown = List<Peg>()

// This is the peg that has the pointer or the focus.
var pointed_at: Peg? = none
pub var refusal: Refusal? = none
pub var advice: Hint? = none
var is_woven = false

// This is chosen just once, so that the pattern doesn't change at the moment that it's woven.
var default_pattern = chest.first_unwoven()

live linked_id = router.query("pattern") else @default_pattern.id
live linked = book.find(@linked_id) else design.from_id(@linked_id)
pub live is_link_broken = @linked is none
pub live own_patterns = @windings.value.keys().filter_map(id => design.from_id(id))

pub live pattern = @linked else @default_pattern
pub live puzzle = @pattern.puzzle()
pub live frame = @puzzle.solution.frame
pub live game = Game.replay(@puzzle, @windings.value.get(@pattern.id) else [])
pub live cloth = if @is_woven { Cloth.weave(@game) } else { none }
pub live has_hint = score.percent(@game) < 100
pub live reachable = @game.reachable()
pub live aim = @reachable.first_where(peg => @pointed_at == peg)

// Where the rest of the thread would fall if it went to the peg that's aimed at, and then took no
// more detours.
pub live outlook = routes.finished_directly(
  if @aim is some(peg) { routes.led_to(@game.winding, peg) } else { @game.winding }
)

task follow_pattern {
  restart on @pattern.id

  forget_session()
}

// Every pattern's moves are in one slot, so a change there may have nothing to do with this game.
fn follow_other_tab() {
  if @game.moves != @last_shown { forget_session() }
}

// Drops whatever belonged to the winding that was on the frame before.
fn forget_session() {
  @history.clear()
  @last_shown = @game.moves
  return_to_frame()
}

// Adds a pattern to the person's own, and puts it on the frame.
pub fn open(own: Pattern) {
  @windings.change(it => if not it.has(own.id) { it[own.id] = [] })
  router.push("/?pattern={own.id}")
}

pub fn point_at(peg: Peg?) { @pointed_at = peg }

// Leads the thread to a free peg, or unwinds it to one that holds it.
pub fn choose(peg: Peg) {
  if @game.winding.holds(peg) { change_to(@game.moves_up_to(peg)) } else { lead(peg) }
}

pub fn lead(peg: Peg) {
  @refusal = @game.refusal(peg)
  if @refusal is not none { return }
  if preferences.has_sound and span(@game.winding.tip(), peg) is some(length) {
    sound.pluck(length)
  }

  change_to(@game.moves + [peg])
}

// Leads the thread to the ringed peg that lies in a direction, or says why it can't.
pub fn steer(direction: Direction) {
  if @cloth is not none { return }
  tip = @game.winding.tip()
  if @reachable.first_where(it => Direction.between(tip, it) == direction) is some(peg) {
    lead(peg)
  } else {
    @refusal = if @game.winding.is_finished() { :finished } else { :no_way }
  }
}

pub fn unwind_last_move() {
  if not @game.moves.is_empty() { change_to(@game.moves[..@game.moves.size - 1]) }
}

pub fn start_over() { change_to([]) }

pub fn step_back() {
  var wound = @game.moves
  if @history.undo(edit wound) { show(wound) }
}

pub fn step_forward() {
  var wound = @game.moves
  if @history.redo(edit wound) { show(wound) }
}

pub fn ask_for_hint() {
  if not @has_hint { return }
  return_to_frame()
  @advice = Hint.find(@game)
}

pub fn weave() {
  chest.keep(@pattern.id, Cloth.weave(@game) else return)
  @is_woven = true
}

// Shows the frame as it stands, with nothing left over from earlier moves.
pub fn return_to_frame() {
  @is_woven = false
  @advice = none
  @refusal = none
  @pointed_at = none
}

// Makes a change that Undo can take back.
fn change_to(take wound: List<Peg>) {
  if wound != @game.moves { @history.record(@game.moves) }
  show(wound)
}

fn show(take wound: List<Peg>) {
  id = @pattern.id
  @windings.change(it => it[id] = copy wound)
  @last_shown = wound
  return_to_frame()
}
