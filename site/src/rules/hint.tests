import random { Rng }
import ./book
import ./design { fewest_rows, grid_size }
import ./dyer { Difficulty }
import ./frame { Side, starting_side }
import ./link
import ./samples { Cells, at, drawn, played }
import ./pattern { Pattern }
import ./winding { led_along }

test "a hint carries on from a detour that the dyer didn't take" {
  expect Hint.find(played([at(-4, 3)])) == :lead_to(at(0, 3))
}

test "a hint unwinds only as far as the mistake" {
  expect Hint.find(played([at(-4, 0), at(-8, 0), at(-4, 3)])) == :unwind_to(at(-4, 0))
  expect Hint.find(played([at(-4, 0), at(0, 3), at(9, 6), at(0, 9)])) == :unwind_to(at(0, 3))
  expect Hint.find(played([at(0, 3)])) == :unwind_to(knot)
}

test "hints finish every pattern in the book, even for a player who keeps straying" {
  set_time_limit(120s)
  var game = Game(book.patterns[each(0..12)].puzzle())
  for turn in 0..300 {
    take_hint(edit game, Hint.find(game) else break)
    if turn % 3 == 0 and game.reachable().last() is some(peg) { game.lead(peg) }
  }

  expect score.percent(game) == 100
}

fn take_hint(edit game: Game, given: Hint) {
  match given {
    :lead_to(peg) => game.lead(peg)
    :unwind_to(peg) => game = Game.replay(game.puzzle, game.moves_up_to(peg))
  }
}

// Takes every hint, but now and then wanders off by itself. Only that may call for unwinding.
fn expect_hints_to_finish(pattern: Pattern, seed: Int) {
  var game = Game(pattern.puzzle()), rng = random.new(seed), strays_left = 4, has_strayed = false
  while Hint.find(game) is some(given) {
    expect has_strayed or given is :lead_to(_)
    take_hint(edit game, given)
    has_strayed = strays_left > 0 and rng.chance(0.2)
    if not has_strayed { continue }
    strays_left -= 1
    for _ in 0..=rng.below(6) { game.lead(rng.choice(game.reachable()) else break) }
  }

  expect score.percent(game) == 100
}

type Rows = Int where fewest_rows <= it <= grid_size

test "hints finish any drawn motif" (rows: Rows, columns: Cells, level: Difficulty, seed: u32) {
  set_time_limit(120s)
  expect_hints_to_finish(drawn(rows, columns, level, seed), seed)
}

// A motif that's one cell wide leaves only 3 units of thread to spare.
test "hints finish the smallest, the narrowest and the largest drawings" {
  set_time_limit(120s)
  pattern = drawn(each(fewest_rows, grid_size), each(1, grid_size), each(Difficulty.all), 1)
  expect_hints_to_finish(pattern, 1)
}

test "hints finish a link with blank edges, or with no dye at all" {
  id = "knotty_{each(".-.-.", "...-.i.-...", "i-.-.-.")}_Blank"
  expect_hints_to_finish(link.from_id(id) else panic("it was refused"), each(0..10))
}

// Tries every move, to see if a player who obeys the numbers on the pegs can still score 100%.
fn can_win_by_the_numbers(game: Game) -> Bool {
  if game.winding.is_finished() { return score.percent(game) == 100 }
  row = game.winding.next_row()
  game.slack() > 0 and game.reachable().any(peg => {
    next = game.after([peg])
    (next.winding.next_row() == row or next.drift(row) == 0) and can_win_by_the_numbers(next)
  })
}

type FewRows = Int where fewest_rows <= it <= 5

test "a hint leads on if the game can be won, and else unwinds the least that it can" (
  rows: FewRows,
  columns: Cells,
  level: Difficulty,
  seed: u32,
) {
  set_time_limit(120s)
  var game = Game(drawn(rows, columns, level, seed).puzzle()), rng = random.new(seed)
  for _ in 0..30 {
    given = Hint.find(game) else break
    var advised = copy game
    take_hint(edit advised, given)
    expect (given is :lead_to(_)) == can_win_by_the_numbers(game)
    expect can_win_by_the_numbers(advised)
    if game.moves.get(advised.moves.size) is some(undone) {
      expect not can_win_by_the_numbers(advised.after([undone]))
    }

    if rng.chance(0.6) and rng.choice(game.reachable()) is some(peg) {
      game.lead(peg)
    } else {
      game = advised
    }
  }
}

test "a hint doesn't unwind a blank row that's lined up, though the dyer's started elsewhere" {
  // The dyer's turns are 9, 11 and 9. After 9 and 3, a last turn of 8 + 5 + 4 still scores 100%.
  stripes = link.from_id("gentle_mmm-...-mmm_Stripes") else panic("it was refused")
  game = Game.replay(stripes.puzzle(), [at(-4, 0), at(0, 3), at(9, 6)])
  expect score.percent(game.after([at(-8, 6), at(-4, 9), at(0, 9)])) == 100
  expect Hint.find(game) == :lead_to(at(-8, 6))
}

// Lines up row after row for as long as it can. On a blank one it goes straight down, which leaves
// it ever further behind the dyer, or now and then roams far off, over pegs that later rows need.
fn hurried(pattern: Pattern, edit rng: Rng) -> Game {
  var game = Game(pattern.puzzle())
  for row, dyes in pattern.motif.rows {
    if dyes.any(dye => dye != :undyed) {
      if game.slack() > pattern.difficulty.longest { break }
      ways = routes.all_arriving_at(game.winding, game.puzzle.solution.starts[row])
      game = game.after(rng.choice(ways) else break)
      continue
    }

    for _ in 0..if rng.chance(0.2) { rng.below(20) } else { 0 } {
      next = game.after([rng.choice(game.reachable()) else break])
      if next.winding.next_row() == row and routes.shortest(next.winding) is not none {
        game = next
      }
    }

    game = game.after(routes.shortest(game.winding) else break)
  }

  game
}

// The time limit is for all of a game's hints together.
test "hints come promptly and lead to 100%, however many rows are blank and however they're wound" (
  columns: Cells,
  seed: u32,
) {
  set_time_limit(30s)
  var rng = random.new(seed)
  var game =
    hurried(drawn(grid_size, columns, :knotty, seed, blank_share: each(0.7, 1.0)), edit rng)
  take_hint(edit game, Hint.find(game) else return)
  while Hint.find(game) is some(given) {
    expect given is :lead_to(_)
    take_hint(edit game, given)
  }
}

test "however soon a hint stops weighing long turns, it unwinds once at most and leads to 100%" (
  columns: Cells,
  level: Difficulty,
  seed: u32,
  tries: u8,
) {
  set_time_limit(120s)
  var rng = random.new(seed)
  var game = hurried(drawn(7, columns, level, seed, blank_share: 0.7), edit rng)
  take_hint(edit game, Hint.find(game, tries: tries) else return)
  while Hint.find(game, tries: tries) is some(given) {
    expect given is :lead_to(_)
    take_hint(edit game, given)
  }
}

// A slow model, which takes the turns in order and has no limit.
fn plain_hint(game: Game) -> Hint {
  if plain_move(game) is some(peg) { return :lead_to(peg) }
  for kept in reverse 1..game.moves.size {
    if plain_move(Game.replay(game.puzzle, game.moves[..kept])) is not none {
      return :unwind_to(game.moves[kept - 1])
    }
  }

  :unwind_to(knot)
}

fn plain_move(game: Game) -> Peg? {
  (winding, row) = (game.winding, game.winding.next_row())
  if winding.is_finished() or score.rows_lined_up(game) < row { return none }
  route = try routes.all_arriving_at(winding, game.puzzle.solution.starts[row]).first_where(it => {
    [Side.left, :right].all(side => can_finish(game.puzzle, led_along(winding, it), side))
  })

  route[0]
}

fn can_finish(puzzle: Puzzle, winding: Winding, side: Side) -> Bool {
  if winding.is_finished() { return true }
  row = winding.next_row()
  if starting_side(row) != side {
    return can_finish(puzzle, led_to(winding, winding.goal()), side)
  }

  choices = routes.all_arriving_at(winding, winding.used() + puzzle.turn_length(row))
  choices.any(route => can_finish(puzzle, led_along(winding, route), side))
}

test "with no blank row, a hint is just the model's, and its limit plays no part" (
  rows: Rows,
  columns: Cells,
  level: Difficulty,
  seed: u32,
) {
  set_time_limit(120s)
  pattern = drawn(rows, columns, level, seed, blank_share: 0.0)
  if pattern.motif.rows.any(dyes => dyes.all(dye => dye == :undyed)) { return }
  var game = Game(pattern.puzzle()), rng = random.new(seed)
  for _ in 0..60 {
    given = Hint.find(game, tries: 0) else break
    expect given == plain_hint(game)
    if rng.chance(0.3) and rng.choice(game.reachable()) is some(peg) {
      game.lead(peg)
    } else {
      take_hint(edit game, given)
    }
  }
}
