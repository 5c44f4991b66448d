import random { Rng }
import ./book
import ./dyer { Difficulty }
import ./samples { at, drawn, played }
import ./solvable

test "a row that comes off has its turn as its line, and a turn that wasn't finished doesn't" {
  plan = Plan(played([at(-4, 0), at(0, 3), at(13, 3)]), [[], [at(9, 6)], [at(-4, 9)]])
  expect plan.with_thread(played([at(-4, 0)])).chalk()
    == [[at(-4, 0), at(0, 3)], [at(9, 6)], [at(-4, 9)]]
}

test "crossing a row rubs out its line, whether or not the thread followed it" {
  plan = Plan(played([]), [[at(-4, 0), at(0, 3)], [at(9, 6)]])
  expect plan.with_thread(played([at(0, 3)])).chalk() == [[], [at(9, 6)], []]
}

test "the thread doesn't follow a line that it has left, even if it has come back to it" {
  chalk: List<List<Peg>> = [[at(-4, 0), at(-8, 0), at(-4, 3), at(0, 3)]]
  expect Plan(played([at(-4, 0)]), chalk).can_follow()
  expect not Plan(played([at(-4, 0), at(-4, 3)]), chalk).can_follow()
}

test "the thread stops at a row that has no line, though a later one has" {
  plan = Plan(played([]), [[at(0, 3)], [], [at(0, 9)]]).followed()
  expect plan.game.moves == [at(0, 3)] and plan.chalk() == [[], [], [at(0, 9)]]
}

test "a line clashes with the thread of an earlier turn, even an unfinished one, but not its own" {
  game = played([at(-4, 3)])
  expect Plan(copy game, [[], [], [at(-4, 3)]]).clashes_at(at(-4, 3))
  expect not Plan(game, [[at(-4, 3)]]).clashes_at(at(-4, 3))
}

test "saved chalk can be anything, and never causes a panic" (chalk: List<List<Peg>>) {
  expect Plan(played([at(0, 3)]), chalk).followed().lines.size == 3
}

// Mostly heads for the row, so that a good many turns are finished.
fn pick(choices: [Peg], goal: Peg, edit rng: Rng) -> Peg? {
  if choices.has(goal) and rng.chance(0.5) { goal } else { rng.choice(choices) }
}

// Every state of a game in which someone winds, unwinds, chalks and follows the chalk at random.
fn wander(level: Difficulty, seed: Int) -> List<Plan> {
  var rng = random.new(seed)
  var plan = Plan(Game(drawn(3 + rng.below(11), 1 + rng.below(4), level, seed).puzzle()), [])
  var states = List<Plan>()
  for _ in 0..30 {
    game = copy plan.game
    line = copy plan.lines[rng.below(plan.lines.size)]
    match rng.below(10) {
      0 => plan = unwound_to(plan, game.winding.stops[rng.below(game.winding.stops.size)].peg)
      1 => plan = plan.followed()
      2..=5 => {
        peg = pick(game.reachable(), game.winding.goal(), edit rng) else continue
        plan = plan.with_thread(game.after([peg]))
      }
      else => {
        peg = pick(line.reachable(), line.goal(), edit rng) else continue
        plan = plan.with_line(line.row, line.pegs + [peg])
      }
    }

    states.push(copy plan)
  }

  states
}

fn unwound_to(plan: Plan, peg: Peg) -> Plan {
  plan.with_thread(Game.replay(plan.game.puzzle, plan.game.moves_up_to(peg)))
}

// The model splits the moves into turns, and makes no use of lengths.
fn turns_of(game: Game) -> List<List<Peg>> {
  var turns: List<List<Peg>> = [[]]
  for peg in game.moves {
    turns[turns.size - 1].push(peg)
    if 0 <= peg.x <= game.winding.frame.width { turns.push([]) }
  }

  turns
}

test "unwinding to any peg and following the chalk puts back every row that came off" (
  level: Difficulty,
  seed: u32,
) {
  set_time_limit(120s)
  plan = wander(level, seed).max_by(it => it.game.moves.size) else panic("nothing was played")
  (was, rows) = (plan.game.winding, plan.game.winding.next_row())
  var peg_by_peg = copy plan
  for stop in was.stops.reversed() {
    peg_by_peg = unwound_to(peg_by_peg, stop.peg)
    for unwound in [unwound_to(plan, stop.peg), copy peg_by_peg] {
      now = Plan(copy unwound.game, unwound.chalk()).followed().game
      expect now.winding.starts[..rows] == was.starts
      expect turns_of(now)[..rows] == turns_of(plan.game)[..rows]
    }
  }
}

test "each pattern in the book comes back whole from its chalk, however far it's unwound" {
  set_time_limit(120s)
  game = solvable.follow_the_dyer(book.patterns[each(0..book.patterns.size)].puzzle())
  plan = Plan(game, [])
  for stop in plan.game.winding.stops { expect unwound_to(plan, stop.peg).followed() == plan }
}

test "following the chalk is the same as winding its pegs by hand" (level: Difficulty, seed: u32) {
  set_time_limit(120s)
  for plan in wander(level, seed) {
    // This is the whole way from the knot, by the wound rows and then by the chalk.
    var way = turns_of(plan.game)[..plan.game.winding.next_row()].flat_map(turn => turn)
    for line in plan.lines[plan.game.winding.next_row()..] {
      way.extend(line.pegs)
      if line.tip() != line.goal() { break }
    }

    made = plan.game.moves.size
    var by_hand = copy plan
    if way.size >= made and way[..made] == plan.game.moves {
      for peg in way[made..] {
        if not by_hand.game.reachable().has(peg) { break }
        by_hand = by_hand.with_thread(by_hand.game.after([peg]))
      }
    }

    expect plan.followed() == by_hand and plan.can_follow() == (by_hand != plan)
  }
}

test "the pegs that clash are those that two lines share, or a line and an earlier turn" (
  level: Difficulty,
  seed: u32,
) {
  set_time_limit(120s)
  for plan in wander(level, seed) {
    (frame, turns) = (plan.game.winding.frame, turns_of(plan.game))
    for peg in frame.pegs() {
      rows = plan.lines.filter(line => line.pegs.has(peg)).map(line => line.row)
      is_taken = turns.find_where(turn => turn.has(peg)) is some(turn) and rows.any(it => it > turn)
      expect plan.clashes_at(peg) == (frame.side_pegs.has(peg) and (rows.size > 1 or is_taken))
    }
  }
}
