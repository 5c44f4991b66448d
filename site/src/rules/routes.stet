// Searches for ways into the next row. A route lists the pegs to lead the thread to, and ends
// with the row's first peg.
//
// Use these when you need the routes themselves. To ask only whether a turn can have some length,
// use sweep.stet, which names no route, but is quick however long the turn is.
import ./peg { Peg, is_distance, span }
import ./winding { Winding, led_along, led_to }

type Trail { winding: Winding, route: List<Peg>, length: Int }

// Returns none if there's no way into the next row. This is Dijkstra's search.
pub fn shortest(winding: Winding) -> List<Peg>? {
  var trails: List<Trail> = [Trail { winding, route: [], length: 0 }]
  var settled = List<Peg>()
  while trails.pop() is some(trail) {
    if trail.winding.next_row() > winding.next_row() { return trail.route }
    tip = trail.winding.tip()
    if settled.has(tip) { continue }
    settled.push(tip)
    for peg in trail.winding.reachable() {
      if settled.has(peg) { continue }
      length = trail.length + (span(tip, peg) else panic("a crooked stretch was offered"))
      trails.push(Trail {
        winding: led_to(copy trail.winding, peg),
        route: trail.route + [peg],
        length,
      })
    }

    trails.sort_by(it => -it.length)
  }

  none
}

// How many more moves to side pegs may be tried. Several searches can share one budget.
pub type Budget = unlimited | tries(Int)

// Uses up one try, or returns false if there's none left.
fn Budget.spend(edit self) -> Bool {
  :tries(left) = self else return true
  if left <= 0 { return false }
  self = :tries(left - 1)
  true
}

// Every route that starts the next row when exactly `start` units of thread have been used. Only
// ask this of a short turn, since a long one may have millions.
pub fn all_arriving_at(winding: Winding, start: Int) -> List<List<Peg>> {
  claim every route in result {
    route.first() is some(peg) and can_reach_by(winding, peg, start)
  }

  var budget = Budget.unlimited
  some_arriving_at(winding, start, edit budget)
}

// As many of those routes as are found before the budget runs out.
pub fn some_arriving_at(winding: Winding, start: Int, edit budget: Budget) -> List<List<Peg>> {
  claim every route in result {
    route.first() is some(peg) and can_reach_by(winding, peg, start)
  }

  goal = winding.goal()
  var routes = List<List<Peg>>()
  for peg in winding.reachable() {
    length = span(winding.tip(), peg) else panic("a crooked stretch was offered")
    slack = start - winding.used() - length
    if peg == goal {
      if slack == 0 { routes.push([peg]) }
    } else if is_within(peg, goal, slack) and budget.spend() {
      for rest in some_arriving_at(led_to(copy winding, peg), start, edit budget) {
        routes.push([peg] + rest)
      }
    }
  }

  routes
}

spec fn can_reach_by(winding: Winding, peg: Peg, latest: Int) -> Bool {
  winding.allows(peg) and every length: Int {
    if is_distance(winding.tip(), peg, length) { winding.used() + length <= latest }
  }
}

fn is_within(from: Peg, to: Peg, length: Int) -> Bool {
  length > 0 and (to.x - from.x).pow(2) + (to.y - from.y).pow(2) <= length.pow(2)
}

// The winding as it would end with no more detours, or none if it's in a dead end.
pub fn finished_directly(winding: Winding) -> Winding? {
  if winding.is_finished() { return winding }
  var rest = led_along(winding, try shortest(winding))
  while not rest.is_finished() { rest = led_to(rest, rest.goal()) }
  rest
}
