import ./samples { at, played }

test "with no line selected, a peg leads the thread on, unwinds it or is refused" {
  plan = Plan(played([at(-4, 0)]), [[at(-4, 3)]])
  expect Choice.of(plan, none, at(-4, 3)) == :lead
  expect Choice.of(plan, none, each(at(0, 0), at(-4, 0))) == :unwind
  expect Choice.of(plan, none, at(9, 6)) == :refused(:out_of_turn)
}

test "with a line selected, a peg extends it, cuts it back, selects another row or is refused" {
  plan = Plan(played([at(-4, 0), at(0, 3)]), [[], [], [at(-4, 3)]])
  line = plan.lines[2]
  expect Choice.of(plan, line, at(-4, 0)) == :extend(line)
  expect Choice.of(plan, line, each(at(0, 6), at(-4, 3))) == :cut_back(line)
  expect Choice.of(plan, line, at(9, 6)) == :select(1)
  expect Choice.of(plan, line, at(0, 9)) == :refused(:crooked)

  // A wound row can't be selected.
  expect Choice.of(plan, line, at(0, 3)) == :refused(:out_of_turn)
}
