// The gap, and the word "optimal": rule 6 of NOTES.md.

import rulelist { Search, find }
import ../model
import ../samples

test "a finished search returns a list with the best score" (seed: u64) {
  problem = samples.small_problem(seed)
  outcome = find(problem.data, problem.penalty)
  expect outcome.list.score == model.best_score(problem.data, problem.penalty)
  expect outcome.is_optimal() and outcome.gap() == 0
}

test "wherever a search stops, no list beats it by more than the gap" (seed: u64, tries: u8) {
  problem = samples.small_problem(seed, conditions: 7)
  outcome = find(problem.data, problem.penalty, Size(tries))
  best = model.best_score(problem.data, problem.penalty)
  expect outcome.list.score - outcome.gap() <= best
  expect outcome.list.score == best or not outcome.is_optimal()
}

test "a search that's run a little at a time narrows its gap, and ends the same" (seed: u64) {
  problem = samples.small_problem(seed, conditions: 6)
  var running = Search.new(problem.data, problem.penalty)
  while not running.is_finished() {
    before = running.outcome()
    expect not before.is_optimal()
    running.advance(1)
    after = running.outcome()
    expect after.list.score <= before.list.score and after.lower_bound >= before.lower_bound
  }

  expect "{running.outcome()}" == "{find(problem.data, problem.penalty)}"
}

test "advancing a copy of a search closes only the copy's gap" {
  data = samples.named(
    ["A", "B", "C", "A again"],
    [(10, "w:1001"), (10, "x:0100"), (10, "y:0010"), (10, "z:0000")],
  )

  original = Search.new(data, 1)
  var advanced = copy original
  advanced.advance(1000)
  expect advanced.is_finished() and not original.is_finished()
  expect "{advanced.outcome()}".ends_with("\n0 mistakes, score 3, optimal")
  expect "{original.outcome()}".ends_with("\n0 mistakes, score 3, within 1 of the best possible")
}
