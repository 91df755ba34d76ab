import ./samples

test "advance stops with the step that uses up its tries" {
  data = samples.random_dataset(1, 300, 20, 3)
  tries = each(0, 1, 100, 5000)
  var running = Search.new(data, 0.5), stepped = Engine.new(data, 0.5)
  limit = stepped.tries.total + tries
  while stepped.tries.total < limit { stepped.step() }

  running.advance(tries)
  expect running.engine.tries.total == stepped.tries.total and not running.is_finished()
}

test "a list is only replaced by one with a lower score" (seed: u64) {
  problem = samples.small_problem(seed, conditions: 7)
  var running = Search.new(problem.data, problem.penalty)
  while not running.is_finished() {
    before = running.outcome().list
    running.advance(1)
    after = running.outcome().list
    expect after.score < before.score or after == before
  }
}

// test/work.sh measures each call as the difference between stopping before it and after it.
type Stage = dataset | started | advanced | reported

// Returns the tries that have been counted by then.
fn run_until(stage: Stage, data: Dataset) -> Int {
  if stage is :dataset { return 0 }

  var running = Search.new(data, 0.5)
  if stage is not :started { running.advance(300_000) }
  if stage is :reported { _ = running.outcome() }
  running.engine.tries.total
}
