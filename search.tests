import random
import ./dataset { Record }
import ./samples

test "advance stops with the step that uses up its tries" {
  data = samples.random_dataset(1, 300, 20, 3)
  tries = each(0, 1, 100, 5000)
  var running = Search.new(data, 0.5), stepped = Engine.new(data, 0.5)
  limit = stepped.tries + tries
  while stepped.tries < limit { stepped.step() }

  running.advance(tries)
  expect running.engine.tries == stepped.tries and not running.is_finished()
}

test "a list is only replaced by one with a lower score" (seed: u64) {
  problem = samples.small_problem(seed, conditions: 7)
  var running = Search.new(problem.data, problem.penalty)
  while not running.is_finished() {
    before = running.outcome().list
    running.advance(1)
    after = running.outcome().list
    expect after.score < before.score or after == before
  }
}

// test/work.sh measures each call as the difference between stopping before it and after it.
type Stage = dataset | started | advanced | reported

// Returns the tries that have been counted by then.
fn run_until(shape: samples.Shape, records: Size, conditions: Size, stage: Stage) -> Int {
  data = samples.shaped_dataset(shape, records, conditions)
  if stage is :dataset { return 0 }

  var running = Search.new(data, 0.5)
  if stage is not :started { running.advance(300_000) }
  if stage is :reported { _ = running.outcome() }
  running.engine.tries
}

// Makes up records with costs from 1 to `max_cost`, and starts a search if `is_started`. A label
// mostly follows from the answers, so that lists are long. Returns the number of rules.
fn start_with(
  shape: samples.Shape,
  records: Size,
  conditions: Size,
  labels: Size,
  max_cost: Size,
  is_started: Bool,
) -> Int {
  var rng = random.new(2)
  data = samples.dataset_of(
    samples.shaped_dataset(shape, records, conditions).records.map(record => {
      usual = (record.answers.find(true) else 0) + record.answers.count(answer => answer)
      label = "{if rng.below(10) == 0 { rng.below(labels) } else { usual % labels }}"
      Record { label, answers: record.answers, cost: 1 + rng.below(max_cost) }
    })
  )

  if is_started { Search.new(data, 0.5).engine.best_order.size } else { 0 }
}
