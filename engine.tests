import ./dataset { Record }
import ./model
import ./samples { Problem }
import ./scoring

fn finished(data: Dataset, penalty: Penalty) -> Engine {
  var engine = Engine.new(data, penalty)
  while not engine.is_finished() { engine.step() }
  engine
}

// Checks both bounds after every step, and that they meet at the best score.
fn expect_bounds_meet_at(best: Score, problem: Problem) {
  var engine = Engine.new(problem.data, problem.penalty)
  loop {
    score = scoring.fit(problem.data, engine.best_order, problem.penalty).score
    bound = engine.lower_bound()
    expect score == engine.best_score
    expect bound <= best <= score
    expect engine.is_finished() == (bound == score)
    if engine.is_finished() { return }

    engine.step()
    expect engine.lower_bound() >= bound
  }
}

fn expect_sound_search(problem: Problem) {
  expect_bounds_meet_at(model.best_score(problem.data, problem.penalty), problem)
}

test "the best score is always between the bounds, and they meet" (seed: u64) {
  expect_sound_search(samples.small_problem(seed))
}

test "the bounds hold for longer lists, and records that fill several words" {
  expect_sound_search(samples.small_problem(u64(each(0..40)), records: 400, conditions: 9))
}

// A set of conditions takes a word for each 64 of them.
test "the bounds hold when a few conditions are repeated to make hundreds" {
  problem = samples.small_problem(u64(each(0..25)), conditions: 7)
  best = model.best_score(problem.data, problem.penalty)
  expect_bounds_meet_at(best, samples.repeated(problem, each(64, 65, 128, 129, 320)))
}

test "the bounds hold with \"not A\" and \"A and B\", which make 210 conditions of 10" {
  seed = each(0..12)
  data = samples.combined(samples.random_dataset(u64(seed), 9, 10, 5))
  penalties: List<Penalty> = [0.000001, 0.25, 0.5, 1]
  problem = Problem { data, penalty: penalties[seed % 4] }
  expect_bounds_meet_at(model.best_score_of_few_records(problem.data, problem.penalty), problem)
}

test "the two models agree" (seed: u64) {
  problem = samples.small_problem(seed, records: 12)
  expect model.best_score_of_few_records(problem.data, problem.penalty)
    == model.best_score(problem.data, problem.penalty)
}

test "the model for exclusive conditions agrees with trying every list" (seed: u64) {
  problem = samples.supplier_problem(seed, 6, 3)
  expect model.best_score_if_exclusive(problem.data, problem.penalty)
    == model.best_score(problem.data, problem.penalty)
}

// The positions of the records that a prefix leaves.
fn left_by(data: Dataset, order: [Size]) -> List<Size> {
  scoring.fit(data, order, 0).otherwise.caught
}

test "no two extended prefixes catch the same records" (seed: u64) {
  problem = samples.small_problem(seed, conditions: 7)
  engine = finished(problem.data, problem.penalty)
  left = engine.extended.map(order => left_by(problem.data, order))
  expect Set.of(left).size == left.size
}

test "a prefix isn't discarded just for having an earlier one's fingerprint" (seed: u64) {
  problem = samples.small_problem(seed)
  var engine = Engine.new(problem.data, problem.penalty)
  _ = engine.explored.add([])
  while not engine.is_finished() {
    // Make the next prefix seem to leave what the empty one does.
    next = engine.waiting.peek() else panic("an unfinished search has a waiting prefix")
    remaining = engine.packed.remaining_after(engine.extended[next.parent] + [next.condition])
    engine.latest[remaining.fingerprint()] = []
    engine.step()
  }

  expect engine.lower_bound() == model.best_score(problem.data, problem.penalty)
}

test "of prefixes that catch the same records, the one with the lowest floor is extended" {
  // Asking a before b makes one mistake more than asking b first. Either could still catch up.
  data = samples.parse("y:11000 " + "x:10000 y:01000 p:00100 q:00010 r:00001 z:00000 ".repeat(5))
  engine = finished(data, 1)
  expect engine.extended.has([1, 0]) and not engine.extended.has([0, 1])
}

test "each rule that's tried is counted, so the tries limit the prefixes in memory" (seed: u64) {
  problem = samples.small_problem(seed, conditions: 9)
  engine = finished(problem.data, problem.penalty)
  expect engine.tries.total - engine.tries.for_dives
    >= engine.extended.size * problem.data.conditions.size
}

// The tries that have been counted at the start, and after some steps.
fn tries_counted(problem: Problem) -> (Int, Int) {
  var engine = Engine.new(problem.data, problem.penalty)
  at_start = engine.tries.total
  for _ in 0..300 { engine.step() }
  (at_start, engine.tries.total)
}

// The counts decide where a search stops and when it dives, so changing them changes users' lists.
test "the tries are counted exactly" {
  expect tries_counted(Problem { data: samples.random_dataset(1, 300, 40, 3), penalty: 0.5 })
    == (1523, 7820)
  expect tries_counted(samples.supplier_problem(1, 40, 4, flags: 3)) == (2286, 12_190)
  expect tries_counted(samples.with_costs(samples.field_problem(3, 40, 4), 3)) == (6039, 19_745)
}

test "dives get about an eighth of the tries throughout a search" {
  var engine = Engine.new(samples.random_dataset(1, 300, 40, 3), 0.5)
  while engine.tries.total < 16_000 { engine.step() }
  expect not engine.is_finished()
  expect 1800 <= engine.tries.for_dives <= 2500
}

test "the first dive finds a long list that makes no mistakes" {
  // Each record has one condition and all that come after it, so only one order works.
  data = samples.dataset_of(List.filled_by(130, at => {
    Record {
      label: "{at % 13 % 2}",
      answers: List.filled_by(12, condition => condition >= at % 13),
    }
  }))

  expect Engine.new(data, 1).best_order == [0, 1, 2, 3, 4, 5, 6, 7, 8, 9, 10, 11]
}

test "a rule is worth having only if it saves more than its penalty" {
  data = samples.parse("x:1 x:1 y:0 y:0 y:0")
  expect finished(data, 1.999999).best_order == [0]
  expect finished(data, 2).best_order == []
}

test "a rule that predicts the else's label can shield records from a later rule" {
  data = samples.parse("x:11 x:11 x:11 y:01 y:01 x:00 x:00 x:00")
  expect finished(data, 0.5).best_order == [0, 1]
}

test "the largest penalty doesn't overflow" {
  engine = finished(samples.parse("x:1 y:0"), Score.units(Int.max_value()))
  expect engine.best_order == [] and engine.lower_bound() == 1
}

test "the bounds hold, and meet, when the records have costs" (seed: u64) {
  expect_sound_search(samples.with_costs(samples.small_problem(seed, conditions: 7), seed))
}

test "the bounds hold when records with costs are caught by hundreds of conditions" {
  seed = u64(each(0..60))
  problem = samples.with_costs(samples.small_problem(seed), seed)
  best = model.best_score(problem.data, problem.penalty)
  expect_bounds_meet_at(best, samples.repeated(problem, 320))
}
