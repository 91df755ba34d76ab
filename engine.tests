import ./model
import ./samples { Problem }
import ./scoring

fn finished(data: Dataset, penalty: Penalty) -> Engine {
  var engine = Engine.new(data, penalty)
  while not engine.is_finished() { engine.step() }
  engine
}

// Checks both bounds after every step, and that they meet at the best score.
fn expect_sound_search(problem: Problem) {
  best = model.best_score(problem.data, problem.penalty)
  var engine = Engine.new(problem.data, problem.penalty)
  loop {
    score = scoring.fit(problem.data, engine.best_order, problem.penalty).score
    bound = engine.lower_bound()
    expect score == Score(engine.packed.unavoidable) + engine.best_cost
    expect bound <= best <= score
    expect engine.is_finished() == (bound == score)
    if engine.is_finished() { return }

    engine.step()
    expect engine.lower_bound() >= bound
  }
}

test "the best score is always between the bounds, and they meet" (seed: u64) {
  expect_sound_search(samples.small_problem(seed))
}

test "a rule is worth having only if it saves more than its penalty" {
  data = samples.parse("x:1 x:1 y:0 y:0 y:0")
  expect finished(data, 1.999999).best_order == [0]
  expect finished(data, 2).best_order == []
}

test "a rule that predicts the else's label can shield records from a later rule" {
  data = samples.parse("x:11 x:11 x:11 y:01 y:01 x:00 x:00 x:00")
  expect finished(data, 0.5).best_order == [0, 1]
}

test "the largest penalty doesn't overflow" {
  engine = finished(samples.parse("x:1 y:0"), Score.units(Int.max_value()))
  expect engine.best_order == [] and engine.lower_bound() == 1
}
