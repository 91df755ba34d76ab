// The list doesn't depend on the order of the records.

import random
import rulelist { Record, find }
import ../model
import ../samples

fn expect_same_when_shuffled(problem: samples.Problem, seed: u64, tries: Size) {
  var records = copy problem.data.records, rng = random.new(seed)
  rng.shuffle(edit records)
  shuffled = find(samples.dataset_of(records), problem.penalty, tries)
  expect "{shuffled}" == "{find(problem.data, problem.penalty, tries)}"
}

test "the order of the records doesn't change the list" (seed: u64, tries: u8) {
  expect_same_when_shuffled(samples.small_problem(seed, conditions: 7), seed, Size(tries))
}

test "the order of the records doesn't change a list with costs" (seed: u64, tries: u8) {
  problem = samples.with_costs(samples.small_problem(seed, conditions: 20), seed)
  expect_same_when_shuffled(problem, seed, Size(tries))
}

test "the order of the records doesn't change a list of suppliers" (seed: u64, tries: u8) {
  problem = samples.supplier_problem(seed, 20, 4, flags: each(0, 1))
  expect_same_when_shuffled(problem, seed, Size(tries))
}

test "the order of the records doesn't change a list of suppliers with costs" (seed: u64) {
  problem = samples.with_costs(samples.supplier_problem(seed, 20, 4), seed)
  expect_same_when_shuffled(problem, seed, 0)
}

test "the order of the records doesn't change a list with several fields" (seed: u64) {
  expect_same_when_shuffled(samples.field_problem(seed, 20, 3), seed, 0)
}

test "the order of the records doesn't choose between two labels that suit the else equally" {
  // The best lists have nine rules, and end with x or with y. The one made by hand ends with p.
  labels = "p p p x x x x x y y y y y p".words().list()
  counts = [10, 10, 10, 2, 2, 2, 2, 2, 2, 2, 2, 2, 2, 1]
  var records = List<Record>()
  for at, label in labels {
    answers = List.filled_by(labels.size, condition => condition == at)
    records.grow_by(counts[at], Record { label, answers })
  }

  data = samples.dataset_of(records)
  expect find(data, 0.5, tries: 0).list.score == 4.5 and model.handmade_score(data, 0.5) == 5
  expect_same_when_shuffled(samples.Problem { data, penalty: 0.5 }, u64(each(0..10)), 0)
}
