// The labels, mistakes and costs of a list's lines and of its breakdown: rules 1 to 3 of NOTES.md.

import rulelist { Dataset, LabelEntry, Penalty, find }
import ../model
import ../samples
import ./helpers { claims_that_cost_1, expect_branch, overlapping_claims, small_and_large_claims }

test "a label wins by its cost, then by its records, and then by sorting first" {
  (records, label, mistakes, cost) = each(
    ("a$6 b$3 b$3", "b", 1, 6),
    ("b$6 a$6", "a", 1, 6),
    ("a$0 b$0 b$0", "b", 1, 0),
    ("a$0 a$0 b$1", "b", 2, 0),
  )

  list = find(samples.parse(records), 1).list
  expect list.otherwise.label == label and list.mistakes == mistakes and list.cost == cost
}

test "where every record is free, the list is the guess, and its mistakes are still counted" {
  outcome = find(samples.parse("x:1$0 y:0$0 y:0$0"), 0)
  expect outcome.list.rules.is_empty() and outcome.list.score == 0 and outcome.is_optimal()
  expect_branch(outcome.list.otherwise, "y", 3, 1)
}

test "each line has the label, the mistakes and the cost that its records give" (seed: u64) {
  problem = samples.with_costs(samples.small_problem(seed), seed)
  list = find(problem.data, problem.penalty).list
  branches = list.rules.map(rule => rule.then) + [list.otherwise]
  for branch in branches {
    own = branch.caught.map(at => problem.data.records[at])
    wrong = own.filter(record => record.label != branch.label)
    expect model.costliest_label(own) == branch.label
    expect branch.mistakes == wrong.size and branch.cost() == model.total_cost(wrong)
  }

  expect list.cost == branches.sum(branch => branch.cost())
}

fn breakdown_text(data: Dataset, penalty: Penalty) -> Text {
  entries = find(data, penalty).list.breakdown
  entries.map(entry => "{entry.label} {(entry.records, entry.mistakes, entry.cost)}").join(", ")
}

test "the breakdown tells misses from false alarms" {
  expect breakdown_text(small_and_large_claims(), 50) == "pay (97, 8, 200), review (3, 1, 60)"
}

test "the breakdown is there with no costs, and has a label that no line predicts" {
  expect breakdown_text(claims_that_cost_1(each(false, true)), 0.5)
    == "pay (97, 0, 0), review (3, 3, 3)"
}

test "a mistake is in the entry for its record's own label" {
  expect breakdown_text(overlapping_claims(7, 20), 1)
    == "pay (5, 0, 0), return (4, 1, 7), review (4, 0, 0)"
  expect breakdown_text(overlapping_claims(20, 7), 1)
    == "pay (5, 0, 0), return (4, 0, 0), review (4, 1, 7)"
}

test "the breakdown is what predicting each record gives" (seed: u64, tries: u8) {
  problem = samples.with_costs(samples.supplier_problem(seed, 8, 12, flags: 2), seed)
  list = find(problem.data, problem.penalty, Size(tries)).list
  labels = Set.of(problem.data.records.map(record => record.label)).keys().sorted()
  expect list.breakdown == labels.map(label => {
    own = problem.data.records.filter(record => record.label == label)
    wrong = own.filter(record => list.predict(record.answers) != label)
    LabelEntry { label, records: own.size, mistakes: wrong.size, cost: model.total_cost(wrong) }
  })

  expect list.mistakes == list.breakdown.sum(entry => entry.mistakes)
  expect list.cost == list.breakdown.sum(entry => entry.cost)
}
