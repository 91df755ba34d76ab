// The lists that every outcome has to match or beat: rule 4 of NOTES.md.

import rulelist { Dataset, Record, Score, find }
import ../model
import ../samples
import ./helpers {
  bad_and_good_suppliers, expect_a_review_of_each, expect_branch, expect_the_twenty_paid,
  find_at_once_or_by_default, sixty_suppliers,
}

// Always guessing one label.

test "where no rule can help, the list is the guess" {
  // No conditions, one record, one label, the same answers throughout, and a tie in every group.
  data = samples.parse(each("y: x: x:", "x:1", "x:10 x:01", "y:10 x:10 x:10", "y:1 x:1 y:0 x:0"))
  outcome = find(data, 0)
  expect outcome.list.rules.is_empty() and outcome.list.otherwise.label == "x"
  expect outcome.is_optimal()
}

test "wherever a search stops, it's no worse than guessing" (seed: u64, tries: u8) {
  problem = samples.small_problem(seed, conditions: 7)
  list = find(problem.data, problem.penalty, Size(tries)).list
  expect list.score <= Score(model.cost_of_one_label(problem.data.records))
}

// The list made by hand.

fn expect_no_worse_than_handmade(problem: samples.Problem, tries: Size) {
  list = find(problem.data, problem.penalty, tries).list
  expect list.score <= model.handmade_score(problem.data, problem.penalty)
}

test "wherever a search stops, it's no worse than the list made by hand" (seed: u64, tries: u8) {
  expect_no_worse_than_handmade(samples.small_problem(seed, conditions: 30), Size(tries))
}

test "with costs, a search is no worse than the list made by hand" (seed: u64, tries: u8) {
  problem = samples.with_costs(samples.small_problem(seed, conditions: 20), seed)
  expect_no_worse_than_handmade(problem, Size(tries))
}

test "suppliers with flags score no worse than the list made by hand" (seed: u64, tries: u8) {
  expect_no_worse_than_handmade(samples.supplier_problem(seed, 25, 3, flags: 5), Size(tries))
}

test "a condition that overlaps every supplier is asked before the bad ones" {
  list = find(bad_and_good_suppliers(7, 43, no_receipt: 4), 5).list
  expect list.score == 309 and list.mistakes == 269
  expect list.rules[0].condition == 50
  expect_branch(list.rules[0].then, "return", 200, 0)
  expect_a_review_of_each(7, list.rules[1..])
  expect_branch(list.otherwise, "pay", 4300, 129)
}

// The best list of one field.

test "no list of one field scores less, with or without costs" (seed: u64, tries: u8) {
  plain = samples.field_problem(seed, 20, 3)
  problem = each(plain, samples.with_costs(plain, seed))
  expect find(problem.data, problem.penalty, Size(tries)).list.score
    <= model.best_score_of_one_field(problem.data, problem.penalty)
}

fn with_last_condition_first(data: Dataset) -> Dataset {
  last = data.conditions.size - 1
  Dataset.new(data.conditions[last..] + data.conditions[..last], data.records.map(record => {
    Record { ..record, answers: record.answers[last..] + record.answers[..last] }
  }))
}

test "a claim with no receipt is returned before any supplier is paid, wherever that's listed" {
  set_time_limit(120s)
  data = sixty_suppliers(no_receipt: 4)
  list = find_at_once_or_by_default(each(data, with_last_condition_first(data)), 5).list
  expect list.score == 105 and list.mistakes == 0
  expect list.rules[0].name == data.conditions[60]
  expect_branch(list.rules[0].then, "return", 240, 0)
  expect_the_twenty_paid(list.rules[1..], list.otherwise)
}

test "a weekend that no rule needs leaves the suppliers' list alone, wherever it's listed" {
  set_time_limit(120s)

  // Each supplier has an even number of claims, so this holds for every second one of each.
  suppliers = sixty_suppliers()
  var records = copy suppliers.records
  for at in 0..records.size { records[at].answers.push(at % 2 == 1) }
  data = Dataset.new(suppliers.conditions + ["weekend"], records)
  list = find_at_once_or_by_default(each(data, with_last_condition_first(data)), 5).list
  expect list.score == 100 and list.mistakes == 0
  expect_the_twenty_paid(list.rules, list.otherwise)
}

test "offering \"not S\" for each supplier doesn't make the list worse" {
  set_time_limit(120s)
  data = samples.dataset_of(sixty_suppliers().records.map(record => {
    Record { ..record, answers: record.answers + record.answers.map(answer => not answer) }
  }))

  list = find_at_once_or_by_default(data, 5).list
  expect list.score == 100 and list.mistakes == 0
}
