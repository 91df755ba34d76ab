// Problems where no record answers yes twice: rule 7 of NOTES.md.

import rulelist { Penalty, Score, Search, find }
import ../model
import ../samples
import ./helpers {
  bad_and_good_suppliers, expect_a_review_of_each, expect_branch, expect_the_twenty_paid,
  find_at_once_or_by_default, sixty_suppliers, suppliers_with_costs, three_suppliers,
}

fn expect_best_from_the_start(problem: samples.Problem) {
  outcome = find(problem.data, problem.penalty, tries: 0)
  expect outcome.list.score == model.best_score_if_exclusive(problem.data, problem.penalty)
  expect outcome.gap() == 0 and Search.new(problem.data, problem.penalty).is_finished()
}

test "where no record answers yes twice, the list has the best score" (seed: u64) {
  expect_best_from_the_start(samples.supplier_problem(seed, 20, 4))
}

test "with costs, suppliers get the best score" (seed: u64) {
  problem = samples.with_costs(samples.supplier_problem(seed, 20, 4), seed)
  expect_best_from_the_start(problem)
}

test "200 suppliers with up to 10 labels get the best score" {
  expect_best_from_the_start(samples.supplier_problem(u64(each(0..8)), 200, each(2, 3, 10)))
}

test "where no record answers yes twice, a search is finished as soon as it's started" {
  data = suppliers_with_costs()
  running = Search.new(data, 100)
  expect running.is_finished() and running.outcome().lower_bound == 30_575

  outcome = find_at_once_or_by_default(data, 100)
  for card in ["{outcome}", outcome.short_card()] {
    expect card.lines().last() == "808 mistakes, cost 29,875, score 30,575, optimal"
  }
}

test "advancing a search that's finished from the start changes nothing" {
  data = three_suppliers()
  var running = Search.new(data, 1)
  card = "{running.outcome()}"
  expect running.is_finished() and card.ends_with("\n2 mistakes, score 5, optimal")

  running.advance(1000)
  expect running.is_finished() and "{running.outcome()}" == card
}

test "7 bad suppliers of 50 get a rule each, and the rest are paid" {
  (penalty, score) = each((Penalty(5), Score(304)), (Penalty(0.5), Score(272.5)))
  list = find(bad_and_good_suppliers(7, 43), penalty).list
  expect list.score == score and list.mistakes == 269
  expect_a_review_of_each(7, list.rules)
  expect_branch(list.otherwise, "pay", 4300, 129)
}

test "the bad suppliers are found without any tries" {
  data = bad_and_good_suppliers(7, 43)
  expect find(data, 5, tries: 0).list.score == 304
  expect Search.new(data, 5).outcome().list.score == 304
}

test "13 bad suppliers of 100 get a rule each, and the rest are paid" {
  list = find(bad_and_good_suppliers(13, 87), 5).list
  expect list.score == 586 and list.mistakes == 521
  expect_a_review_of_each(13, list.rules)
  expect_branch(list.otherwise, "pay", 8700, 261)
}

test "the 7 suppliers whose few bad claims are dear get a rule each, with or without tries" {
  list = find_at_once_or_by_default(suppliers_with_costs(), 100).list
  expect list.mistakes == 808 and list.cost == 29_875 and list.score == 30_575
  expect list.rules.map(rule => rule.condition).sorted() == [0, 1, 2, 3, 4, 5, 6]
  for rule in list.rules { expect_branch(rule.then, "review", 100, 97) }
  expect_branch(list.otherwise, "pay", 4300, 129)
  expect list.rules.all(rule => rule.then.cost() == 2425) and list.otherwise.cost() == 12_900
}

test "the best list of suppliers may leave a less common label for its else" {
  data = sixty_suppliers()
  list = find(data, 5).list
  expect list.score == 100 and list.mistakes == 0
  expect_the_twenty_paid(list.rules, list.otherwise)
  expect model.handmade_score(data, 5) == 200
}
