// No rule has a better place, which is rule 5 of NOTES.md, and none can be spared.

import rulelist { Dataset, Penalty, find }
import ../model
import ../samples
import ./helpers { expect_branch, overlapping_claims, small_and_large_claims }

fn expect_no_better_place(problem: samples.Problem, tries: Size) {
  list = find(problem.data, problem.penalty, tries).list
  for at, rule in list.rules {
    others = list.rules[..at] + list.rules[at + 1..]
    for place in 0..=others.size {
      moved = others[..place] + [rule] + others[place..]
      expect model.cost_of_list(moved, list.otherwise.label, problem.data.records) >= list.cost
    }
  }
}

test "moving a rule never lowers the score, with or without costs" (seed: u64, tries: u8) {
  problem = samples.small_problem(seed, conditions: 20)
  expect_no_better_place(each(problem, samples.with_costs(problem, seed)), Size(tries))
}

test "moving a rule never lowers the score of suppliers with flags" (seed: u64, tries: u8) {
  problem = samples.supplier_problem(seed, 12, 3, flags: 4)
  expect_no_better_place(each(problem, samples.with_costs(problem, seed)), Size(tries))
}

test "a list that's found late in a search has no rule to move either" {
  data = samples.random_dataset(u64(each(0..20)), 200, 20, 3)
  expect_no_better_place(samples.Problem { data, penalty: 0.25 }, 20_000)
}

test "of two rules that overlap, the one with the dearer record there comes first" {
  (data, names, first, second) = each(
    (overlapping_claims(7, 20), "over $500, no receipt", "review", "return"),
    (overlapping_claims(20, 7), "no receipt, over $500", "return", "review"),
  )

  list = find(data, 1).list
  expect list.rules.map(rule => rule.name).join(", ") == names and list.score == 9
  expect_branch(list.rules[0].then, first, 5, 1)
  expect_branch(list.rules[1].then, second, 3, 0)
  expect_branch(list.otherwise, "pay", 5, 0)
  expect list.rules[0].then.cost() == 7
}

fn expect_no_spare_rule(data: Dataset, penalty: Penalty, tries: Size) {
  list = find(data, penalty, tries).list
  order = list.rules.map(rule => rule.condition)
  for dropped in order {
    shorter = order.filter(condition => condition != dropped)
    expect model.score_of_order(data, shorter, penalty) > list.score
  }
}

test "dropping any one rule would raise the score, even if rules are free" (seed: u64, tries: u8) {
  problem = samples.small_problem(seed, conditions: 12)
  expect_no_spare_rule(problem.data, problem.penalty, Size(tries))
}

test "a list with costs has no rule to spare" (seed: u64, tries: u8) {
  problem = samples.with_costs(samples.small_problem(seed, conditions: 20), seed)
  expect_no_spare_rule(problem.data, problem.penalty, Size(tries))
}

test "a list that's found late in a search has no rule to spare either" {
  expect_no_spare_rule(samples.random_dataset(u64(each(0..20)), 200, 20, 2), 0, 20_000)
}

test "a list of suppliers has no rule to spare" (seed: u64, has_flags: Bool) {
  problem = samples.supplier_problem(seed, 20, 3, flags: if has_flags { 3 } else { 0 })
  expect_no_spare_rule(problem.data, problem.penalty, 0)
}

test "a rule is kept only if it saves more of the cost than its penalty" {
  list = find(small_and_large_claims(), 1599.5).list
  expect list.rules.size == 1 and list.mistakes == 9 and list.cost == 260 and list.score == 1859.5
  expect find(small_and_large_claims(), 1600).list.rules.is_empty()
}

test "every line of a list catches a record" (seed: u64, tries: u8) {
  problem = samples.small_problem(seed, conditions: 7)
  list = find(problem.data, problem.penalty, Size(tries)).list
  expect list.rules.all(rule => rule.then.caught.size > 0) and list.otherwise.caught.size > 0
}

test "a condition that never holds, or always does, gets no rule even if rules are free" {
  data = samples.named(["never", "always", "cash"], [(3, "review:011"), (5, "pay:010")])
  expect "{find(data, 0)}" == """
    if cash then review (3 records, 0 mistakes)
    else pay (5 records, 0 mistakes)
    0 mistakes, score 0, optimal
    """
}
