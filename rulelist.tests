import ./model
import ./samples { Suppliers }
import ./tests/helpers {
  expect_branch, overlapping_claims, small_and_large_claims, suppliers_with_costs,
}

fn find_at_once_or_by_default(data: Dataset, penalty: Penalty) -> Outcome {
  if each(true, false) { find(data, penalty, tries: 0) } else { find(data, penalty) }
}

test "a finished search returns a list with the best score" (seed: u64) {
  problem = samples.small_problem(seed)
  outcome = find(problem.data, problem.penalty)
  expect outcome.list.score == model.best_score(problem.data, problem.penalty)
  expect outcome.is_optimal() and outcome.gap() == 0
}

test "wherever a search stops, no list beats it by more than the gap" (seed: u64, tries: u8) {
  problem = samples.small_problem(seed, conditions: 7)
  outcome = find(problem.data, problem.penalty, Size(tries))
  best = model.best_score(problem.data, problem.penalty)
  expect outcome.list.score - outcome.gap() <= best
  expect outcome.list.score == best or not outcome.is_optimal()
  expect outcome.list.score <= Score(model.cost_of_one_label(problem.data.records))
}

test "every line of a list catches a record" (seed: u64, tries: u8) {
  problem = samples.small_problem(seed, conditions: 7)
  list = find(problem.data, problem.penalty, Size(tries)).list
  expect list.rules.all(rule => rule.then.caught.size > 0) and list.otherwise.caught.size > 0
}

fn expect_no_spare_rule(data: Dataset, penalty: Penalty, tries: Size) {
  list = find(data, penalty, tries).list
  order = list.rules.map(rule => rule.condition)
  for dropped in order {
    shorter = order.filter(condition => condition != dropped)
    expect scoring.fit(data, shorter, penalty).score > list.score
  }
}

test "dropping any one rule would raise the score, even if rules are free" (seed: u64, tries: u8) {
  problem = samples.small_problem(seed, conditions: 12)
  expect_no_spare_rule(problem.data, problem.penalty, Size(tries))
}

test "a list that's found late in a search has no rule to spare either" {
  expect_no_spare_rule(samples.random_dataset(u64(each(0..20)), 200, 20, 2), 0, 20_000)
}

test "a list of suppliers has no rule to spare" (seed: u64, has_flags: Bool) {
  problem = samples.supplier_problem(seed, 20, 3, flags: if has_flags { 3 } else { 0 })
  expect_no_spare_rule(problem.data, problem.penalty, 0)
}

fn expect_no_better_place(problem: samples.Problem, tries: Size) {
  list = find(problem.data, problem.penalty, tries).list
  for at, rule in list.rules {
    others = list.rules[..at] + list.rules[at + 1..]
    for place in 0..=others.size {
      moved = others[..place] + [rule] + others[place..]
      expect model.cost_of_list(moved, list.otherwise.label, problem.data.records) >= list.cost
    }
  }
}

test "moving a rule never lowers the score, with or without costs" (seed: u64, tries: u8) {
  problem = samples.small_problem(seed, conditions: 20)
  expect_no_better_place(each(problem, samples.with_costs(problem, seed)), Size(tries))
}

test "moving a rule never lowers the score of suppliers with flags" (seed: u64, tries: u8) {
  problem = samples.supplier_problem(seed, 12, 3, flags: 4)
  expect_no_better_place(each(problem, samples.with_costs(problem, seed)), Size(tries))
}

test "a list that's found late in a search has no rule to move either" {
  data = samples.random_dataset(u64(each(0..20)), 200, 20, 3)
  expect_no_better_place(samples.Problem { data, penalty: 0.25 }, 20_000)
}

test "a search that's run a little at a time narrows its gap, and ends the same" (seed: u64) {
  problem = samples.small_problem(seed, conditions: 6)
  var running = Search.new(problem.data, problem.penalty)
  while not running.is_finished() {
    before = running.outcome()
    expect not before.is_optimal()
    running.advance(1)
    after = running.outcome()
    expect after.list.score <= before.list.score and after.lower_bound >= before.lower_bound
  }

  expect "{running.outcome()}" == "{find(problem.data, problem.penalty)}"
}

test "where no rule can help, the list is the guess" {
  // No conditions, one record, one label, the same answers throughout, and a tie in every group.
  data = samples.parse(each("y: x: x:", "x:1", "x:10 x:01", "y:10 x:10 x:10", "y:1 x:1 y:0 x:0"))
  outcome = find(data, 0)
  expect outcome.list.rules.is_empty() and outcome.list.otherwise.label == "x"
  expect outcome.is_optimal()
}

fn bad_and_good_suppliers(bad: Size, good: Size, no_receipt: Size = 0) -> Dataset {
  samples.supplier_dataset([
    Suppliers { count: bad, review: 80, pay: 20, no_receipt },
    Suppliers { count: good, review: 3, pay: 97, no_receipt },
  ])
}

fn expect_a_review_of_each(bad: Size, rules: [Rule]) {
  expect rules.map(rule => rule.condition).sorted() == List.filled_by(bad, at => Size(at))
  for rule in rules { expect_branch(rule.then, "review", 100, 20) }
}

test "7 bad suppliers of 50 get a rule each, and the rest are paid" {
  (penalty, score) = each((Penalty(5), Score(304)), (Penalty(0.5), Score(272.5)))
  list = find(bad_and_good_suppliers(7, 43), penalty).list
  expect list.score == score and list.mistakes == 269
  expect_a_review_of_each(7, list.rules)
  expect_branch(list.otherwise, "pay", 4300, 129)
}

test "the bad suppliers are found without any tries" {
  data = bad_and_good_suppliers(7, 43)
  expect find(data, 5, tries: 0).list.score == 304
  expect Search.new(data, 5).outcome().list.score == 304
}

test "13 bad suppliers of 100 get a rule each, and the rest are paid" {
  list = find(bad_and_good_suppliers(13, 87), 5).list
  expect list.score == 586 and list.mistakes == 521
  expect_a_review_of_each(13, list.rules)
  expect_branch(list.otherwise, "pay", 8700, 261)
}

test "a condition that overlaps every supplier is asked before the bad ones" {
  list = find(bad_and_good_suppliers(7, 43, no_receipt: 4), 5).list
  expect list.score == 309 and list.mistakes == 269
  expect list.rules[0].condition == 50
  expect_branch(list.rules[0].then, "return", 200, 0)
  expect_a_review_of_each(7, list.rules[1..])
  expect_branch(list.otherwise, "pay", 4300, 129)
}

fn expect_no_worse_than_handmade(problem: samples.Problem, tries: Size) {
  list = find(problem.data, problem.penalty, tries).list
  expect list.score <= model.handmade_score(problem.data, problem.penalty)
}

test "wherever a search stops, it's no worse than the list made by hand" (seed: u64, tries: u8) {
  expect_no_worse_than_handmade(samples.small_problem(seed, conditions: 30), Size(tries))
}

test "suppliers with flags score no worse than the list made by hand" (seed: u64, tries: u8) {
  expect_no_worse_than_handmade(samples.supplier_problem(seed, 25, 3, flags: 5), Size(tries))
}

// The list made by hand reviews the 40 in the middle. The best one pays the other 20.
fn sixty_suppliers(no_receipt: Size = 0) -> Dataset {
  samples.supplier_dataset([
    Suppliers { count: 10, pay: 300, no_receipt },
    Suppliers { count: 40, review: 50, no_receipt },
    Suppliers { count: 10, pay: 20, no_receipt },
  ])
}

fn expect_the_twenty_paid(rules: [Rule], otherwise: Branch) {
  names = sixty_suppliers().conditions
  expect rules.map(rule => rule.name).sorted() == (names[..10] + names[50..]).sorted()
  expect rules.all(rule => rule.then.label == "pay")
  expect_branch(otherwise, "review", 2000, 0)
}

test "the best list of suppliers may leave a less common label for its else" {
  data = sixty_suppliers()
  list = find(data, 5).list
  expect list.score == 100 and list.mistakes == 0
  expect_the_twenty_paid(list.rules, list.otherwise)
  expect model.handmade_score(data, 5) == 200
}

fn expect_best_from_the_start(problem: samples.Problem) {
  outcome = find(problem.data, problem.penalty, tries: 0)
  expect outcome.list.score == model.best_score_if_exclusive(problem.data, problem.penalty)
  expect outcome.gap() == 0 and Search.new(problem.data, problem.penalty).is_finished()
}

test "where no record answers yes twice, the list has the best score" (seed: u64) {
  expect_best_from_the_start(samples.supplier_problem(seed, 20, 4))
}

test "200 suppliers with up to 10 labels get the best score" {
  expect_best_from_the_start(samples.supplier_problem(u64(each(0..8)), 200, each(2, 3, 10)))
}

test "no list of one field scores less, with or without costs" (seed: u64, tries: u8) {
  plain = samples.field_problem(seed, 20, 3)
  problem = each(plain, samples.with_costs(plain, seed))
  expect find(problem.data, problem.penalty, Size(tries)).list.score
    <= model.best_score_of_one_field(problem.data, problem.penalty)
}

test "a rule is kept only if it saves more of the cost than its penalty" {
  list = find(small_and_large_claims(), 1599.5).list
  expect list.rules.size == 1 and list.mistakes == 9 and list.cost == 260 and list.score == 1859.5
  expect find(small_and_large_claims(), 1600).list.rules.is_empty()
}

test "of two rules that overlap, the one with the dearer record there comes first" {
  (data, names, first, second) = each(
    (overlapping_claims(7, 20), "over $500, no receipt", "review", "return"),
    (overlapping_claims(20, 7), "no receipt, over $500", "return", "review"),
  )

  list = find(data, 1).list
  expect list.rules.map(rule => rule.name).join(", ") == names and list.score == 9
  expect_branch(list.rules[0].then, first, 5, 1)
  expect_branch(list.rules[1].then, second, 3, 0)
  expect_branch(list.otherwise, "pay", 5, 0)
  expect list.rules[0].then.cost() == 7
}

test "the 7 suppliers whose few bad claims are dear get a rule each, with or without tries" {
  list = find_at_once_or_by_default(suppliers_with_costs(), 100).list
  expect list.mistakes == 808 and list.cost == 29_875 and list.score == 30_575
  expect list.rules.map(rule => rule.condition).sorted() == [0, 1, 2, 3, 4, 5, 6]
  for rule in list.rules { expect_branch(rule.then, "review", 100, 97) }
  expect_branch(list.otherwise, "pay", 4300, 129)
  expect list.rules.all(rule => rule.then.cost() == 2425) and list.otherwise.cost() == 12_900
}

test "where no record answers yes twice, a search is finished as soon as it's started" {
  data = suppliers_with_costs()
  running = Search.new(data, 100)
  expect running.is_finished() and running.outcome().lower_bound == 30_575

  outcome = find_at_once_or_by_default(data, 100)
  for card in ["{outcome}", outcome.short_card()] {
    expect card.lines().last() == "808 mistakes, cost 29,875, score 30,575, optimal"
  }
}

test "with costs, a search keeps its promises wherever it stops" (seed: u64, tries: u8) {
  problem = samples.with_costs(samples.small_problem(seed, conditions: 20), seed)
  expect_no_worse_than_handmade(problem, Size(tries))
  expect_no_spare_rule(problem.data, problem.penalty, Size(tries))
}

test "with costs, suppliers get the best score" (seed: u64) {
  problem = samples.with_costs(samples.supplier_problem(seed, 20, 4), seed)
  expect_best_from_the_start(problem)
}

fn with_last_condition_first(data: Dataset) -> Dataset {
  last = data.conditions.size - 1
  Dataset.new(data.conditions[last..] + data.conditions[..last], data.records.map(record => {
    Record { ..record, answers: record.answers[last..] + record.answers[..last] }
  }))
}

test "a claim with no receipt is returned before any supplier is paid, wherever that's listed" {
  set_time_limit(120s)
  data = sixty_suppliers(no_receipt: 4)
  list = find_at_once_or_by_default(each(data, with_last_condition_first(data)), 5).list
  expect list.score == 105 and list.mistakes == 0
  expect list.rules[0].name == data.conditions[60]
  expect_branch(list.rules[0].then, "return", 240, 0)
  expect_the_twenty_paid(list.rules[1..], list.otherwise)
}

test "a weekend that no rule needs leaves the suppliers' list alone, wherever it's listed" {
  set_time_limit(120s)

  // Each supplier has an even number of claims, so this holds for every second one of each.
  suppliers = sixty_suppliers()
  var records = copy suppliers.records
  for at in 0..records.size { records[at].answers.push(at % 2 == 1) }
  data = Dataset.new(suppliers.conditions + ["weekend"], records)
  list = find_at_once_or_by_default(each(data, with_last_condition_first(data)), 5).list
  expect list.score == 100 and list.mistakes == 0
  expect_the_twenty_paid(list.rules, list.otherwise)
}

test "offering \"not S\" for each supplier doesn't make the list worse" {
  set_time_limit(120s)
  data = samples.dataset_of(sixty_suppliers().records.map(record => {
    Record { ..record, answers: record.answers + record.answers.map(answer => not answer) }
  }))

  list = find_at_once_or_by_default(data, 5).list
  expect list.score == 100 and list.mistakes == 0
}
