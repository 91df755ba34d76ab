// The text that an outcome prints.

import rulelist { Dataset, Penalty, Record, find }
import ../samples
import ./helpers { claims_that_cost_1, small_and_large_claims }

test "an optimal list prints with its mistakes and its score" {
  data = samples.parse("x:10 x:11 x:10 y:01 y:01 y:01 z:00 z:00 z:00 x:00")
  expect "{find(data, 0.5)}" == """
    if a then x (3 records, 0 mistakes)
    else if b then y (3 records, 0 mistakes)
    else z (4 records, 1 mistake)
    1 mistake, score 2, optimal
    """
}

test "a large score has commas, like the counts beside it" {
  data = samples.parse("x:1 ".repeat(3000) + "y:0 ".repeat(2000))
  expect "{find(data, 1200.0625)}".ends_with("\n0 mistakes, score 1,200.0625, optimal")
}

test "a search that's stopped early gives its gap, and doesn't say that it's optimal" {
  outcome = find(samples.random_dataset(1, 300, 12, 3), 0.5, tries: 0)
  expect outcome.gap() > 0 and not outcome.is_optimal()
  expect "{outcome}".ends_with(" of the best possible") and not "{outcome}".contains("optimal")
}

test "the number that's printed after \"within\" is the gap" {
  // The best list has three rules. Before its first step, the search only knows that it needs two.
  // The last condition repeats the first, since with just one field there would be no gap.
  data = samples.parse("w:1001 x:0100 y:0010 z:0000 ".repeat(2000))
  outcome = find(data, 1200.25, tries: 0)
  expect outcome.lower_bound == 2400.5 and outcome.gap() == 1200.25
  expect "{outcome}".lines().last()
    == "0 mistakes, score 3,600.75, within 1,200.25 of the best possible"
}

test "the smallest gap is printed in full, and isn't called optimal" {
  outcome = find(samples.parse("w:1001 x:0100 y:0010 z:0000"), 0.000001, tries: 0)
  expect "{outcome}".lines().last()
    == "0 mistakes, score 0.000003, within 0.000001 of the best possible"
}

test "every printed line gives its cost after its mistakes" {
  expect "{find(small_and_large_claims(), 50)}" == """
    if over $500 then review (10 records, 8 mistakes, cost 200)
    else pay (90 records, 1 mistake, cost 60)
    9 mistakes, cost 260, score 310, optimal
    """
}

test "a large cost has commas" {
  expect "{find(small_and_large_claims(), 1600)}" == """
    always pay (100 records, 3 mistakes, cost 1,860)
    3 mistakes, cost 1,860, score 1,860, optimal
    """
  expect "{find(samples.parse("a$400000000000 b$600000000000"), 1)}" == """
    always b (2 records, 1 mistake, cost 400,000,000,000)
    1 mistake, cost 400,000,000,000, score 400,000,000,000, optimal
    """
}

test "no cost is printed if every cost is 1" {
  expect "{find(claims_that_cost_1(each(false, true)), 0.5)}" == """
    always pay (100 records, 3 mistakes)
    3 mistakes, score 3, optimal
    """
}

test "costs are printed if any isn't 1, even if they average 1 and each mistake costs 1" {
  data = samples.parse("x:1 x:1 y:1 " + each("y:0$0 y:0$2", "y:0$0 y:0", "y:0$2 y:0"))
  expect "{find(data, 0.5)}" == """
    if a then x (3 records, 1 mistake, cost 1)
    else y (2 records, 0 mistakes, cost 0)
    1 mistake, cost 1, score 1.5, optimal
    """
}

test "a label or a name can't add a line to the card, overwrite one or hide the rest" {
  data = Dataset.new(
    ["paid\nlate"],
    [
      Record { label: "review\r", answers: [true] },
      Record { label: "pay\n0 mistakes, score 0, optimal\u{1b}[8m", answers: [false] },
    ],
  )

  outcome = find(data, 0.5)
  expect "{outcome}" == """
    if paid\u{fffd}late then review\u{fffd} (1 record, 0 mistakes)
    else pay\u{fffd}0 mistakes, score 0, optimal\u{fffd}[8m (1 record, 0 mistakes)
    0 mistakes, score 0.5, optimal
    """
}

test "any names and labels are kept as they are, and print safely, a line to a rule" (
  name: Text,
  first: Text,
  second: Text,
  penalty: Penalty,
) {
  data = Dataset.new(
    [name],
    [Record { label: first, answers: [true] }, Record { label: second, answers: [false] }],
  )

  outcome = find(data, penalty)
  expect outcome.short_card() == "{outcome}"
  lines = "{outcome}".split('\n').map(line => Text(line))
  expect lines.all(line => not line.chars.any(c => c.is_unsafe_to_print()))
  if first != second and penalty < 1 {
    expect lines.size == 3 and outcome.list.rules[0].name == name
    expect outcome.list.predict([true]) == first and outcome.list.predict([false]) == second
  } else {
    expect lines.size == 2 and outcome.list.otherwise.label == min(first, second)
  }
}
