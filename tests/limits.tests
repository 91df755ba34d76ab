// Which penalties are allowed, the most tries, the largest costs, and very many conditions.

import rulelist { Penalty, Score, find }
import ../samples

test "a penalty is 0 or more, and has up to six places" {
  (text, expected) = each(("0", Penalty(0)), ("0.5", Penalty(0.5)), ("0.000001", Penalty(0.000001)))
  expect Score.read(text) is some(score) and Penalty.of(score) == expected
  expect Score.read("-1") is some(negative) and Penalty.of(negative) is none
  expect Score.read(each("0.0000001", "five", "")) is none
}

test "the largest penalty and the most tries don't overflow" {
  outcome = find(samples.parse("x:1 y:0"), Score.units(Int.max_value()), 1 << 56)
  expect "{outcome}" == "always x (2 records, 1 mistake)\n1 mistake, score 1, optimal"
}

test "the largest costs don't overflow, however many conditions could each save them" {
  penalty = each(Penalty(0), Penalty(300_000_000_000), Penalty(Score.units(Int.max_value())))
  few = samples.Problem { data: samples.parse("a:1$400000000000 b:0$600000000000"), penalty }
  outcome = find(samples.repeated(few, each(1, 50, 200)).data, penalty)
  expect outcome.list.score == min(penalty, 400_000_000_000) and outcome.is_optimal()
}

test "thousands of conditions that overlap are searched within a test's limit on work" {
  few = samples.Problem { data: samples.shaped_dataset(:copies, 2000, 9), penalty: 0.5 }
  outcome = find(samples.repeated(few, 4000).data, few.penalty)
  expect outcome.is_optimal() and outcome.list.score == find(few.data, few.penalty).list.score
}
