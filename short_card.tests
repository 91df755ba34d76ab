import random
import ./dataset { Dataset }
import ./model
import ./samples

// Groups the list that asks every condition in turn.
fn lines_of(records: Str) -> List<Line> {
  data = samples.parse(records)
  list = scoring.fit(data, List.filled_by(data.conditions.size, at => Size(at)), 0)
  lines_for(list.rules, data)
}

fn rules_by_line(records: Str) -> List<List<Size>> { lines_of(records).map(line => line.rules) }

test "rules with one label share the line of the first, which has their totals" {
  expect lines_of("x:100$9 y:100$2 y:010 x:001$9 y:001$3 z:001$0 x:000") == [
    Line { label: "x", rules: [0, 2], records: 5, mistakes: 3, cost: 5 },
    Line { label: "y", rules: [1], records: 1 },
  ]
}

test "a rule doesn't pass another whose record it would take" {
  expect rules_by_line("x:100 y:010 x:001 " + each("y:011", "y:010 x:011")) == [[0], [1], [2]]
}

test "an overlap on the shared line, or above it, doesn't keep rules apart" {
  expect rules_by_line("x:111 y:010 x:001") == [[0, 2], [1]]
  expect rules_by_line("z:1111 x:0100 y:0010 x:0001") == [[0], [1, 3], [2]]
}

test "a rule can pass one that has itself moved out of the way" {
  expect rules_by_line("x:1000 y:0100 x:0011 y:0001") == [[0, 2], [1, 3]]
}

test "where a label has two lines, a rule joins the first that it can" {
  expect rules_by_line("x:1000 y:0110 x:0010 x:0001") == [[0, 3], [1], [2]]
  expect rules_by_line("x:1000 y:0111 x:0010 x:0001") == [[0], [1], [2, 3]]
  expect rules_by_line("x:1000 y:0110 x:0011 x:0001") == [[0], [1], [2, 3]]
}

fn expect_right_by_hand(data: Dataset, seed: u64) {
  var order = List.filled_by(data.conditions.size, at => Size(at)), rng = random.new(seed)
  rng.shuffle(edit order)
  rules = scoring.fit(data, order, 0).rules
  lines = lines_for(rules, data)
  expect lines.map(line => line.rules) == model.short_lines(rules, data.records)

  var rest = copy data.records
  for line in lines {
    own = rest.filter(record => line.rules.any(at => record.answers[order[at]]))
    wrong = own.filter(record => record.label != line.label)
    expect (line.records, line.mistakes, line.cost)
      == (own.size, wrong.size, model.total_cost(wrong))
    rest.retain(record => not line.rules.any(at => record.answers[order[at]]))
  }
}

test "the lines are the model's, and have the totals that they give by hand" (seed: u64) {
  problem = each(
    samples.small_problem(seed, records: 30, conditions: 10),
    samples.supplier_problem(seed, 10, 3, flags: 2),
  )

  expect_right_by_hand(samples.with_costs(problem, seed).data, seed)
}
