import ./samples
import ./scoring

fn tidied_order(text: Str, penalty: Penalty, order: [Size]) -> List<Size> {
  tidied(Packed.new(samples.parse(text)), penalty, order).order
}

test "a rule moves up or down past the one that it overlaps, and the others stay" {
  records = "x:100 y:010 z:001 z:101 w:000 w:000 "
  expect tidied_order(records, 0.5, [0, 1, 2]) == [1, 2, 0]
  expect tidied_order(records, 0.5, [1, 2, 0]) == [1, 2, 0]
  expect tidied_order(records, 0.5, [2, 0, 1]) == [2, 0, 1]
}

test "a rule that catches nothing where it is can be moved instead of dropped" {
  expect tidied_order("x:10 x:10 y:11 w:00 w:00", 0.5, [0, 1]) == [1, 0]
  expect tidied_order("x:10 x:10 y:11 w:00 w:00", 1, [0, 1]) == [0]
}

type Condition = Int where 0 <= it < 10

// The lists may repeat a condition, and the records can fill several words.
test "any list is left no worse, with no rule to drop or to move, whatever the labels" (
  seed: u64,
  conditions: List<Condition>,
) {
  problem = samples.with_costs(samples.small_problem(seed, records: 200, conditions: 10), seed)
  (data, penalty) = (problem.data, problem.penalty)
  first = conditions.first_items(12).map(each => Size(each % data.conditions.size))
  order = tidied(Packed.new(data), penalty, first).order
  score = scoring.fit(data, order, penalty).score
  expect score <= scoring.fit(data, first, penalty).score
  for at, condition in order {
    others = order[..at] + order[at + 1..]
    expect scoring.fit(data, others, penalty).score > score
    for place in 0..=others.size {
      moved = others[..place] + [condition] + others[place..]
      expect scoring.fit(data, moved, penalty).score >= score
    }
  }
}
