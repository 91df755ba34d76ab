import ./samples

test "a record that matches several rules is counted under the first" {
  data = samples.parse("x:11 y:01 x:10 z:00 y:11")
  list = fit(data, [0, 1], 0)
  expect list.rules.map(rule => rule.then.caught) == [[0, 2, 4], [1]]
  expect list.otherwise.caught == [3]
  expect fit(data, [1, 0], 0).rules.map(rule => rule.then.caught) == [[0, 1, 4], [2]]
}

test "a rule's label comes from the records that it catches, and not from all that match it" {
  list = fit(samples.parse("x:11 x:11 x:11 y:01 z:00"), [0, 1], 0)
  expect list.rules[1]
    == Rule { condition: 1, name: "b", then: Branch { label: "y", caught: [3], mistakes: 0 } }
}

test "of equally common labels, the one that sorts first wins" {
  data = samples.parse(each("b a c", "c c b a a", "a b b a", "b b a a"))
  expect fit(data, [], 0).otherwise.label == "a"
}

test "the score is the mistakes plus a penalty for each rule, but none for the else" {
  data = samples.parse("x:10 x:10 y:10 y:01 z:00 z:00 x:00")
  list = fit(data, [0, 1], 0.1)
  expect list.mistakes == 2 and list.score == 2.2
  expect fit(data, [], 0.1).score == 4
}
