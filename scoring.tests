import ./samples

test "a record that matches several rules is counted under the first" {
  data = samples.parse("x:11 y:01 x:10 z:00 y:11")
  list = fit(data, [0, 1], 0)
  expect list.rules.map(rule => rule.then.caught) == [[0, 2, 4], [1]]
  expect list.otherwise.caught == [3]
  expect fit(data, [1, 0], 0).rules.map(rule => rule.then.caught) == [[0, 1, 4], [2]]
}

test "a rule's label comes from the records that it catches, and not from all that match it" {
  list = fit(samples.parse("x:11 x:11 x:11 y:01 z:00"), [0, 1], 0)
  expect list.rules[1]
    == Rule { condition: 1, name: "b", then: Branch { label: "y", caught: [3], mistakes: 0 } }
}

test "with no costs, a branch equals one that's written without a cost" {
  written = Branch { label: "x", caught: [0, 1, 2], mistakes: 1 }
  expect fit(samples.parse("x x y"), [], 0).otherwise == written and written.cost() == 1
}

test "of equally common labels, the one that sorts first wins" {
  data = samples.parse(each("b a c", "c c b a a", "a b b a", "b b a a"))
  expect fit(data, [], 0).otherwise.label == "a"
}

test "the score is the mistakes plus a penalty for each rule, but none for the else" {
  data = samples.parse("x:10 x:10 y:10 y:01 z:00 z:00 x:00")
  list = fit(data, [0, 1], 0.1)
  expect list.mistakes == 2 and list.score == 2.2
  expect fit(data, [], 0.1).score == 4
}

test "a new record gets the label of the first rule that it matches" {
  list = fit(samples.parse("x:10 y:01 z:00"), [1, 0], 0)
  expect list.predict([true, true]) == "y"
  expect list.predict([true, false]) == "x"
  expect list.predict([false, false]) == "z"
}

test "a record with too few or too many answers gets no prediction" {
  list = fit(samples.parse("x:10 y:01"), [0], 0)
  expect list.predict([true]) fails WrongAnswerCount { expected: 2, found: 1 }
  expect list.predict([true, true, true]) fails WrongAnswerCount { expected: 2, found: 3 }
  expect "{WrongAnswerCount { expected: 2, found: 1 }}" == "the record has 1 answer, but needs 2"
}

test "a list prints as an index card" {
  data = samples.parse("x:10 x:10 y:10 y:01 z:00 z:00")
  expect "{fit(data, [], 0)}" == "always x (6 records, 4 mistakes)"
  expect "{fit(data, [0, 1], 0)}" == """
    if a then x (3 records, 1 mistake)
    else if b then y (1 record, 0 mistakes)
    else z (2 records, 0 mistakes)
    """
}

test "a list of thousands of rules is fitted within a test's limit on work" {
  data = samples.dataset_of(List.filled_by(4000, at => {
    Record { label: "{at}", answers: List.filled_by(4000, condition => condition == at) }
  }))

  list = fit(data, List.filled_by(3999, at => Size(at)), 0)
  expect list.rules.all(rule => rule.then.caught == [rule.condition])
  expect list.otherwise.caught == [3999] and list.mistakes == 0
}
