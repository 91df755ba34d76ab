fn record(take answers: List<Bool>) -> Record { Record { label: "yes", answers } }

test "a dataset needs a record, but needn't have a condition" {
  expect Dataset.new(["tall"], []) fails :no_records
  expect Dataset.new([], [record([])]).records.size == 1
}

test "two conditions can't share a name" {
  records = [record([true, true, false])]
  expect Dataset.new(["tall", "old", "tall"], records) fails :repeated_condition("tall")
}

test "each record has to answer exactly the conditions" {
  good = record([true, false])
  expect Dataset.new(["tall", "old"], [good, record([true])]) fails :wrong_answer_count(1, 2, 1)
  expect Dataset.new(["tall"], [good]) fails :wrong_answer_count(0, 1, 2)
}

test "a refusal says what to mend" {
  expect "{InvalidDataset.no_records}" == "there are no records, so there's no label to predict"
  expect "{InvalidDataset.wrong_answer_count(7, 2, 1)}" == "record 7 has 1 answer, but needs 2"
  expect "{InvalidDataset.repeated_condition("tall")}" == `more than one condition is named "tall"`
}

test "a name can't add a line to a refusal" {
  expect "{InvalidDataset.repeated_condition("a\nb")}"
    == "more than one condition is named \"a\u{fffd}b\""
}
