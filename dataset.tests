fn record(take answers: List<Bool>) -> Record { Record { label: "yes", answers } }

test "a dataset needs a record, but needn't have a condition" {
  expect Dataset.new(["tall"], []) fails :no_records
  expect Dataset.new([], [record([])]).records.size == 1
}

test "two conditions can't share a name" {
  records = [record([true, true, false])]
  expect Dataset.new(["tall", "old", "tall"], records) fails :repeated_condition("tall")
}

test "each record has to answer exactly the conditions" {
  good = record([true, false])
  expect Dataset.new(["tall", "old"], [good, record([true])]) fails :wrong_answer_count(1, 2, 1)
  expect Dataset.new(["tall"], [good]) fails :wrong_answer_count(0, 1, 2)
}

fn costing(cost: Cost) -> Record { Record { label: "yes", answers: [], cost } }

test "a cost is 0 or more, and is 1 if it isn't given" {
  expect Cost.of(0) == 0 and Cost.of(-1) is none
  expect record([]).cost == 1
}

test "the costs can add up to a trillion, and no more" {
  records: List<Record> = [costing(400_000_000_000), costing(600_000_000_000), costing(0)]
  expect Dataset.new([], records).records == records
  expect Dataset.new([], records + [record([])]) fails :costs_too_large
}

test "costs whose sum would overflow are refused too" {
  huge = List.filled(each(1, 2, 4), costing(each(1 << 62, Int.max_value())))
  expect Dataset.new([], [costing(each(0, 2))] + huge) fails :costs_too_large
}

test "a refusal says what to mend" {
  expect "{InvalidDataset.costs_too_large}"
    == "the costs add up to more than 1,000,000,000,000, so use a larger unit"
  expect "{InvalidDataset.no_records}" == "there are no records, so there's no label to predict"
  expect "{InvalidDataset.wrong_answer_count(7, 2, 1)}" == "record 7 has 1 answer, but needs 2"
  expect "{InvalidDataset.repeated_condition("tall")}" == `more than one condition is named "tall"`
}

test "a name can't add a line to a refusal" {
  expect "{InvalidDataset.repeated_condition("a\nb")}"
    == "more than one condition is named \"a\u{fffd}b\""
}
