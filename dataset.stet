// The labeled records that a list is fitted to, and the names of their conditions.

import printf { replace_control_chars }

// `answers[i]` says whether the dataset's condition i holds for this record.
pub data Record { label: Text, answers: List<Bool> }

pub type Dataset { pub readonly conditions: List<Text>, pub readonly records: List<Record> }
  claim @records.size > 0
  claim every record in @records { record.answers.size == @conditions.size }

pub type InvalidDataset =
  | no_records
  | repeated_condition(Text)
  | wrong_answer_count(record: Size, expected: Size, found: Size)

InvalidDataset is Shown {
  fn text(self) -> Text {
    match self {
      :no_records => "there are no records, so there's no label to predict"
      :repeated_condition(name) =>
        "more than one condition is named \"{replace_control_chars(name)}\""
      :wrong_answer_count(record, expected, found) =>
        "record {record} has {found.with_noun("answer", "answers")}, but needs {expected}"
    }
  }
}

// Checks that there's a record, that each one answers every condition, and that no two conditions
// share a name, which would make a printed list ambiguous.
pub fn Dataset.new(take conditions: List<Text>, take records: List<Record>) -> Dataset
    fails InvalidDataset {
  claim if succeeds {
    result.conditions == old conditions and result.records == old records
  }

  claim succeeds
    == (old records.size > 0
      and (every record in old records { record.answers.size == old conditions.size })
      and every at, name in old conditions { not (old conditions)[..at].has(name) })

  if records.is_empty() { fail :no_records }

  var names = Set<Text>()
  for done, name in conditions {
    invariant every other: Text { names.has(other) == conditions[..done].has(other) }

    if not names.add(name) { fail :repeated_condition(name) }
  }

  if records.find_where(record => record.answers.size != conditions.size) is some(at) {
    fail :wrong_answer_count(at, conditions.size, records[at].answers.size)
  }

  Dataset { conditions, records }
}
