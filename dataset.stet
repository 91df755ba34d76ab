// The labeled records that a list is fitted to, and the names of their conditions.

import printf { replace_control_chars }

// What's lost if a list gives a record any label but its own, in a unit that the user chooses.
pub type Cost = Int where it >= 0

// The most that a dataset's costs can add up to.
const max_total_cost = 1_000_000_000_000

// `answers[i]` says whether the dataset's condition i holds for this record.
pub data Record { label: Text, answers: List<Bool>, cost: Cost = 1 }

pub type Dataset {
  pub readonly conditions: List<Text>,
  pub readonly records: List<Record>,
  internal readonly total_cost: Size,
  internal readonly has_costs: Bool,
}
  claim @records.size > 0
  claim every record in @records { record.answers.size == @conditions.size }
  claim @total_cost == @records.sum(record => record.cost)
  claim @has_costs == any record in @records { record.cost != 1 }

pub type InvalidDataset =
  | no_records
  | repeated_condition(Text)
  | wrong_answer_count(record: Size, expected: Size, found: Size)
  | costs_too_large

InvalidDataset is Shown {
  fn text(self) -> Text {
    match self {
      :no_records => "there are no records, so there's no label to predict"
      :repeated_condition(name) =>
        "more than one condition is named \"{replace_control_chars(name)}\""
      :wrong_answer_count(record, expected, found) =>
        "record {record} has {found.with_noun("answer", "answers")}, but needs {expected}"
      :costs_too_large =>
        "the costs add up to more than {max_total_cost.with_commas()}, so use a larger unit"
    }
  }
}

// Checks that there's a record, that each one answers every condition, that the costs are within
// their limit, and that no two conditions share a name, which would make a printed list ambiguous.
pub fn Dataset.new(take conditions: List<Text>, take records: List<Record>) -> Dataset
    fails InvalidDataset {
  claim if succeeds {
    result.conditions == old conditions and result.records == old records
  }

  claim succeeds
    == (old records.size > 0
      and (every record in old records { record.answers.size == old conditions.size })
      and (old records).sum(record => record.cost) <= 1_000_000_000_000
      and every at, name in old conditions { not (old conditions)[..at].has(name) })

  if records.is_empty() { fail :no_records }

  var names = Set<Text>()
  for done, name in conditions {
    invariant every other: Text { names.has(other) == conditions[..done].has(other) }

    if not names.add(name) { fail :repeated_condition(name) }
  }

  if records.find_where(record => record.answers.size != conditions.size) is some(at) {
    fail :wrong_answer_count(at, conditions.size, records[at].answers.size)
  }

  var total_cost = 0, has_costs = false
  for done, record in records {
    invariant total_cost == records[..done].sum(each => each.cost)
    invariant has_costs == any each in records[..done] { each.cost != 1 }

    // One cost can be as large as any Int, so it's compared before it's added.
    if record.cost > max_total_cost - total_cost { fail :costs_too_large }
    total_cost += record.cost
    if record.cost != 1 { has_costs = true }
  }

  Dataset { conditions, records, total_cost, has_costs }
}
