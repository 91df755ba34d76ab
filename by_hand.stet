// What any list would score if it were applied by hand, whether or not a search would try it. The
// claims about the gap are written in these terms, which are never compiled.
//
// A list is an `order` of conditions, and `labels` with one for each rule and one for the "else".

import ./dataset { Dataset, Record }
import ./scoring { Penalty, Score }

pub spec fn holds(answers: [Bool], condition: Int) -> Bool { answers.get(condition) == true }

// The first rule that a record matches, counting from 0. The "else" is line `order.size`.
pub spec fn line_for(answers: [Bool], order: [Size]) -> Int {
  claim 0 <= result <= order.size
  claim every earlier in 0..result { not holds(answers, order[earlier]) }
  claim result == order.size or holds(answers, order[result])

  if order.size == 0 or holds(answers, order[0]) { 0 } else { 1 + line_for(answers, order[1..]) }
}

pub spec fn is_right(record: Record, order: [Size], labels: [Text]) -> Bool {
  line = line_for(record.answers, order)
  line < labels.size and labels[line] == record.label
}

pub spec fn mistakes_of(records: [Record], order: [Size], labels: [Text]) -> Int {
  records.count(record => not is_right(record, order, labels))
}

// Whether the conditions are the dataset's, and each line has a label. A condition may be repeated,
// and a label may be any text.
pub spec fn is_list(data: Dataset, order: [Size], labels: [Text]) -> Bool {
  labels.size == order.size + 1 and every condition in order { condition < data.conditions.size }
}

// The score is in a Score's units, which are millionths of a mistake.
pub spec fn score_of(data: Dataset, penalty: Penalty, order: [Size], labels: [Text]) -> Int {
  mistakes_of(data.records, order, labels) * 1_000_000 + penalty.units * order.size
}

pub spec fn no_list_scores_below(bound: Score, data: Dataset, penalty: Penalty) -> Bool {
  every order: List<Size> {
    every labels: List<Text> {
      if is_list(data, order, labels) { bound.units <= score_of(data, penalty, order, labels) }
    }
  }
}

pub spec fn no_single_rule_scores_below(bound: Score, data: Dataset, penalty: Penalty) -> Bool {
  every condition: Size {
    every labels: List<Text> {
      if is_list(data, [condition], labels) {
        bound.units <= score_of(data, penalty, [condition], labels)
      }
    }
  }
}
