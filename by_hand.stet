// What any list would score if it were applied by hand, whether or not a search would try it. The
// claims about the score and the gap are written in these terms, which are never compiled.
//
// A list is an `order` of conditions, and `labels` with one for each rule and one for the "else".

part proofs/by_hand

import ./dataset { Dataset, Record }
import ./scoring { Penalty, Score }

pub spec fn holds(answers: [Bool], condition: Int) -> Bool { answers.get(condition) == true }

// The first rule that a record matches, counting from 0. The "else" is line `order.size`.
pub spec fn line_for(answers: [Bool], order: [Size]) -> Int {
  claim 0 <= result <= order.size
  claim every earlier in 0..result { not holds(answers, order[earlier]) }
  claim result == order.size or holds(answers, order[result])

  if order.size == 0 or holds(answers, order[0]) { 0 } else { 1 + line_for(answers, order[1..]) }
}

pub spec fn is_right(record: Record, order: [Size], labels: [Text]) -> Bool {
  line = line_for(record.answers, order)
  line < labels.size and labels[line] == record.label
}

pub spec fn which_are_wrong(records: [Record], order: [Size], labels: [Text]) -> [Bool] {
  records.map(record => not is_right(record, order, labels))
}

pub spec fn mistakes_of(records: [Record], order: [Size], labels: [Text]) -> Int {
  records.count(record => not is_right(record, order, labels))
}

pub spec fn cost_of_mistakes(records: [Record], order: [Size], labels: [Text]) -> Int {
  records.sum(record => if is_right(record, order, labels) { 0 } else { record.cost })
}

// Whether the conditions are the dataset's, and each line has a label. A condition may be repeated,
// and a label may be any text.
pub spec fn is_list(data: Dataset, order: [Size], labels: [Text]) -> Bool {
  labels.size == order.size + 1 and every condition in order { condition < data.conditions.size }
}

// The score is in a Score's units, which are millionths of the costs' unit.
pub spec fn score_of(data: Dataset, penalty: Penalty, order: [Size], labels: [Text]) -> Int {
  cost_of_mistakes(data.records, order, labels) * 1_000_000 + penalty.units * order.size
}

pub spec fn no_list_scores_below(bound: Score, data: Dataset, penalty: Penalty) -> Bool {
  every order: List<Size> {
    every labels: List<Text> {
      if is_list(data, order, labels) { bound.units <= score_of(data, penalty, order, labels) }
    }
  }
}

// The order with this condition added, so that `place` rules come before it.
pub spec fn with_rule_at(order: [Size], place: Int, condition: Size) -> [Size] {
  require 0 <= place <= order.size

  order[..place] + [condition] + order[place..]
}

// Whether every list that moves one of these rules to another place scores at least `bound`. The
// lines may keep their labels, or be given any others.
pub spec fn no_move_scores_below(
  bound: Score,
  data: Dataset,
  penalty: Penalty,
  order: [Size],
) -> Bool {
  every at, condition in order {
    every place in 0..order.size {
      every labels: List<Text> {
        if labels.size == order.size + 1 {
          bound.units
            <= score_of(data, penalty, with_rule_at(order.without(at), place, condition), labels)
        }
      }
    }
  }
}

// Whether every list that drops one of these rules scores more than `bound`, with any labels.
pub spec fn every_drop_scores_above(
  bound: Score,
  data: Dataset,
  penalty: Penalty,
  order: [Size],
) -> Bool {
  every at in 0..order.size {
    every labels: List<Text> {
      if labels.size == order.size {
        bound.units < score_of(data, penalty, order.without(at), labels)
      }
    }
  }
}

// The records that are counted under this line.
pub spec fn records_under(records: [Record], order: [Size], line: Int) -> [Record] {
  records.filter(record => line_for(record.answers, order) == line)
}

pub spec fn cost_with_label(records: [Record], label: Text) -> Int {
  records.sum(record => if record.label == label { record.cost } else { 0 })
}

// Of the labels of the first `count` records, one whose records cost the most among all of them.
pub spec fn costliest_label(records: [Record], count: Int) -> Text {
  require count <= records.size
  claim every at in 0..count {
    cost_with_label(records, records[at].label) <= cost_with_label(records, result)
  }

  if count <= 0 { return "" }
  earlier = costliest_label(records, count - 1)
  last = records[count - 1].label
  if cost_with_label(records, last) > cost_with_label(records, earlier) { last } else { earlier }
}

pub spec fn costliest_labels(records: [Record], order: [Size]) -> [Text] {
  range_list(0, order.size + 1).map(line => {
    own = records_under(records, order, line)
    costliest_label(own, own.size)
  })
}

// The score when each line predicts its costliest label.
pub spec fn fitted_score(data: Dataset, penalty: Penalty, order: [Size]) -> Int {
  opaque

  claim result >= 0

  score_of(data, penalty, order, costliest_labels(data.records, order))
}

// The list with the rule added that lowers its score most, of those on the first `count`
// conditions. The earliest wins a tie. If no rule lowers the score, it's the list as it was.
pub spec fn with_best_rule(data: Dataset, penalty: Penalty, order: [Size], count: Size) -> [Size] {
  claim result == order or fitted_score(data, penalty, result) < fitted_score(data, penalty, order)

  if count == 0 { return order }
  best = with_best_rule(data, penalty, order, count - 1)
  next = order + [count - 1]
  if fitted_score(data, penalty, next) < fitted_score(data, penalty, best) { next } else { best }
}

// Adds the best rule again and again, until no rule lowers the score.
pub spec fn with_best_rules(data: Dataset, penalty: Penalty, order: [Size]) -> [Size] {
  decreases fitted_score(data, penalty, order)

  longer = with_best_rule(data, penalty, order, data.conditions.size)
  if longer == order { order } else { with_best_rules(data, penalty, longer) }
}

// The score of the *list made by hand*, which every outcome has to match or beat.
pub spec fn handmade_score(data: Dataset, penalty: Penalty) -> Int {
  fitted_score(data, penalty, with_best_rules(data, penalty, []))
}

pub spec fn has_one_yes_at_most(answers: [Bool]) -> Bool {
  every a in 0..answers.size {
    every b in 0..answers.size {
      if answers[a] and answers[b] { a == b }
    }
  }
}

// Whether no record answers yes to more than one condition.
pub spec fn are_exclusive(records: [Record]) -> Bool {
  every record in records { has_one_yes_at_most(record.answers) }
}

pub spec fn are_apart(records: [Record], a: Int, b: Int) -> Bool {
  every record in records { not (holds(record.answers, a) and holds(record.answers, b)) }
}

pub spec fn has_one_yes_among(answers: [Bool], start: Int, end: Int) -> Bool {
  every a in start..end {
    every b in start..end {
      if holds(answers, a) and holds(answers, b) { a == b }
    }
  }
}

// Whether the conditions `start..end` are a *field*: no record answers yes to two of them.
pub spec fn is_field(records: [Record], start: Int, end: Int) -> Bool {
  every record in records { has_one_yes_among(record.answers, start, end) }
}

pub spec fn asks_within(order: [Size], start: Int, end: Int) -> Bool {
  every condition in order { start <= condition < end }
}

// Whether every list that uses the conditions of just one field scores at least `bound`. Any one
// condition is a field, so this covers every list of one rule.
pub spec fn no_field_scores_below(bound: Score, data: Dataset, penalty: Penalty) -> Bool {
  every end in 0..=data.conditions.size {
    every start in 0..=end {
      every order: List<Size> {
        every labels: List<Text> {
          if is_field(data.records, start, end)
              and asks_within(order, start, end)
              and labels.size == order.size + 1 {
            bound.units <= score_of(data, penalty, order, labels)
          }
        }
      }
    }
  }
}
