// Why a list that's right line by line is right about the records as a whole. Each step covers both
// the number of mistakes and, with `by_cost`, what they cost.

part of scoring

spec fn mistake_at(
  records: [Record],
  order: [Size],
  labels: [Text],
  at: Int,
  by_cost: Bool,
) -> Int {
  if at < 0 or at >= records.size or is_right(records[at], order, labels) { return 0 }
  if by_cost { records[at].cost } else { 1 }
}

// The mistakes above this line, among the first `count` records.
spec fn mistakes_above(
  records: [Record],
  order: [Size],
  labels: [Text],
  line: Int,
  count: Int,
  by_cost: Bool,
) -> Int {
  if count <= 0 or count > records.size { return 0 }
  is_above = line_for(records[count - 1].answers, order) < line
  mistakes_above(records, order, labels, line, count - 1, by_cost)
    + if is_above { mistake_at(records, order, labels, count - 1, by_cost) } else { 0 }
}

proof fn first_and_last_lines(
  records: [Record],
  order: [Size],
  labels: [Text],
  count: Int,
  by_cost: Bool,
) {
  require 0 <= count <= records.size
  decreases count
  claim mistakes_above(records, order, labels, 0, count, by_cost) == 0
  claim mistakes_above(records, order, labels, order.size + 1, count, by_cost)
    == if by_cost {
      cost_of_mistakes(records[..count], order, labels)
    } else {
      mistakes_of(records[..count], order, labels)
    }

  if count > 0 {
    first_and_last_lines(records, order, labels, count - 1, by_cost)
  }
}

proof fn one_more_line(
  records: [Record],
  order: [Size],
  labels: [Text],
  line: Int,
  caught: [Size],
  count: Int,
  by_cost: Bool,
) {
  require 0 <= line < labels.size, 0 <= count <= records.size
  require caught == range_list(0, count).filter(at => stops_at(records[at].answers, order, line))
  decreases count
  claim mistakes_above(records, order, labels, line + 1, count, by_cost)
    == mistakes_above(records, order, labels, line, count, by_cost)
      + if by_cost {
        cost_not_labeled(labels[line], caught, records)
      } else {
        caught.size - count_labeled(labels[line], caught, records)
      }

  if count > 0 {
    answers = records[count - 1].answers
    prove stops_at(answers, order, line) == (line_for(answers, order) == line)
    if stops_at(answers, order, line) {
      one_more_line(records, order, labels, line, caught[..caught.size - 1], count - 1, by_cost)
    } else {
      one_more_line(records, order, labels, line, caught, count - 1, by_cost)
    }
  }
}

proof fn no_label_costs_less(branch: Branch, records: [Record], other: Text) {
  require predicts_costliest(branch, records)
  claim branch.exact_cost() <= cost_not_labeled(other, branch.caught, records)

  prove cost_labeled(other, branch.caught, records)
      + cost_not_labeled(other, branch.caught, records)
    == cost_labeled(branch.label, branch.caught, records)
      + cost_not_labeled(branch.label, branch.caught, records)
}

proof fn first_lines_add_up(
  list: RuleList,
  data: Dataset,
  penalty: Penalty,
  labels: [Text],
  lines: Int,
) {
  require list.describes(data, penalty),
    labels.size == list.rules.size + 1,
    0 <= lines <= list.rules.size
  decreases lines

  spec mistakes =
    mistakes_above(data.records, list.order(), labels, lines, data.records.size, false)
  spec cost = mistakes_above(data.records, list.order(), labels, lines, data.records.size, true)
  spec own_cost = list.rules[..lines].sum(rule => rule.then.exact_cost())
  claim own_cost <= cost
  claim if labels == list.labels() {
    own_cost == cost and list.rules[..lines].sum(rule => rule.then.mistakes) == mistakes
  }

  records = data.records
  if lines > 0 {
    last = list.rules[lines - 1].then
    first_lines_add_up(list, data, penalty, labels, lines - 1)
    one_more_line(records, list.order(), labels, lines - 1, last.caught, records.size, false)
    one_more_line(records, list.order(), labels, lines - 1, last.caught, records.size, true)
    no_label_costs_less(last, records, labels[lines - 1])
  } else {
    first_and_last_lines(records, list.order(), labels, records.size, false)
  }
}

// A list's mistakes and their cost are those of its own labels, and no others would cost less.
pub proof fn labels_are_best(list: RuleList, data: Dataset, penalty: Penalty, labels: [Text]) {
  require list.describes(data, penalty), labels.size == list.rules.size + 1
  claim list.cost <= cost_of_mistakes(data.records, list.order(), labels)
  claim if labels == list.labels() {
    list.mistakes == mistakes_of(data.records, list.order(), labels)
      and list.cost == cost_of_mistakes(data.records, list.order(), labels)
  }

  records = data.records
  last = list.otherwise
  first_lines_add_up(list, data, penalty, labels, list.rules.size)
  one_more_line(records, list.order(), labels, list.rules.size, last.caught, records.size, false)
  one_more_line(records, list.order(), labels, list.rules.size, last.caught, records.size, true)

  // The "else" has a costliest label too, and every record is under it or above it.
  no_label_costs_less(last, records, labels[list.rules.size])
  first_and_last_lines(records, list.order(), labels, records.size, false)
  first_and_last_lines(records, list.order(), labels, records.size, true)
}

// The first rules catch just the records whose first match is one of them.
proof fn first_lines_catch(list: RuleList, data: Dataset, penalty: Penalty, lines: Int) {
  require list.describes(data, penalty), 0 <= lines <= list.rules.size
  decreases lines
  claim list.rules[..lines].sum(rule => rule.then.caught.size)
    == count_above(data.records, list.order(), lines, data.records.size)

  if lines > 0 {
    first_lines_catch(list, data, penalty, lines - 1)
    one_more_catch(data.records, list.order(), lines - 1, data.records.size)
  }
}

// How many of the first `count` records stop above this line.
spec fn count_above(records: [Record], order: [Size], line: Int, count: Int) -> Int {
  claim if line <= 0 { result == 0 }
  claim if line > order.size and 0 <= count <= records.size { result == count }

  if count <= 0 or count > records.size { return 0 }
  count_above(records, order, line, count - 1)
    + Int(line_for(records[count - 1].answers, order) < line)
}

proof fn one_more_catch(records: [Record], order: [Size], line: Int, count: Int) {
  require 0 <= count <= records.size
  decreases count
  claim count_above(records, order, line + 1, count)
    == count_above(records, order, line, count)
      + range_list(0, count).filter(at => stops_at(records[at].answers, order, line)).size

  if count > 0 { one_more_catch(records, order, line, count - 1) }
}

proof fn is_caught(caught: [Size], records: [Record], order: [Size], line: Int, position: Size) {
  require catches_its_own(caught, records, order, line), position < records.size
  require stops_at(records[position].answers, order, line)
  claim caught.has(position)

  prove range_list(0, records.size)[position] == position
}

proof fn short_card_agrees(list: RuleList, data: Dataset, penalty: Penalty, position: Size) {
  require list.describes(data, penalty), list.has_short_lines(data), position < data.records.size
  claim list.short_card_agrees_on(data.records[position].answers)

  answers = data.records[position].answers
  own = line_for(answers, list.order())
  if own < list.rules.size {
    is_caught(list.rules[own].then.caught, data.records, list.order(), own, position)
    short_card.stops_with_its_rule(list.short_lines, list.rules, data.records, position, own)
  }
}

pub proof fn short_card_stands_in(list: RuleList, data: Dataset, penalty: Penalty) {
  require list.describes(data, penalty), list.has_short_lines(data)
  claim list.short_card_can_stand_in(data)

  first_lines_catch(list, data, penalty, list.rules.size)
  one_more_catch(data.records, list.order(), list.rules.size, data.records.size)
  prove every position in 0..data.records.size {
    list.short_card_agrees_on(data.records[position].answers)
  } by {
    short_card_agrees(list, data, penalty, position)
  }
}
