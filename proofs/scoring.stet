// Why a list that's right line by line is right about the records as a whole.

part of scoring

spec fn is_mistake(records: [Record], order: [Size], labels: [Text], at: Int) -> Bool {
  0 <= at < records.size and not is_right(records[at], order, labels)
}

spec fn is_mistake_under(
  records: [Record],
  order: [Size],
  labels: [Text],
  line: Int,
  at: Int,
) -> Bool {
  is_mistake(records, order, labels, at) and line_for(records[at].answers, order) == line
}

spec fn mistakes_under(records: [Record], order: [Size], labels: [Text], line: Int) -> Int {
  range_list(0, records.size).count(at => is_mistake_under(records, order, labels, line, at))
}

spec fn mistakes_above(records: [Record], order: [Size], labels: [Text], line: Int) -> Int {
  range_list(0, records.size).count(at => {
    is_mistake(records, order, labels, at) and line_for(records[at].answers, order) < line
  })
}

proof fn one_more_line(
  records: [Record],
  order: [Size],
  labels: [Text],
  line: Int,
  caught: [Size],
) {
  require 0 <= line < labels.size, catches_its_own(caught, records, order, line)
  claim mistakes_above(records, order, labels, line + 1)
    == mistakes_above(records, order, labels, line)
      + caught.size
      - count_labeled(labels[line], caught, records)

  prove mistakes_above(records, order, labels, line + 1)
    == mistakes_above(records, order, labels, line) + mistakes_under(records, order, labels, line)

  mistakes_among_first(records, order, labels, line, records.size)
}

proof fn mistakes_among_first(
  records: [Record],
  order: [Size],
  labels: [Text],
  line: Int,
  count: Int,
) {
  require 0 <= line < labels.size, 0 <= count <= records.size
  decreases count

  spec caught = range_list(0, count).filter(at => stops_at(records[at].answers, order, line))
  claim range_list(0, count).count(at => is_mistake_under(records, order, labels, line, at))
    == caught.size
      - caught.count(at => 0 <= at < records.size and records[at].label == labels[line])

  if count > 0 {
    mistakes_among_first(records, order, labels, line, count - 1)
    answers = records[count - 1].answers
    prove stops_at(answers, order, line) == (line_for(answers, order) == line)
  }
}

proof fn first_lines_add_up(
  list: RuleList,
  data: Dataset,
  penalty: Penalty,
  labels: [Text],
  lines: Int,
) {
  require list.describes(data, penalty),
    labels.size == list.rules.size + 1,
    0 <= lines <= list.rules.size
  decreases lines

  spec own = list.rules[..lines].sum(rule => rule.then.mistakes)
  claim own <= mistakes_above(data.records, list.order(), labels, lines)
  claim if labels == list.labels() {
    own == mistakes_above(data.records, list.order(), labels, lines)
  }

  if lines > 0 {
    first_lines_add_up(list, data, penalty, labels, lines - 1)
    one_more_line(data.records, list.order(), labels, lines - 1, list.rules[lines - 1].then.caught)
  }
}

// A list's mistakes are those of its own labels, and no other labels would make fewer.
pub proof fn labels_are_best(list: RuleList, data: Dataset, penalty: Penalty, labels: [Text]) {
  require list.describes(data, penalty), labels.size == list.rules.size + 1
  claim list.mistakes <= mistakes_of(data.records, list.order(), labels)
  claim if labels == list.labels() {
    list.mistakes == mistakes_of(data.records, list.order(), labels)
  }

  first_lines_add_up(list, data, penalty, labels, list.rules.size)
  one_more_line(data.records, list.order(), labels, list.rules.size, list.otherwise.caught)

  // The "else" has a most common label too, and every record is under it or above it.
  prove list.otherwise.mistakes
    <= list.otherwise.caught.size
      - count_labeled(labels[list.rules.size], list.otherwise.caught, data.records)
  prove mistakes_above(data.records, list.order(), labels, list.rules.size + 1)
    == mistakes_of(data.records, list.order(), labels)
}
