// Why giving each line its costliest label makes the mistakes cost least.

part of by_hand

spec fn right_above(records: [Record], order: [Size], labels: [Text], line: Int) -> Int {
  records.sum(record => {
    is_above = line_for(record.answers, order) < line
    if is_above and is_right(record, order, labels) { record.cost } else { 0 }
  })
}

proof fn one_more_line(records: [Record], order: [Size], labels: [Text], line: Int) {
  require 0 <= line < labels.size
  claim right_above(records, order, labels, line + 1)
    == right_above(records, order, labels, line)
      + cost_with_label(records_under(records, order, line), labels[line])
}

proof fn first_lines_do_best(records: [Record], order: [Size], labels: [Text], lines: Int) {
  require labels.size == order.size + 1, 0 <= lines <= labels.size
  decreases lines

  spec best = costliest_labels(records, order)
  claim right_above(records, order, labels, lines) <= right_above(records, order, best, lines)

  if lines > 0 {
    first_lines_do_best(records, order, labels, lines - 1)
    one_more_line(records, order, labels, lines - 1)
    one_more_line(records, order, best, lines - 1)
  }
}

pub proof fn costliest_labels_do_best(records: [Record], order: [Size], labels: [Text]) {
  require labels.size == order.size + 1

  spec best = costliest_labels(records, order)
  claim cost_of_mistakes(records, order, best) <= cost_of_mistakes(records, order, labels)

  first_lines_do_best(records, order, labels, labels.size)
  prove cost_of_mistakes(records, order, labels) + right_above(records, order, labels, labels.size)
    == records.sum(record => record.cost)
}
