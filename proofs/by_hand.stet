// Why giving each line its most common label makes the fewest mistakes.

part of by_hand

spec fn right_above(records: [Record], order: [Size], labels: [Text], line: Int) -> Int {
  records.count(
    record => line_for(record.answers, order) < line and is_right(record, order, labels)
  )
}

proof fn one_more_line(records: [Record], order: [Size], labels: [Text], line: Int) {
  require 0 <= line < labels.size
  claim right_above(records, order, labels, line + 1)
    == right_above(records, order, labels, line)
      + count_with_label(records_under(records, order, line), labels[line])
}

proof fn first_lines_do_best(records: [Record], order: [Size], labels: [Text], lines: Int) {
  require labels.size == order.size + 1, 0 <= lines <= labels.size
  decreases lines

  spec best = most_common_labels(records, order)
  claim right_above(records, order, labels, lines) <= right_above(records, order, best, lines)

  if lines > 0 {
    first_lines_do_best(records, order, labels, lines - 1)
    one_more_line(records, order, labels, lines - 1)
    one_more_line(records, order, best, lines - 1)
  }
}

pub proof fn most_common_labels_do_best(records: [Record], order: [Size], labels: [Text]) {
  require labels.size == order.size + 1

  spec best = most_common_labels(records, order)
  claim mistakes_of(records, order, best) <= mistakes_of(records, order, labels)

  first_lines_do_best(records, order, labels, labels.size)
  prove mistakes_of(records, order, labels) + right_above(records, order, labels, labels.size)
    == records.size
}
