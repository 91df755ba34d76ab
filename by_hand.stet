// What any list would score if it were applied by hand, whether or not a search would try it. The
// claims about the gap are written in these terms, which are never compiled.
//
// A list is an `order` of conditions, and `labels` with one for each rule and one for the "else".

import ./dataset { Dataset, Record }

pub spec fn holds(answers: [Bool], condition: Int) -> Bool { answers.get(condition) == true }

// The first rule that a record matches, counting from 0. The "else" is line `order.size`.
pub spec fn line_for(answers: [Bool], order: [Size]) -> Int {
  claim 0 <= result <= order.size
  claim every earlier in 0..result { not holds(answers, order[earlier]) }
  claim result == order.size or holds(answers, order[result])

  if order.size == 0 or holds(answers, order[0]) { 0 } else { 1 + line_for(answers, order[1..]) }
}

pub spec fn is_right(record: Record, order: [Size], labels: [Text]) -> Bool {
  line = line_for(record.answers, order)
  line < labels.size and labels[line] == record.label
}

pub spec fn mistakes_of(records: [Record], order: [Size], labels: [Text]) -> Int {
  records.count(record => not is_right(record, order, labels))
}
