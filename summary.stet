// Ties the tallies to the records: a list's mistakes cost what's unavoidable plus its excess. It's
// only for proofs, and is never compiled.

import ./by_hand { are_apart, fitted_score, is_right, cost_of_mistakes }
import ./dataset { Dataset, Record }
import ./scoring { Penalty }
import ./tally { NumberedList, Tally, list_excess, weight_lost }

// `labels` has the text of each label's number.
pub spec data Summary { labels: List<Text>, unavoidable: Int, tallies: List<Tally> }

// Whether the summary gives every list's mistakes the cost that the records do, and has no overlap
// that they lack.
pub spec fn Summary.stands_for(self, records: [Record]) -> Bool {
  opaque
  @labels.size > 0
    and adds_no_overlap(@tallies, records)
    and (every record in records {
      any label in @labels { label == record.label }
    })
    and every list: NumberedList {
      if list.is_valid(@labels.size) {
        records.sum(record => record.cost) - cost_right(records, @labels, list)
          == @unavoidable + weight_lost(@tallies, list)
      }
    }
}

pub spec fn adds_no_overlap(tallies: [Tally], records: [Record]) -> Bool {
  every a: Size {
    every b: Size {
      if are_apart(records, a, b) { tally.are_apart(tallies, a, b) }
    }
  }
}

pub spec fn gets_right(list: NumberedList, labels: [Text], record: Record) -> Bool {
  label = list.label_for(record.answers)
  0 <= label < labels.size and labels[label] == record.label
}

pub spec fn cost_right(records: [Record], labels: [Text], list: NumberedList) -> Int {
  records.sum(record => if gets_right(list, labels, record) { record.cost } else { 0 })
}

// What the mistakes of the list that asks these conditions cost, if each line gets its costliest
// label.
pub spec fn Summary.fitted_cost(self, order: [Size]) -> Int {
  @unavoidable + list_excess(@tallies, @labels.size, order)
}

pub spec fn Summary.costliest_labels(self, order: [Size]) -> [Text] {
  claim result.size == order.size + 1

  tally.with_costliest_labels(@tallies, @labels.size, order).labels
    .map(id => if 0 <= id < @labels.size { @labels[id] } else { "" })
}

// A label that no record has is never right, so giving it number 0 can only help its list.
spec fn number_of(label: Text, labels: [Text]) -> Int {
  claim 0 <= result < max(labels.size, 1)
  claim if any known in labels { known == label } { labels[result] == label }

  if labels.size <= 1 or labels[0] == label { 0 } else { 1 + number_of(label, labels[1..]) }
}

pub proof fn no_labels_do_better(
  summary: Summary,
  records: [Record],
  order: [Size],
  labels: [Text],
) {
  require summary.stands_for(records), labels.size == order.size + 1
  claim summary.fitted_cost(order) <= cost_of_mistakes(records, order, labels)

  unfold summary.stands_for(records)
  list = NumberedList { order, labels: labels.map(label => number_of(label, summary.labels)) }
  tally.no_labels_lose_less(summary.tallies, summary.labels.size, list)
}

pub proof fn costliest_labels_do_as_well(summary: Summary, records: [Record], order: [Size]) {
  require summary.stands_for(records)
  claim summary.fitted_cost(order)
    == cost_of_mistakes(records, order, summary.costliest_labels(order))

  tally.costliest_labels_lose_the_excess(summary.tallies, summary.labels.size, order)
}

pub proof fn gives_the_fitted_score(
  summary: Summary,
  data: Dataset,
  penalty: Penalty,
  order: [Size],
) {
  require summary.stands_for(data.records)
  claim fitted_score(data, penalty, order)
    == summary.fitted_cost(order) * 1_000_000 + penalty.units * order.size

  no_labels_do_better(summary, data.records, order, by_hand.costliest_labels(data.records, order))
  costliest_labels_do_as_well(summary, data.records, order)
  by_hand.costliest_labels_do_best(data.records, order, summary.costliest_labels(order))
}
