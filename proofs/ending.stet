// Why the search ends: a step replaces a prefix with a few that each leave fewer groups.

part of engine

// The most steps that can come of a prefix that leaves this many groups, including its own.
spec fn most_steps(conditions: Size, groups: Int) -> Int {
  opaque

  claim result >= 0

  if groups < 0 { 0 } else { 1 + conditions * most_steps(conditions, groups - 1) }
}

spec fn most_steps_for(records: Packed, order: [Size]) -> Int {
  claim result == 1 + records.condition_count() * most_steps_for_next(records, order)

  most_steps(records.condition_count(), records.left_by(order).size)
}

// The same, for any prefix that extending this one may queue.
spec fn most_steps_for_next(records: Packed, order: [Size]) -> Int {
  most_steps(records.condition_count(), records.left_by(order).size - 1)
}

spec fn Candidate.most_steps(self, records: Packed, extended: [List<Size>]) -> Int {
  claim result >= 0

  if @parent < extended.size {
    most_steps_for(records, extended[@parent] + [@condition])
  } else {
    0
  }
}

spec fn most_steps_for_all(records: Packed, extended: [List<Size>], waiting: [Candidate]) -> Int {
  waiting.sum(next => next.most_steps(records, extended))
}

proof fn fewer_groups_take_fewer_steps(conditions: Size, fewer: Int, groups: Int) {
  require conditions > 0, 0 <= fewer <= groups
  decreases groups
  claim most_steps(conditions, fewer) <= most_steps(conditions, groups)

  if fewer < groups { fewer_groups_take_fewer_steps(conditions, fewer, groups - 1) }
}

proof fn a_worthy_rule_leaves_fewer(
  records: Packed,
  penalty: Penalty,
  order: [Size],
  condition: Size,
) {
  require condition < records.condition_count(),
    not is_worthless(records, penalty, order, condition)
  claim records.left_by(order + [condition]).size < records.left_by(order).size
  claim most_steps_for(records, order + [condition]) <= most_steps_for_next(records, order)

  rest = records.left_by(order)
  tally.left_by_one_more(records.summary.tallies, order, condition)
  prove tally.caught(rest, condition).size > 0
  fewer_groups_take_fewer_steps(
    records.condition_count(),
    tally.left(rest, condition).size,
    rest.size - 1,
  )
}
