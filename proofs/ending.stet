// Why the search ends: a step replaces a prefix with a few that each leave fewer groups.

part of engine

// The most steps that can come of a prefix that leaves this many groups, including its own.
spec fn most_steps(conditions: Size, groups: Int) -> Int {
  opaque

  claim result >= 0

  if groups < 0 { 0 } else { 1 + conditions * most_steps(conditions, groups - 1) }
}

spec fn most_steps_for(packed: Packed, order: [Size]) -> Int {
  claim result == 1 + packed.condition_count() * most_steps_for_next(packed, order)

  most_steps(packed.condition_count(), packed.left_by(order).size)
}

// The same, for any prefix that extending this one may queue.
spec fn most_steps_for_next(packed: Packed, order: [Size]) -> Int {
  most_steps(packed.condition_count(), packed.left_by(order).size - 1)
}

spec fn Candidate.most_steps(self, packed: Packed, extended: [List<Size>]) -> Int {
  claim result >= 0

  if @parent < extended.size { most_steps_for(packed, extended[@parent] + [@condition]) } else { 0 }
}

spec fn most_steps_for_all(packed: Packed, extended: [List<Size>], waiting: [Candidate]) -> Int {
  waiting.sum(next => next.most_steps(packed, extended))
}

proof fn fewer_groups_take_fewer_steps(conditions: Size, fewer: Int, groups: Int) {
  require conditions > 0, 0 <= fewer <= groups
  decreases groups
  claim most_steps(conditions, fewer) <= most_steps(conditions, groups)

  if fewer < groups { fewer_groups_take_fewer_steps(conditions, fewer, groups - 1) }
}

proof fn a_worthy_rule_leaves_fewer(
  packed: Packed,
  penalty: Penalty,
  order: [Size],
  condition: Size,
) {
  require condition < packed.condition_count(), not is_worthless(packed, penalty, order, condition)
  claim packed.left_by(order + [condition]).size < packed.left_by(order).size
  claim most_steps_for(packed, order + [condition]) <= most_steps_for_next(packed, order)

  rest = packed.left_by(order)
  tally.left_by_one_more(packed.summary.tallies, order, condition)
  prove tally.caught(rest, condition).size > 0
  fewer_groups_take_fewer_steps(
    packed.condition_count(),
    tally.left(rest, condition).size,
    rest.size - 1,
  )
}
