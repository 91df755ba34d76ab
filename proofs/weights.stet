// Why the samples and the tallies keep up with the groups, one group at a time.

part of weights

spec fn beyond(least: Int, costs: [(Size, Size)], label: Int) -> Int {
  costs.sum(entry => if entry.0 == label { entry.1 - least } else { 0 })
}

spec fn has_gained(
  before: [Samples],
  after: [Samples],
  records: [Record],
  sample: Size,
  costs: [(Size, Size)],
  costliest: Size,
  least: Size,
) -> Bool {
  before.size == after.size and every label in 0..after.size {
    every pick: Pick {
      pick.weigh_all(records, after[label])
        == pick.weigh_all(records, before[label])
          + pick.part(answers_at(records, sample), label == costliest, beyond(least, costs, label))
    }
  }
}

spec fn has_extremes(group: Group, label_count: Int, costliest: Int, least: Int) -> Bool {
  0 <= costliest < label_count
    and every label in 0..label_count { least <= group.cost(label) <= group.cost(costliest) }
}

// The group's tally, if it has any weight.
spec fn tallies_of(
  group: Group,
  records: [Record],
  label_count: Int,
  costliest: Int,
  least: Int,
) -> [Tally] {
  require has_extremes(group, label_count, costliest, least)

  if group.cost(costliest) == least { return [] }
  weights = range_list(0, label_count).map(label => group.cost(label) - least)
  [Tally { answers: answers_at(records, group.sample), weights, costliest }]
}

spec fn right_in(done: [Group], records: [Record], list: NumberedList) -> Int {
  done.sum(group => group.cost(list.label_for(answers_at(records, group.sample))))
}

// Whether the tallies give the cost of each list's mistakes, if all records outside these groups
// count as wrong.
spec fn accounts_for(
  done: [Group],
  records: [Record],
  label_count: Int,
  tallies: [Tally],
  unavoidable: Int,
) -> Bool {
  every list: NumberedList {
    if list.is_valid(label_count) {
      records.sum(record => record.cost) - right_in(done, records, list)
        == unavoidable + weight_lost(tallies, list)
    }
  }
}

proof fn one_more_group(
  done: [Group],
  group: Group,
  records: [Record],
  label_count: Int,
  costliest: Int,
  least: Int,
  tallies: [Tally],
  unavoidable: Int,
) {
  require has_extremes(group, label_count, costliest, least)
  require accounts_for(done, records, label_count, tallies, unavoidable + group.cost(costliest))

  spec added = tallies_of(group, records, label_count, costliest, least)
  claim accounts_for(done + [group], records, label_count, tallies + added, unavoidable)
}

proof fn beyond_the_least(group: Group, label: Int, least: Size) {
  require group.entries(label) <= 1, least <= group.cost(label)
  claim beyond(least, group.costs, label) == group.cost(label) - least
}

proof fn weights_follow(
  before: [Samples],
  after: [Samples],
  group: Group,
  records: [Record],
  costliest: Size,
  least: Size,
  tallies: [Tally],
) {
  require group.is_valid(before.size), has_extremes(group, before.size, costliest, least)
  require weigh_the_same(before, records, tallies)
  require has_gained(before, after, records, group.sample, group.costs, costliest, least)

  spec added = tallies_of(group, records, before.size, costliest, least)
  claim weigh_the_same(after, records, tallies + added)

  prove every label in 0..before.size {
    beyond(least, group.costs, label) == group.cost(label) - least
  } by {
    beyond_the_least(group, label, least)
  }
}

spec fn is_in(done: [Group], records: [Record], record: Record) -> Bool {
  any group in done { answers_at(records, group.sample) == record.answers }
}

proof fn first_groups_add_up(
  grouping: Grouping,
  records: [Record],
  list: NumberedList,
  count: Int,
) {
  require grouping.describes(records),
    list.is_valid(grouping.label_count),
    0 <= count <= grouping.groups.size
  decreases count

  spec done = grouping.groups[..count]
  claim right_in(done, records, list) == records.sum(record => {
    is_done = is_in(done, records, record)
    if is_done and gets_right(list, grouping.labels, record) { record.cost } else { 0 }
  })

  if count > 0 { first_groups_add_up(grouping, records, list, count - 1) }
}

proof fn groups_add_up(grouping: Grouping, records: [Record], whole: Summary) {
  require grouping.describes(records), records.size > 0, whole.labels == grouping.labels
  require accounts_for(
    grouping.groups, records, grouping.label_count, whole.tallies, whole.unavoidable,
  )
  require adds_no_overlap(whole.tallies, records)
  claim whole.stands_for(records)

  prove every list: NumberedList {
    if list.is_valid(grouping.label_count) {
      right_in(grouping.groups, records, list) == cost_right(records, whole.labels, list)
    }
  } by {
    first_groups_add_up(grouping, records, list, grouping.groups.size)
  }
}

spec fn low_part(total: Size, bits: Int) -> Int {
  opaque
  if 0 <= bits < 63 { total & ((1 << bits) - 1) } else { total }
}

proof fn one_more_bit(total: Size, shift: Int) {
  require 0 <= shift < 63
  claim low_part(total, shift + 1)
    == low_part(total, shift) + if (total >> shift) & 1 == 1 { 1 << shift } else { 0 }
}
