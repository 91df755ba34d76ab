// Why the samples and the tallies keep up with the groups, one group at a time.

part of weights

spec fn beyond(fewest: Int, counts: [(Size, Size)], label: Int) -> Int {
  counts.sum(entry => if entry.0 == label { entry.1 - fewest } else { 0 })
}

spec fn has_gained(
  before: [Samples],
  after: [Samples],
  records: [Record],
  sample: Size,
  counts: [(Size, Size)],
  majority: Size,
  fewest: Size,
) -> Bool {
  before.size == after.size and every label in 0..after.size {
    every pick: Pick {
      pick.weigh_all(records, after[label])
        == pick.weigh_all(records, before[label])
          + pick.part(answers_at(records, sample), label == majority, beyond(fewest, counts, label))
    }
  }
}

spec fn has_extremes(group: Group, label_count: Int, majority: Int, fewest: Int) -> Bool {
  0 <= majority < label_count
    and every label in 0..label_count { fewest <= group.count(label) <= group.count(majority) }
}

// The group's tally, if it has any votes.
spec fn tallies_of(
  group: Group,
  records: [Record],
  label_count: Int,
  majority: Int,
  fewest: Int,
) -> [Tally] {
  require has_extremes(group, label_count, majority, fewest)

  if group.count(majority) == fewest { return [] }
  votes = range_list(0, label_count).map(label => group.count(label) - fewest)
  [Tally { answers: answers_at(records, group.sample), votes, majority }]
}

spec fn right_in(done: [Group], records: [Record], list: NumberedList) -> Int {
  done.sum(group => group.count(list.label_for(answers_at(records, group.sample))))
}

// Whether the tallies give each list's mistakes, if all records outside these groups count as
// wrong.
spec fn accounts_for(
  done: [Group],
  records: [Record],
  label_count: Int,
  tallies: [Tally],
  unavoidable: Int,
) -> Bool {
  every list: NumberedList {
    if list.is_valid(label_count) {
      records.size - right_in(done, records, list) == unavoidable + votes_lost(tallies, list)
    }
  }
}

proof fn one_more_group(
  done: [Group],
  group: Group,
  records: [Record],
  label_count: Int,
  majority: Int,
  fewest: Int,
  tallies: [Tally],
  unavoidable: Int,
) {
  require has_extremes(group, label_count, majority, fewest)
  require accounts_for(done, records, label_count, tallies, unavoidable + group.count(majority))

  spec added = tallies_of(group, records, label_count, majority, fewest)
  claim accounts_for(done + [group], records, label_count, tallies + added, unavoidable)

  prove every list: NumberedList {
    if list.is_valid(label_count) {
      votes_lost(added, list)
        == group.count(majority) - group.count(list.label_for(answers_at(records, group.sample)))
    }
  }
}

proof fn beyond_fewest(group: Group, label: Int, fewest: Size) {
  require group.entries(label) <= 1, fewest <= group.count(label)
  claim beyond(fewest, group.counts, label) == group.count(label) - fewest
}

proof fn weights_follow(
  before: [Samples],
  after: [Samples],
  group: Group,
  records: [Record],
  majority: Size,
  fewest: Size,
  tallies: [Tally],
) {
  require group.is_valid(before.size), has_extremes(group, before.size, majority, fewest)
  require weigh_the_same(before, records, tallies)
  require has_gained(before, after, records, group.sample, group.counts, majority, fewest)

  spec added = tallies_of(group, records, before.size, majority, fewest)
  claim weigh_the_same(after, records, tallies + added)

  prove every label in 0..before.size {
    beyond(fewest, group.counts, label) == group.count(label) - fewest
  } by {
    beyond_fewest(group, label, fewest)
  }
}

spec fn is_in(done: [Group], records: [Record], record: Record) -> Bool {
  any group in done { answers_at(records, group.sample) == record.answers }
}

proof fn first_groups_add_up(
  grouping: Grouping,
  records: [Record],
  list: NumberedList,
  count: Int,
) {
  require grouping.describes(records),
    list.is_valid(grouping.label_count),
    0 <= count <= grouping.groups.size
  decreases count

  spec done = grouping.groups[..count]
  claim right_in(done, records, list) == records.count(
    record => is_in(done, records, record) and gets_right(list, grouping.labels, record)
  )

  if count > 0 { first_groups_add_up(grouping, records, list, count - 1) }
}

proof fn groups_add_up(grouping: Grouping, records: [Record], whole: Summary) {
  require grouping.describes(records), records.size > 0, whole.labels == grouping.labels
  require accounts_for(
    grouping.groups, records, grouping.label_count, whole.tallies, whole.unavoidable,
  )
  require if are_exclusive(records) { tally.are_exclusive(whole.tallies) }
  claim whole.stands_for(records)

  prove every list: NumberedList {
    if list.is_valid(grouping.label_count) {
      right_in(grouping.groups, records, list) == count_right(records, whole.labels, list)
    }
  } by {
    first_groups_add_up(grouping, records, list, grouping.groups.size)
  }
}

spec fn low_part(count: Size, bits: Int) -> Int {
  opaque
  if 0 <= bits < 63 { count & ((1 << bits) - 1) } else { count }
}

proof fn one_more_bit(count: Size, shift: Int) {
  require 0 <= shift < 63
  claim low_part(count, shift + 1)
    == low_part(count, shift) + if (count >> shift) & 1 == 1 { 1 << shift } else { 0 }
}
