// What follows from a group's having at most one entry for each label.

part of groups

proof fn one_entry(counts: [(Size, Size)], label: Int) {
  require counts.count(entry => entry.0 == label) <= 1
  decreases counts.size

  spec total = counts.sum(entry => if entry.0 == label { entry.1 } else { 0 })
  claim every entry in counts { entry.0 != label or entry.1 == total }
  claim total == 0 or any entry in counts { entry.0 == label }

  if counts.size > 0 { one_entry(counts[..counts.size - 1], label) }
}

pub proof fn entries_are_counts(group: Group, label_count: Int) {
  require group.is_valid(label_count)
  claim every entry in group.counts { entry.1 == group.count(entry.0) } by {
    one_entry(group.counts, entry.0)
  }

  claim every label in 0..label_count {
    group.count(label) == 0 or any entry in group.counts { entry.0 == label }
  }
}

proof fn has_every_label(group: Group, label_count: Int, label: Size) {
  require group.is_valid(label_count), group.counts.size >= label_count, label < label_count
  claim any entry in group.counts { entry.0 == label }

  if group.entries(label) == 0 { labels_below(group, label_count, label, label_count) }
}

proof fn labels_below(group: Group, label_count: Int, missing: Size, limit: Int) {
  require group.is_valid(label_count), group.entries(missing) == 0, 0 <= limit <= label_count
  decreases limit
  claim group.counts.count(entry => entry.0 < limit) <= limit - Int(missing < limit)

  if limit > 0 {
    labels_below(group, label_count, missing, limit - 1)
    prove group.counts.count(entry => entry.0 < limit)
      == group.counts.count(entry => entry.0 < limit - 1) + group.entries(limit - 1)
  }
}
