// What follows from a group's having at most one entry for each label.

part of groups

proof fn one_entry(costs: [(Size, Size)], label: Int) {
  require costs.count(entry => entry.0 == label) <= 1
  decreases costs.size

  spec total = costs.sum(entry => if entry.0 == label { entry.1 } else { 0 })
  claim every entry in costs { entry.0 != label or entry.1 == total }
  claim total == 0 or any entry in costs { entry.0 == label }

  if costs.size > 0 { one_entry(costs[..costs.size - 1], label) }
}

pub proof fn entries_are_costs(group: Group, label_count: Int) {
  require group.is_valid(label_count)
  claim every entry in group.costs { entry.1 == group.cost(entry.0) } by {
    one_entry(group.costs, entry.0)
  }

  claim every label in 0..label_count {
    group.cost(label) == 0 or any entry in group.costs { entry.0 == label }
  }
}

proof fn has_every_label(group: Group, label_count: Int, label: Size) {
  require group.is_valid(label_count), group.costs.size >= label_count, label < label_count
  claim any entry in group.costs { entry.0 == label }

  if group.entries(label) == 0 { labels_below(group, label_count, label, label_count) }
}

proof fn labels_below(group: Group, label_count: Int, missing: Size, limit: Int) {
  require group.is_valid(label_count), group.entries(missing) == 0, 0 <= limit <= label_count
  decreases limit
  claim group.costs.count(entry => entry.0 < limit) <= limit - Int(missing < limit)

  if limit > 0 {
    labels_below(group, label_count, missing, limit - 1)
    prove group.costs.count(entry => entry.0 < limit)
      == group.costs.count(entry => entry.0 < limit - 1) + group.entries(limit - 1)
  }
}
