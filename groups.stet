// Records with the same answers form a group, which every list gives one label.

part proofs/groups

import ./dataset { Record }

// `sample` is the position of one of its records, and `costs` has each label with what its records
// in the group cost in total.
pub data Group { sample: Size, costs: List<(Size, Size)> }

// Labels are numbered as they're first seen, and `labels` has the text of each.
pub type Grouping { pub groups: List<Group>, pub label_count: Size, pub labels: List<Text> }

pub fn Grouping.of(records: [Record]) -> Grouping {
  claim result.describes(records)

  var label_ids = Map<Str, Size>(), group_ids = Map<[Bool], Size>()
  var groups = List<Group>(), costs = Map<(Size, Size), Int>()
  var labels = List<Text>()
  for at, record in records {
    invariant labels.size == label_ids.size
    invariant every id, label in labels { label_ids.get(label) == id }
    invariant every label, id in label_ids { id < labels.size and labels[id] == label }
    invariant every id, group in groups {
      group.sample < at
        and group.costs.size == 0
        and group_ids.get(records[group.sample].answers) == id
    }

    invariant every answers, id in group_ids {
      id < groups.size and answers_at(records, groups[id].sample) == answers
    }

    invariant every seen in 0..at {
      label_ids.has(records[seen].label) and group_ids.has(records[seen].answers)
    }

    invariant every key, cost in costs { key.0 < groups.size and key.1 < labels.size and cost >= 0 }

    invariant every answers: List<Bool> {
      every label: Text {
        cost_matching(records[..at], answers, label)
          == if group_ids.get(answers) is some(group) and label_ids.get(label) is some(id) {
            costs.get((group, id)) else 0
          } else {
            0
          }
      }
    }

    label = label_ids.get_or_insert(record.label, label_ids.size)
    if label == labels.size { labels.push(record.label) }
    group = group_ids.get_or_insert(record.answers, groups.size)
    if group == groups.size { groups.push(Group { sample: at, costs: [] }) }
    costs.get_or_insert((group, label), 0) += record.cost
  }

  hand_out(costs, edit groups)
  Grouping { groups, label_count: label_ids.size, labels }
}

// Gives each group its costs, which are keyed by a group and a label.
fn hand_out(costs: Map<(Size, Size), Int>, edit groups: [Group]) {
  proved require every group in groups { group.costs.size == 0 }
  claim every id, group in groups { group.sample == (old groups)[id].sample }
  claim every id, group in groups {
    every entry in group.costs { costs.has((id, entry.0)) }
  }

  claim every id, group in groups {
    every label: Size {
      group.cost(label) == (costs.get((id, label)) else 0) and group.entries(label) <= 1
    }
  }

  for (group, label), cost in costs {
    invariant every id, each in groups { each.sample == (old groups)[id].sample }
    invariant every id, each in groups {
      every entry in each.costs { costs.has((id, entry.0)) }
    }

    invariant every id, each in groups {
      every other: Size {
        if _rest.has((id, other)) {
          each.cost(other) == 0 and each.entries(other) == 0
        } else {
          each.cost(other) == (costs.get((id, other)) else 0) and each.entries(other) <= 1
        }
      }
    }

    groups[group].costs.push((label, cost))
  }
}

// Returns the group's costliest label, and what its records with that label cost.
internal fn Group.costliest_label(self, label_count: ProofOnly<Size>) -> (Size, Size) {
  proved require @is_valid(label_count)
  claim result.0 < label_count and @cost(result.0) == result.1
  claim every label in 0..label_count { @cost(label) <= result.1 }

  proof entries_are_costs(self, label_count)
  @costs.max_by(((_, cost)) => cost) else panic("a group has a record")
}

// Returns the least that any label's records cost in this group, which is 0 if it lacks a label.
internal fn Group.least(self, label_count: Size) -> Size {
  proved require @is_valid(label_count)
  claim every label in 0..label_count { result <= @cost(label) }

  if @costs.size < label_count { return 0 }

  var least = @costs[0].1
  for (_, cost) in @costs { least = min(least, cost) }

  prove every label in 0..label_count { least <= @cost(label) } by {
    has_every_label(self, label_count, label)
  }

  least
}

// The claims are written in these terms, which are never compiled.

// Whether each record is in one group, and the groups' costs are right.
pub spec fn Grouping.describes(self, records: [Record]) -> Bool {
  @labels.size == @label_count
    and (every record in records {
      any label in @labels { label == record.label }
    })
    and (every record in records {
      any group in @groups { answers_at(records, group.sample) == record.answers }
    })
    and (every id, group in @groups {
      every earlier in 0..id {
        answers_at(records, @groups[earlier].sample) != answers_at(records, group.sample)
      }
    })
    and (every group in @groups { group.is_valid(@label_count) })
    and every group in @groups {
      every id, label in @labels {
        group.cost(id) == cost_matching(records, answers_at(records, group.sample), label)
      }
    }
}

pub spec fn answers_at(records: [Record], at: Int) -> [Bool] {
  if 0 <= at < records.size { records[at].answers } else { [] }
}

pub spec fn cost_matching(records: [Record], answers: [Bool], label: Str) -> Int {
  records.sum(record => {
    if record.answers == answers and record.label == label { record.cost } else { 0 }
  })
}

pub spec fn Group.is_valid(self, label_count: Int) -> Bool {
  (every entry in @costs { entry.0 < label_count })
    and every label in 0..label_count { @entries(label) <= 1 }
}

pub spec fn Group.cost(self, label: Int) -> Int {
  claim result >= 0

  @costs.sum(entry => if entry.0 == label { entry.1 } else { 0 })
}

pub spec fn Group.entries(self, label: Int) -> Int { @costs.count(entry => entry.0 == label) }
