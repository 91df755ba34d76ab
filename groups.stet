// Records with the same answers form a group, which every list gives one label.

part proofs/groups

import ./dataset { Record }

// `sample` is the position of one of its records, and `counts` has how many have each label.
pub data Group { sample: Size, counts: List<(Size, Size)> }

// Labels are numbered as they're first seen, and `labels` has the text of each.
pub type Grouping { pub groups: List<Group>, pub label_count: Size, pub labels: List<Text> }

pub fn Grouping.of(records: [Record]) -> Grouping {
  claim result.describes(records)

  var label_ids = Map<Str, Size>(), group_ids = Map<[Bool], Size>()
  var groups = List<Group>(), counts = Map<(Size, Size), Int>()
  var labels = List<Text>()
  for at, record in records {
    invariant labels.size == label_ids.size
    invariant every id, label in labels { label_ids.get(label) == id }
    invariant every label, id in label_ids { id < labels.size and labels[id] == label }
    invariant every id, group in groups {
      group.sample < at
        and group.counts.size == 0
        and group_ids.get(records[group.sample].answers) == id
    }

    invariant every answers, id in group_ids {
      id < groups.size and answers_at(records, groups[id].sample) == answers
    }

    invariant every seen in 0..at {
      label_ids.has(records[seen].label) and group_ids.has(records[seen].answers)
    }

    invariant every key, count in counts {
      key.0 < groups.size and key.1 < labels.size and 0 <= count <= at
    }

    invariant every answers: List<Bool> {
      every label: Text {
        count_matching(records[..at], answers, label)
          == if group_ids.get(answers) is some(group) and label_ids.get(label) is some(id) {
            counts.get((group, id)) else 0
          } else {
            0
          }
      }
    }

    label = label_ids.get_or_insert(record.label, label_ids.size)
    if label == labels.size { labels.push(record.label) }
    group = group_ids.get_or_insert(record.answers, groups.size)
    if group == groups.size { groups.push(Group { sample: at, counts: [] }) }
    counts.increment((group, label))
  }

  hand_out(counts, edit groups)
  Grouping { groups, label_count: label_ids.size, labels }
}

// Gives each group its counts, which are keyed by a group and a label.
fn hand_out(counts: Map<(Size, Size), Int>, edit groups: [Group]) {
  proved require every group in groups { group.counts.size == 0 }
  claim every id, group in groups { group.sample == (old groups)[id].sample }
  claim every id, group in groups {
    every entry in group.counts { counts.has((id, entry.0)) }
  }

  claim every id, group in groups {
    every label: Size {
      group.count(label) == (counts.get((id, label)) else 0) and group.entries(label) <= 1
    }
  }

  for (group, label), count in counts {
    invariant every id, each in groups { each.sample == (old groups)[id].sample }
    invariant every id, each in groups {
      every entry in each.counts { counts.has((id, entry.0)) }
    }

    invariant every id, each in groups {
      every other: Size {
        if _rest.has((id, other)) {
          each.count(other) == 0 and each.entries(other) == 0
        } else {
          each.count(other) == (counts.get((id, other)) else 0) and each.entries(other) <= 1
        }
      }
    }

    groups[group].counts.push((label, count))
  }
}

// Returns the group's largest label, and how many of its records have that.
internal fn Group.majority(self, label_count: ProofOnly<Size>) -> (Size, Size) {
  proved require @is_valid(label_count)
  claim result.0 < label_count and @count(result.0) == result.1
  claim every label in 0..label_count { @count(label) <= result.1 }

  proof entries_are_counts(self, label_count)
  @counts.max_by(((_, count)) => count) else panic("a group has a record")
}

// Returns how many records the group has of every label.
internal fn Group.fewest(self, label_count: Size) -> Size {
  proved require @is_valid(label_count)
  claim every label in 0..label_count { result <= @count(label) }

  if @counts.size < label_count { return 0 }

  var fewest = @counts[0].1
  for (_, count) in @counts { fewest = min(fewest, count) }

  prove every label in 0..label_count { fewest <= @count(label) } by {
    has_every_label(self, label_count, label)
  }

  fewest
}

// The claims are written in these terms, which are never compiled.

// Whether each record is in one group, and the groups' counts are right.
pub spec fn Grouping.describes(self, records: [Record]) -> Bool {
  @labels.size == @label_count
    and (every record in records {
      any label in @labels { label == record.label }
    })
    and (every record in records {
      any group in @groups { answers_at(records, group.sample) == record.answers }
    })
    and (every id, group in @groups {
      every earlier in 0..id {
        answers_at(records, @groups[earlier].sample) != answers_at(records, group.sample)
      }
    })
    and (every group in @groups { group.is_valid(@label_count) })
    and every group in @groups {
      every id, label in @labels {
        group.count(id) == count_matching(records, answers_at(records, group.sample), label)
      }
    }
}

pub spec fn answers_at(records: [Record], at: Int) -> [Bool] {
  if 0 <= at < records.size { records[at].answers } else { [] }
}

pub spec fn count_matching(records: [Record], answers: [Bool], label: Str) -> Int {
  records.count(record => record.answers == answers and record.label == label)
}

pub spec fn Group.is_valid(self, label_count: Int) -> Bool {
  (every entry in @counts { entry.0 < label_count })
    and every label in 0..label_count { @entries(label) <= 1 }
}

pub spec fn Group.count(self, label: Int) -> Int {
  claim result >= 0

  @counts.sum(entry => if entry.0 == label { entry.1 } else { 0 })
}

pub spec fn Group.entries(self, label: Int) -> Int { @counts.count(entry => entry.0 == label) }
