// Turns each group of records into a few weighted samples, which packed.stet lays out as bits.
//
// Every list gives a group one label, and can do no better there than its costliest. So the cost of
// the group's other records is *unavoidable*, and what a list's mistakes cost beyond that is its
// *excess*. The search only has to compare excesses.
//
// What every label's records cost alike in a group can't favor any prediction. So a label's
// *weight* there is what its records cost, less what the cheapest label's do. The search adds up
// weights, and never counts records or mistakes. The *attainable* weight is what would be right if
// each group got its costliest label, and a list's excess is how far it falls short of that.

part proofs/weights

import ./by_hand { holds }
import ./dataset { Dataset, Record }
import ./groups { Group, Grouping, answers_at }
import ./summary { Summary, adds_no_overlap, cost_right, gets_right }
import ./tally { NumberedList, Tally, escapes, weight_lost }

// A sample stands for this much of one label's weight in one group. It's a power of two, so a
// weight of a million takes a few samples. `is_costliest` marks the group's costliest label.
pub data Kind { weight: Size, is_costliest: Bool }

// The samples of one label. Each is the position of a record in its group.
pub type Samples = Map<Kind, List<Size>>

pub data Weighted {
  unavoidable: Size,
  labels: List<Text>,
  samples_by_label: List<Samples>,
  summary: ProofOnly<Summary>,
}

pub fn Weighted.of(data: Dataset) -> Weighted {
  claim result.summary.stands_for(data.records)
  claim result.summary.unavoidable == result.unavoidable
  claim result.summary.labels.size == result.samples_by_label.size
  claim result.samples_by_label.size > 0
  claim every tally in result.summary.tallies { tally.costliest < result.samples_by_label.size }
  claim weigh_the_same(result.samples_by_label, data.records, result.summary.tallies)

  grouping = Grouping.of(data.records)
  var samples_by_label = List.filled(grouping.label_count, Samples())
  var unavoidable = data.total_cost
  spec var tallies: List<Tally> = []
  for at, group in grouping.groups {
    invariant samples_by_label.size == grouping.label_count
    invariant every tally in tallies { tally.costliest < grouping.label_count }
    invariant adds_no_overlap(tallies, data.records)
    invariant weigh_the_same(samples_by_label, data.records, tallies)
    invariant accounts_for(
      grouping.groups[..at],
      data.records,
      grouping.label_count,
      tallies,
      unavoidable,
    )

    (costliest, most) = group.costliest_label(proof_only(grouping.label_count))
    unavoidable -= most

    // One record of every label counts the same against any prediction, so those are left out.
    least = group.least(grouping.label_count)
    spec before = samples_by_label
    add_samples(edit samples_by_label, group, costliest, least, proof_only(data.records))

    spec added = tallies_of(group, data.records, grouping.label_count, costliest, least)
    proof one_more_group(
      grouping.groups[..at],
      group,
      data.records,
      grouping.label_count,
      costliest,
      least,
      tallies,
      unavoidable,
    )
    proof weights_follow(before, samples_by_label, group, data.records, costliest, least, tallies)
    prove grouping.groups[..at + 1] == grouping.groups[..at] + [group]
    spec tallies = tallies + added
  }

  spec whole = Summary { labels: grouping.labels, unavoidable, tallies }
  proof groups_add_up(grouping, data.records, whole)
  Weighted { unavoidable, labels: grouping.labels, samples_by_label, summary: proof_only(whole) }
}

// Adds samples for all but `least` of the group's cost for each label.
fn add_samples(
  edit samples_by_label: [Samples],
  group: Group,
  costliest: Size,
  least: Size,
  records: ProofOnly<List<Record>>,
) {
  claim has_gained(
    old samples_by_label,
    samples_by_label,
    records,
    group.sample,
    group.costs,
    costliest,
    least,
  )

  for at, (label, cost) in group.costs {
    invariant has_gained(
      old samples_by_label,
      samples_by_label,
      records,
      group.sample,
      group.costs[..at],
      costliest,
      least,
    )

    add_weight(
      edit samples_by_label[label],
      group.sample,
      cost - least,
      label == costliest,
      records,
    )
  }
}

fn add_weight(
  edit samples: Samples,
  sample: Size,
  total: Size,
  is_costliest: Bool,
  records: ProofOnly<List<Record>>,
) {
  claim every pick: Pick {
    pick.weigh_all(records, samples)
      == pick.weigh_all(records, old samples)
        + pick.part(answers_at(records, sample), is_costliest, total)
  }

  weights = powers_of_two_in(total)
  for at, weight in weights {
    invariant every pick: Pick {
      pick.weigh_all(records, samples)
        == pick.weigh_all(records, old samples)
          + pick.part(answers_at(records, sample), is_costliest, weights[..at].sum())
    }

    samples.get_or_insert(Kind { weight, is_costliest }, []).push(sample)
  }
}

fn powers_of_two_in(total: Size) -> List<Size> {
  claim result.sum() == total

  var powers = List<Size>()
  for shift in 0..total.bit_width() {
    invariant powers.sum() == low_part(total, shift)

    proof one_more_bit(total, shift)
    if (total >> shift) & 1 == 1 { powers.push(1 << shift) }
  }

  powers
}

// The claims are written in these terms, which are never compiled.

// The records that are to be weighed: those that escape `order` and meet any `condition`. With
// `only_costliest`, they also have to have their group's costliest label.
pub spec data Pick { order: List<Size>, condition: Size?, only_costliest: Bool }

pub spec fn Pick.has(self, answers: [Bool]) -> Bool {
  opaque
  escapes(answers, @order)
    and if @condition is some(condition) { holds(answers, condition) } else { true }
}

// How much is picked of the weight of some records like this.
pub spec fn Pick.part(self, answers: [Bool], is_costliest: Bool, weight: Int) -> Int {
  if @has(answers) and (is_costliest or not @only_costliest) { weight } else { 0 }
}

pub spec fn Pick.weigh(self, records: [Record], kind: Kind, samples: [Size]) -> Int {
  samples.sum(sample => @part(answers_at(records, sample), kind.is_costliest, kind.weight))
}

pub spec fn Pick.weigh_all(self, records: [Record], samples: Samples) -> Int {
  samples.entry_list().sum(entry => @weigh(records, entry.key, entry.value))
}

pub spec fn Pick.weigh_tallies(self, tallies: [Tally], label: Int) -> Int {
  tallies.sum(tally => @part(tally.answers, tally.costliest == label, tally.weight_for(label)))
}

// Whether every weight comes out the same from the samples as from the tallies.
pub spec fn weigh_the_same(
  samples_by_label: [Samples],
  records: [Record],
  tallies: [Tally],
) -> Bool {
  every label, samples in samples_by_label {
    every pick: Pick {
      pick.weigh_all(records, samples) == pick.weigh_tallies(tallies, label)
    }
  }
}
