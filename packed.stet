// The records as bits, so that the search can try a rule on 64 of them at once.
// Each bit is one of the weighted samples of weights.stet.

part subsets, trials, proofs/packed, proofs/subsets

import splitmix
import ./by_hand { are_exclusive, holds }
import ./dataset { Dataset, Record }
import ./fields
import ./groups { answers_at }
import ./scoring { Penalty }
import ./summary { Summary }
import ./tally { Query, Tally }
import ./weights { Kind, Pick, Samples, Weighted }

pub type Packed {
  pub readonly unavoidable: Size,
  // The text of each label's number.
  pub readonly labels: List<Text>,
  // From `fields.earliest_starts`.
  pub readonly earliest_starts: List<Size>,
  blocks_by_label: List<List<Block>>,
  matrix: Matrix,
  pub readonly summary: ProofOnly<Summary>,
}
  claim @summary.unavoidable == @unavoidable
  claim @earliest_starts.size == @matrix.columns.size
    and fields.keep_apart(@earliest_starts, @summary.tallies)
  claim @summary.labels.size == @blocks_by_label.size and @blocks_by_label.size > 0
  claim every each in @summary.tallies { each.costliest < @blocks_by_label.size }
  claim every label, blocks in @blocks_by_label {
    are_within(blocks, @matrix.samples)
      and hold_the_weight(blocks, @matrix.records, @summary.tallies, label)
  }

// The bits themselves, with a column for each condition.
type Matrix {
  // For each condition, the bits that it holds for.
  columns: List<List<u64>>,
  every_bit: List<u64> = [],
  // For each word, the position in `records` of each bit's sample.
  samples: ProofOnly<List<List<Size>>> = proof_only([]),
  records: ProofOnly<List<Record>>,
}
  claim every word in @samples { word.size <= 64 }
  claim marks(@every_bit, @samples, @records, escaping([]))
  claim every condition, column in @columns {
    marks(column, @samples, @records, meeting(condition))
  }

// A range of words whose bits have one label and one kind.
data Block { start: Size, end: Size, kind: Kind, samples: ProofOnly<List<List<Size>>> }

// The records that a list's first rules, `order`, haven't caught.
pub type Remaining {
  bits: List<u64>,
  pub readonly weights: Weights,
  pub readonly order: ProofOnly<List<Size>>,
}

// What some records weigh for each label, and the weight that's attainable among them.
pub data Weights { by_label: List<Int>, attainable: Int }

// What would come of adding a rule.
pub data Trial {
  // The weight that the rule gets right. It can't save more, however else its records are labeled.
  most_saved: Int,
  // The excess among the records that it catches.
  excess: Int,
  // The excess among the records that it leaves, if an "else" came next.
  else_excess: Int,
}

pub fn Packed.new(data: Dataset) -> Packed {
  claim result.summary.stands_for(data.records)
  claim result.condition_count() == data.conditions.size
  claim fields.describe(result.earliest_starts, data)

  weighted = Weighted.of(data)
  columns = List.filled(data.conditions.size, List<u64>())
  var matrix = Matrix { columns, records: proof_only(data.records) }
  var blocks_by_label = List<List<Block>>()
  for done, samples in weighted.samples_by_label {
    invariant blocks_by_label.size == done

    blocks_by_label.push(matrix.push_blocks(data.records, samples))
  }

  Packed {
    unavoidable: weighted.unavoidable,
    labels: weighted.labels,
    earliest_starts: fields.earliest_starts(data),
    blocks_by_label,
    matrix,
    summary: weighted.summary,
  }
}

// Adds a block for each kind of these samples.
fn Matrix.push_blocks(edit self, records: [Record], samples_by_kind: Samples) -> List<Block> {
  proved require records == @records
  claim @extends(old self) and are_within(result, @samples)
  claim every pick: Pick {
    weigh_blocks(result, records, pick) == pick.weigh_all(records, samples_by_kind)
  }

  var blocks = List<Block>()
  for kind, samples in samples_by_kind {
    invariant every pick: Pick {
      weigh_blocks(blocks, records, pick) == samples_by_kind.entry_list()[..blocks.size]
        .sum(entry => pick.weigh(records, entry.key, entry.value))
    }

    blocks.push(@push_block(records, kind, samples))
  }

  blocks
}

fn Matrix.push_block(edit self, records: [Record], kind: Kind, samples: [Size]) -> Block {
  proved require records == @records
  claim @extends(old self) and result.is_within(@samples)
  claim every pick: Pick {
    weigh_words(result.samples, result.kind, records, pick) == pick.weigh(records, kind, samples)
  }

  start = @every_bit.size
  spec var added: List<List<Size>> = []
  var done: Size = 0
  while done < samples.size {
    chunk = samples[done..min(done + 64, samples.size)]
    @push_word(records, chunk)
    spec added = added + [chunk]
    done += chunk.size
  }

  Block { start, end: @every_bit.size, kind, samples: proof_only(added) }
}

// Adds a word to every column, with a bit for each of these records.
fn Matrix.push_word(edit self, records: [Record], samples: [Size]) {
  require 1 <= samples.size <= 64
  proved require records == @records
  claim @extends(old self) and @samples == old @samples + [samples]

  @every_bit.push(u64.max_value() >> (64 - samples.size))
  @samples = proof_only(@samples + [samples])
  proof low_bits_mark_all(samples, records)
  for condition in 0..@columns.size {
    @columns[condition].push(word_for(records, samples, condition))
  }
}

// Returns a word with the bits of the samples that the condition holds for.
inline fn word_for(records: [Record], samples: [Size], condition: Size) -> u64 {
  require samples.size <= 64
  claim word_marks(result, samples, records, meeting(condition))

  var word: u64 = 0
  for bit, sample in samples { word |= u64(Int(records[sample].answers[condition])) << bit }
  word
}

pub fn Packed.condition_count(self) -> Size { @matrix.columns.size }

// Whether all the conditions are one field.
internal fn Packed.is_one_field(self, data: ProofOnly<Dataset>) -> Bool {
  proved require fields.describe(@earliest_starts, data)
  claim result == are_exclusive(data.records)

  @earliest_starts.all(start => start == 0)
}

// False only if no record meets both conditions, which it knows of any two in one field.
pub fn Packed.may_overlap(self, a: Size, b: Size) -> Bool {
  claim result or tally.are_apart(@summary.tallies, a, b)

  a == b or min(a, b) < @earliest_starts[max(a, b)]
}

// Returns the records that none of these conditions holds for.
pub fn Packed.remaining_after(self, order: [Size]) -> Remaining {
  claim @agrees_with(result) and result.order == order

  @measure(@matrix.bits_left_by(order), proof_only(order))
}

fn Matrix.bits_left_by(self, order: [Size]) -> List<u64> {
  claim @leaves(order, result)

  var bits = copy @every_bit
  for at, condition in order { @clear(edit bits, condition, proof_only(order[..at])) }
  bits
}

// Removes the records that a rule with this condition catches.
internal fn Packed.without(self, take remaining: Remaining, condition: Size) -> Remaining {
  proved require @agrees_with(remaining)
  claim @agrees_with(result) and result.order == old remaining.order + [condition]

  spec order = remaining.order
  var bits = take remaining.bits
  @matrix.clear(edit bits, condition, proof_only(order))
  @measure(bits, proof_only(order + [condition]))
}

fn Matrix.clear(self, edit bits: [u64], condition: Size, order: ProofOnly<List<Size>>) {
  proved require @leaves(order, bits)
  claim @leaves(order + [condition], bits)

  clear_bits(edit bits, @columns[condition])
}

fn Packed.measure(self, take bits: List<u64>, order: ProofOnly<List<Size>>) -> Remaining {
  proved require @matrix.leaves(order, bits)
  claim @agrees_with(result) and result.order == order

  spec rest = @left_by(order)
  prove every label in 0..@label_count() { @shared_bits_weigh_as(bits, bits, label, rest) } by {
    weights_of_the_rest(self, bits, order, label)
  }

  weights = @weigh_shared(bits, bits, proof_only(rest))
  Remaining { bits, weights, order }
}

// Whether this prefix leaves just these records.
internal fn Packed.leaves_the_same(self, order: [Size], remaining: Remaining) -> Bool {
  proved require @agrees_with(remaining)
  claim if result { @left_by(order) == @left_by(remaining.order) }

  if @matrix.bits_left_by(order) != remaining.bits { return false }

  proof same_bits_leave_the_same(self, remaining.bits, order, remaining.order)
  true
}

// A hash of which records these are. It takes far less room to remember than they do, but other
// records may have the same one.
pub simd fn Remaining.fingerprint(self) -> u64 {
  var sum: u64 = 0
  for at, word in @bits {
    sum = sum +% splitmix.mix(word +% u64(at) *% splitmix.increment)
  }

  sum
}

// The excess among these records if an "else" gives them all one label.
pub fn Remaining.else_excess(self) -> Int {
  claim every packed: Packed {
    if packed.agrees_with(self) { result == packed.excess(packed.left_by(@order)) }
  }

  @weights.attainable - (@weights.by_label.max() else panic("a dataset has a label"))
}

// Tries a rule with this condition as the next one. A search spends most of its time here, so this
// has its own loop over the labels, and doesn't allocate a Weights as `weigh_caught` does.
internal simd fn Packed.try_rule(self, remaining: Remaining, condition: Size) -> Trial {
  proved require @agrees_with(remaining)
  claim @is_trial(result, @left_by(remaining.order), condition)

  spec rest = @left_by(remaining.order)
  spec caught = tally.caught(rest, condition)
  spec left = tally.left(rest, condition)
  var attainable = 0, correct = 0, else_correct = 0
  for label, blocks in @blocks_by_label {
    invariant attainable == attainable_below(caught, label)
    invariant correct == if label == 0 { 0 } else { tally.most_weight(caught, label) }
    invariant else_correct == if label == 0 { 0 } else { tally.most_weight(left, label) }

    (weight, in_costliest) = weigh_shared_in(blocks, remaining.bits, @matrix.columns[condition])
    proof weights_of_the_caught(self, remaining.bits, remaining.order, condition, label)
    proof tally.a_rule_splits_the_weight(rest, condition, label)
    attainable += in_costliest
    correct = max(correct, weight)
    else_correct = max(else_correct, remaining.weights.by_label[label] - weight)
  }

  proof attainable_of_all_labels(caught, @label_count())
  proof tally.a_rule_splits_the_weight(rest, condition, 0)
  Trial {
    most_saved: correct,
    excess: attainable - correct,
    else_excess: remaining.weights.attainable - attainable - else_correct,
  }
}

// Weighs the records that a rule with this condition would catch next.
internal simd fn Packed.weigh_caught(self, remaining: Remaining, condition: Size) -> Weights {
  proved require @agrees_with(remaining)
  claim @are_caught_next(result, remaining.order, condition)

  column = @matrix.columns[condition]
  spec caught = tally.caught(@left_by(remaining.order), condition)
  prove every label in 0..@label_count() {
    @shared_bits_weigh_as(remaining.bits, column, label, caught)
  } by {
    weights_of_the_caught(self, remaining.bits, remaining.order, condition, label)
  }

  @weigh_shared(remaining.bits, column, proof_only(caught))
}

// Weighs the records that are in both sets of bits. They're the records of `tallies`.
inline fn Packed.weigh_shared(
  self,
  a: [u64],
  b: [u64],
  tallies: ProofOnly<List<Tally>>,
) -> Weights {
  proved require every label in 0..@label_count() { @shared_bits_weigh_as(a, b, label, tallies) }
  proved require every each in tallies { each.costliest < @label_count() }
  claim result.are_those_of(tallies, @label_count())

  var by_label = List<Int>(), attainable = 0
  by_label.reserve(@blocks_by_label.size)
  for label, blocks in @blocks_by_label {
    invariant attainable == attainable_below(tallies, label)

    (weight, in_costliest) = weigh_shared_in(blocks, a, b)
    by_label.push(weight)
    attainable += in_costliest
  }

  Weights { by_label, attainable }
}

// Returns the weight of these blocks' bits that are in both sets, and how much of it is attainable.
inline fn weigh_shared_in(blocks: [Block], a: [u64], b: [u64]) -> (Int, Int) {
  claim result.0 == shared_weight(blocks, a, b, false)
    and result.1 == shared_weight(blocks, a, b, true)

  var weight = 0, in_costliest = 0
  for block in blocks {
    shared =
      count_shared_bits(a[block.start..block.end], b[block.start..block.end]) * block.kind.weight
    weight += shared
    if block.kind.is_costliest { in_costliest += shared }
  }

  (weight, in_costliest)
}

inline fn count_shared_bits(a: [u64], b: [u64]) -> Int {
  require a.size == b.size
  claim result == shared_bits(a, b, a.size)

  var count = 0
  for at in 0..a.size { count += (a[at] & b[at]).count_ones() }
  count
}

simd fn clear_bits(edit bits: [u64], cleared: [u64]) {
  require bits.size == cleared.size
  claim every at, word in bits { word == (old bits)[at] & ~cleared[at] }

  for at in 0..bits.size { bits[at] &= ~cleared[at] }
}

// The claims are written in these terms, which are never compiled.

pub spec fn Packed.label_count(self) -> Int { @summary.labels.size }

pub spec fn Packed.stands_for(self, data: Dataset) -> Bool {
  @summary.stands_for(data.records) and @condition_count() == data.conditions.size
}

pub spec fn Packed.can_ask(self, order: [Size]) -> Bool {
  every condition in order { condition < @condition_count() }
}

pub spec fn Packed.left_by(self, order: [Size]) -> [Tally] {
  tally.left_by(@summary.tallies, order)
}

pub spec fn Packed.excess(self, tallies: [Tally]) -> Int { tally.excess(tallies, @label_count()) }

// The score of the list that asks these conditions, in a Score's units.
pub spec fn list_score(packed: Packed, penalty: Penalty, order: [Size]) -> Int {
  opaque
  packed.summary.fitted_cost(order) * 1_000_000 + penalty.units * order.size
}

spec fn Weights.are_those_of(self, tallies: [Tally], label_count: Int) -> Bool {
  @by_label.size == label_count
    and tally.are_the_weights(@by_label, tallies)
    and @attainable == tally.attainable(tallies)
}

// Whether the bits and the weights are those of the records that `remaining.order` leaves.
pub spec fn Packed.agrees_with(self, remaining: Remaining) -> Bool {
  opaque
  @matrix.leaves(remaining.order, remaining.bits)
    and remaining.weights.are_those_of(@left_by(remaining.order), @label_count())
}

pub spec fn Packed.is_trial(self, trial: Trial, rest: [Tally], condition: Int) -> Bool {
  trial.most_saved == tally.most_weight(tally.caught(rest, condition), @label_count())
    and trial.excess == @excess(tally.caught(rest, condition))
    and trial.else_excess == @excess(tally.left(rest, condition))
}

// Whether these are the weights of the records that a rule would catch after `order`.
pub spec fn Packed.are_caught_next(self, weights: Weights, order: [Size], condition: Int) -> Bool {
  opaque
  weights.are_those_of(tally.caught(@left_by(order), condition), @label_count())
}
