// The records as bits, so that the search can try a rule on 64 of them at once.
// Each bit is one of the weighted samples of weights.stet.

import bitset { BitSet }
import ./dataset { Dataset, Record }
import ./weights { Kind, Weighted }

pub type Packed {
  pub readonly unavoidable: Size,
  blocks_by_label: List<List<Block>>,
  // For each condition, the bits that it holds for.
  columns: List<List<u64>>,
  every_bit: List<u64>,
}

// A range of words whose bits have one label and one kind.
data Block { start: Size, end: Size, kind: Kind }

// The records that a list's first rules haven't caught. `attainable` is how many of them would be
// right if each group got its own label.
pub type Remaining { bits: List<u64>, by_label: List<Int>, attainable: Int }

// What would come of adding a rule.
pub data Trial {
  // The most mistakes that the rule could save, however else its records would be labeled.
  most_saved: Int,
  // The excess among the records that it catches.
  excess: Int,
  // The excess among the records that it leaves, if an "else" came next.
  else_excess: Int,
}

pub fn Packed.new(data: Dataset) -> Packed {
  weighted = Weighted.of(data)
  columns = List.filled(data.conditions.size, List<u64>())
  var packed = Packed {
    unavoidable: weighted.unavoidable,
    blocks_by_label: [],
    columns,
    every_bit: [],
  }

  for samples_by_kind in weighted.samples_by_label {
    var blocks = List<Block>()
    for kind, samples in samples_by_kind {
      start = packed.every_bit.size
      for chunk in samples.chunks(64) { packed.push_word(data.records, chunk) }
      blocks.push(Block { start, end: packed.every_bit.size, kind })
    }

    packed.blocks_by_label.push(blocks)
  }

  packed
}

// Adds a word to every column, with a bit for each of these records.
fn Packed.push_word(edit self, records: [Record], samples: [Size]) {
  require 1 <= samples.size <= 64

  @every_bit.push(u64.max_value() >> (64 - samples.size))
  for condition in 0..@columns.size {
    var word: u64 = 0
    for bit, sample in samples { word |= u64(Int(records[sample].answers[condition])) << bit }
    @columns[condition].push(word)
  }
}

pub fn Packed.condition_count(self) -> Size { @columns.size }

// Returns the records that none of these conditions holds for.
pub fn Packed.remaining_after(self, order: [Size]) -> Remaining {
  var bits = copy @every_bit
  for condition in order { clear_bits(edit bits, @columns[condition]) }
  @measure(bits)
}

// Removes the records that a rule with this condition catches.
pub fn Packed.without(self, take remaining: Remaining, condition: Size) -> Remaining {
  var bits = take remaining.bits
  clear_bits(edit bits, @columns[condition])
  @measure(bits)
}

fn Packed.measure(self, take bits: List<u64>) -> Remaining {
  var by_label = List<Int>(), attainable = 0
  for blocks in @blocks_by_label {
    (count, in_majority) = count_shared(blocks, bits, bits)
    by_label.push(count)
    attainable += in_majority
  }

  Remaining { bits, by_label, attainable }
}

// Returns the conditions that hold for none of these records. Two prefixes leave the same records
// exactly when they've used up the same conditions, and those take far less room to remember.
pub fn Packed.used_up(self, remaining: Remaining) -> BitSet {
  var conditions = BitSet.new()
  for condition, column in @columns {
    if not shares_a_bit(column, remaining.bits) { conditions.add(condition) }
  }

  conditions
}

// The excess among these records if an "else" gives them all one label.
pub fn Remaining.else_excess(self) -> Int {
  @attainable - (@by_label.max() else panic("a dataset has a label"))
}

// Tries a rule with this condition as the next one.
pub simd fn Packed.try_rule(self, remaining: Remaining, condition: Size) -> Trial {
  var attainable = 0, correct = 0, else_correct = 0
  for label, blocks in @blocks_by_label {
    (count, in_majority) = count_shared(blocks, remaining.bits, @columns[condition])
    attainable += in_majority
    correct = max(correct, count)
    else_correct = max(else_correct, remaining.by_label[label] - count)
  }

  Trial {
    most_saved: correct,
    excess: attainable - correct,
    else_excess: remaining.attainable - attainable - else_correct,
  }
}

// Counts the records of these blocks that are in both sets, and those of them that are in their
// group's majority.
inline fn count_shared(blocks: [Block], a: [u64], b: [u64]) -> (Int, Int) {
  var count = 0, in_majority = 0
  for block in blocks {
    records =
      count_shared_bits(a[block.start..block.end], b[block.start..block.end]) * block.kind.weight
    count += records
    if block.kind.is_majority { in_majority += records }
  }

  (count, in_majority)
}

inline fn count_shared_bits(a: [u64], b: [u64]) -> Int {
  require a.size == b.size

  var count = 0
  for at in 0..a.size { count += (a[at] & b[at]).count_ones() }
  count
}

fn shares_a_bit(a: [u64], b: [u64]) -> Bool {
  require a.size == b.size

  for at in 0..a.size {
    if a[at] & b[at] != 0 { return true }
  }

  false
}

simd fn clear_bits(edit bits: [u64], cleared: [u64]) {
  require bits.size == cleared.size

  for at in 0..bits.size { bits[at] &= ~cleared[at] }
}
