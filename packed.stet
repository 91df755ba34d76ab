// The records as bits, so that the search can try a rule on 64 of them at once.
//
// Records with the same answers form a group, which every list gives one label. So those outside
// the group's largest label are mistakes whatever the list is. They're the *unavoidable* mistakes,
// and what a list makes beyond them is its *excess*. The search only has to compare excesses.

import bitset { BitSet }
import ./dataset { Dataset, Record }
import ./groups { Grouping }

pub type Packed {
  pub readonly unavoidable: Size,
  blocks_by_label: List<List<Block>>,
  // For each condition, the bits that it holds for.
  columns: List<List<u64>>,
  every_bit: List<u64>,
}

// A bit stands for `weight` records with one group and one label. Weights are powers of two, so a
// group of a million records takes a few bits. `is_majority` marks the group's largest label.
data Kind { weight: Size, is_majority: Bool }

// A range of words whose bits have one label and one kind.
data Block { start: Size, end: Size, kind: Kind }

// The records that a list's first rules haven't caught. `attainable` is how many of them would be
// right if each group got its own label.
pub type Remaining { bits: List<u64>, by_label: List<Int>, attainable: Int }

// What would come of adding a rule.
pub data Trial {
  // The most mistakes that the rule could save, however else its records would be labeled.
  most_saved: Int,
  // The excess among the records that it catches.
  excess: Int,
  // The excess among the records that it leaves, if an "else" came next.
  else_excess: Int,
}

pub fn Packed.new(data: Dataset) -> Packed {
  grouping = Grouping.of(data.records)
  label_count = grouping.label_count
  var samples_by_label = List.filled(label_count, Map<Kind, List<Size>>())
  var unavoidable = data.records.size
  for group in grouping.groups {
    (majority, most) = group.majority(proof_only(label_count))
    unavoidable -= most

    // One record of every label counts the same against any prediction, so those are left out.
    fewest = group.fewest(label_count)
    for (label, count) in group.counts {
      for weight in powers_of_two_in(count - fewest) {
        kind = Kind { weight, is_majority: label == majority }
        samples_by_label[label].get_or_insert(kind, []).push(group.sample)
      }
    }
  }

  columns = List.filled(data.conditions.size, List<u64>())
  var packed = Packed { unavoidable, blocks_by_label: [], columns, every_bit: [] }
  for samples_by_kind in samples_by_label {
    var blocks = List<Block>()
    for kind, samples in samples_by_kind {
      start = packed.every_bit.size
      for chunk in samples.chunks(64) { packed.push_word(data.records, chunk) }
      blocks.push(Block { start, end: packed.every_bit.size, kind })
    }

    packed.blocks_by_label.push(blocks)
  }

  packed
}

fn powers_of_two_in(count: Size) -> List<Size> {
  var powers = List<Size>()
  for shift in 0..count.bit_width() {
    if (count >> shift) & 1 == 1 { powers.push(1 << shift) }
  }

  powers
}

// Adds a word to every column, with a bit for each of these records.
fn Packed.push_word(edit self, records: [Record], samples: [Size]) {
  require 1 <= samples.size <= 64

  @every_bit.push(u64.max_value() >> (64 - samples.size))
  for condition in 0..@columns.size {
    var word: u64 = 0
    for bit, sample in samples { word |= u64(Int(records[sample].answers[condition])) << bit }
    @columns[condition].push(word)
  }
}

pub fn Packed.condition_count(self) -> Size { @columns.size }

// Returns the records that none of these conditions holds for.
pub fn Packed.remaining_after(self, order: [Size]) -> Remaining {
  var bits = copy @every_bit
  for condition in order { clear_bits(edit bits, @columns[condition]) }
  @measure(bits)
}

// Removes the records that a rule with this condition catches.
pub fn Packed.without(self, take remaining: Remaining, condition: Size) -> Remaining {
  var bits = take remaining.bits
  clear_bits(edit bits, @columns[condition])
  @measure(bits)
}

fn Packed.measure(self, take bits: List<u64>) -> Remaining {
  var by_label = List<Int>(), attainable = 0
  for blocks in @blocks_by_label {
    (count, in_majority) = count_shared(blocks, bits, bits)
    by_label.push(count)
    attainable += in_majority
  }

  Remaining { bits, by_label, attainable }
}

// Returns the conditions that hold for none of these records. Two prefixes leave the same records
// exactly when they've used up the same conditions, and those take far less room to remember.
pub fn Packed.used_up(self, remaining: Remaining) -> BitSet {
  var conditions = BitSet.new()
  for condition, column in @columns {
    if not shares_a_bit(column, remaining.bits) { conditions.add(condition) }
  }

  conditions
}

// The excess among these records if an "else" gives them all one label.
pub fn Remaining.else_excess(self) -> Int {
  @attainable - (@by_label.max() else panic("a dataset has a label"))
}

// Tries a rule with this condition as the next one.
pub simd fn Packed.try_rule(self, remaining: Remaining, condition: Size) -> Trial {
  var attainable = 0, correct = 0, else_correct = 0
  for label, blocks in @blocks_by_label {
    (count, in_majority) = count_shared(blocks, remaining.bits, @columns[condition])
    attainable += in_majority
    correct = max(correct, count)
    else_correct = max(else_correct, remaining.by_label[label] - count)
  }

  Trial {
    most_saved: correct,
    excess: attainable - correct,
    else_excess: remaining.attainable - attainable - else_correct,
  }
}

// Counts the records of these blocks that are in both sets, and those of them that are in their
// group's majority.
inline fn count_shared(blocks: [Block], a: [u64], b: [u64]) -> (Int, Int) {
  var count = 0, in_majority = 0
  for block in blocks {
    records =
      count_shared_bits(a[block.start..block.end], b[block.start..block.end]) * block.kind.weight
    count += records
    if block.kind.is_majority { in_majority += records }
  }

  (count, in_majority)
}

inline fn count_shared_bits(a: [u64], b: [u64]) -> Int {
  require a.size == b.size

  var count = 0
  for at in 0..a.size { count += (a[at] & b[at]).count_ones() }
  count
}

fn shares_a_bit(a: [u64], b: [u64]) -> Bool {
  require a.size == b.size

  for at in 0..a.size {
    if a[at] & b[at] != 0 { return true }
  }

  false
}

simd fn clear_bits(edit bits: [u64], cleared: [u64]) {
  require bits.size == cleared.size

  for at in 0..bits.size { bits[at] &= ~cleared[at] }
}
