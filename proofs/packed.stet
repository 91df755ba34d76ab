// What the bits mean, and why they weigh the same as the tallies.

part of packed

spec fn escaping(order: [Size]) -> Pick { Pick { order, condition: none, only_costliest: false } }

spec fn meeting(condition: Size) -> Pick { Pick { order: [], condition, only_costliest: false } }

// Whether the bits that are set are those of the samples that are picked.
spec fn word_marks(word: u64, samples: [Size], records: [Record], pick: Pick) -> Bool {
  opaque
  every k in 0..64 {
    has_bit(word, k) == (k < samples.size and pick.has(answers_at(records, samples[k])))
  }
}

spec fn marks(words: [u64], samples: [List<Size>], records: [Record], pick: Pick) -> Bool {
  words.size == samples.size
    and every at, word in words { word_marks(word, samples[at], records, pick) }
}

spec fn Matrix.leaves(self, order: [Size], bits: [u64]) -> Bool {
  marks(bits, @samples, @records, escaping(order))
    and every condition in order { condition < @columns.size }
}

spec fn Matrix.extends(self, earlier: Matrix) -> Bool {
  @records == earlier.records
    and @columns.size == earlier.columns.size
    and earlier.samples.is_prefix_of(@samples)
}

spec fn Block.is_within(self, samples: [List<Size>]) -> Bool {
  @start <= @end <= samples.size and samples[@start..@end] == @samples
}

spec fn are_within(blocks: [Block], samples: [List<Size>]) -> Bool {
  every block in blocks { block.is_within(samples) }
}

spec fn weigh_words(samples: [List<Size>], kind: Kind, records: [Record], pick: Pick) -> Int {
  samples.sum(word => pick.weigh(records, kind, word))
}

spec fn weigh_blocks(blocks: [Block], records: [Record], pick: Pick) -> Int {
  blocks.sum(block => weigh_words(block.samples, block.kind, records, pick))
}

spec fn hold_the_weight(blocks: [Block], records: [Record], tallies: [Tally], label: Int) -> Bool {
  every pick: Pick {
    weigh_blocks(blocks, records, pick) == pick.weigh_tallies(tallies, label)
  }
}

// The bits that are in both sets, among their first few words.
spec fn shared_bits(a: [u64], b: [u64], words: Int) -> Int {
  if words <= 0 or words > a.size or words > b.size { return 0 }
  shared_bits(a, b, words - 1) + (a[words - 1] & b[words - 1]).count_ones()
}

spec fn Block.shared_weight(self, a: [u64], b: [u64], only_costliest: Bool) -> Int {
  if @start > @end
      or @end > a.size
      or @end > b.size
      or (only_costliest and not @kind.is_costliest) {
    return 0
  }

  shared_bits(a[@start..@end], b[@start..@end], @end - @start) * @kind.weight
}

spec fn shared_weight(blocks: [Block], a: [u64], b: [u64], only_costliest: Bool) -> Int {
  blocks.sum(block => block.shared_weight(a, b, only_costliest))
}

// The attainable weight of the groups whose costliest label is one of the first few.
spec fn attainable_below(tallies: [Tally], limit: Int) -> Int {
  claim limit > 0 or result == 0

  tallies.sum(each => if each.costliest < limit { each.most() } else { 0 })
}

proof fn attainable_of_all_labels(tallies: [Tally], label_count: Int) {
  require every each in tallies { each.costliest < label_count }
  claim attainable_below(tallies, label_count) == tally.attainable(tallies)
}

proof fn low_bits_mark_all(samples: [Size], records: [Record]) {
  require 1 <= samples.size <= 64
  claim word_marks(u64.max_value() >> (64 - samples.size), samples, records, escaping([]))
}

proof fn caught_word(
  word: u64,
  column: u64,
  samples: [Size],
  records: [Record],
  pick: Pick,
  condition: Size,
) {
  require word_marks(word, samples, records, escaping(pick.order))
  require word_marks(column, samples, records, meeting(condition)), pick.condition == condition
  claim word_marks(word & column, samples, records, pick)
}

spec fn picked_weight(kind: Kind, pick: Pick) -> Int {
  if pick.only_costliest and not kind.is_costliest { 0 } else { kind.weight }
}

proof fn weight_of_word(
  word: u64,
  samples: [Size],
  kind: Kind,
  records: [Record],
  pick: Pick,
  bits: Int,
) {
  require word_marks(word, samples, records, pick), 0 <= bits <= 64
  decreases bits
  claim count_ones(word, bits) * picked_weight(kind, pick)
    == pick.weigh(records, kind, samples[..min(bits, samples.size)])

  if bits > 0 { weight_of_word(word, samples, kind, records, pick, bits - 1) }
}

spec fn both_mark(
  a: [u64],
  b: [u64],
  samples: [List<Size>],
  records: [Record],
  pick: Pick,
) -> Bool {
  a.size == samples.size and b.size == samples.size and every at, word in samples {
    word.size <= 64 and word_marks(a[at] & b[at], word, records, pick)
  }
}

proof fn weight_of_words(
  a: [u64],
  b: [u64],
  block: Block,
  records: [Record],
  pick: Pick,
  words: Int,
) {
  require both_mark(a, b, block.samples, records, pick), 0 <= words <= a.size
  decreases words
  claim shared_bits(a, b, words) * picked_weight(block.kind, pick)
    == weigh_words(block.samples[..words], block.kind, records, pick)

  if words > 0 {
    weight_of_words(a, b, block, records, pick, words - 1)
    word = a[words - 1] & b[words - 1]
    weight_of_word(word, block.samples[words - 1], block.kind, records, pick, 64)
    prove word.count_ones() == count_ones(word, 64)
  }
}

proof fn weight_of_blocks(packed: Packed, a: [u64], b: [u64], pick: Pick, label: Int) {
  require both_mark(a, b, packed.matrix.samples, packed.matrix.records, pick),
    0 <= label < packed.label_count()

  spec blocks = packed.blocks_by_label[label]
  claim shared_weight(blocks, a, b, pick.only_costliest)
    == pick.weigh_tallies(packed.summary.tallies, label)

  records = packed.matrix.records
  prove every block in blocks {
    block.shared_weight(a, b, pick.only_costliest)
      == weigh_words(block.samples, block.kind, records, pick)
  } by {
    weight_of_words(
      a[block.start..block.end],
      b[block.start..block.end],
      block,
      records,
      pick,
      block.end - block.start,
    )
  }
}

// Whether `weigh_shared_in` gives the label's weight in these tallies, and its attainable part.
spec fn Packed.shared_bits_weigh_as(
  self,
  a: [u64],
  b: [u64],
  label: Int,
  tallies: [Tally],
) -> Bool {
  0 <= label < @blocks_by_label.size
    and shared_weight(@blocks_by_label[label], a, b, false) == tally.weight(tallies, label)
    and shared_weight(@blocks_by_label[label], a, b, true)
      == attainable_below(tallies, label + 1) - attainable_below(tallies, label)
}

proof fn weight_of_the_picked(tallies: [Tally], order: [Size], condition: Size?, label: Int) {
  decreases tallies.size

  spec rest = tally.left_by(tallies, order)
  spec picked = if condition is some(last) { tally.caught(rest, last) } else { rest }
  claim Pick { order, condition, only_costliest: false }.weigh_tallies(tallies, label)
    == tally.weight(picked, label)
  claim Pick { order, condition, only_costliest: true }.weigh_tallies(tallies, label)
    == attainable_below(picked, label + 1) - attainable_below(picked, label)

  if tallies.size > 0 {
    weight_of_the_picked(tallies[..tallies.size - 1], order, condition, label)
  }
}

proof fn weights_of_the_rest(packed: Packed, bits: [u64], order: [Size], label: Int) {
  require packed.matrix.leaves(order, bits), 0 <= label < packed.label_count()
  claim packed.shared_bits_weigh_as(bits, bits, label, packed.left_by(order))

  costliest = Pick { order, condition: none, only_costliest: true }

  weight_of_blocks(packed, bits, bits, escaping(order), label)
  weight_of_blocks(packed, bits, bits, costliest, label)
  weight_of_the_picked(packed.summary.tallies, order, none, label)
}

proof fn weights_of_the_caught(
  packed: Packed,
  bits: [u64],
  order: [Size],
  condition: Size,
  label: Int,
) {
  require packed.matrix.leaves(order, bits),
    0 <= label < packed.label_count(),
    condition < packed.matrix.columns.size

  spec column = packed.matrix.columns[condition]
  claim packed.shared_bits_weigh_as(
    bits,
    column,
    label,
    tally.caught(packed.left_by(order), condition),
  )

  matrix = packed.matrix
  prove every only_costliest: Bool {
    every at, word in bits {
      word_marks(word & column[at], matrix.samples[at], matrix.records, Pick {
        order,
        condition,
        only_costliest,
      })
    }
  } by {
    caught_word(
      word,
      column[at],
      matrix.samples[at],
      matrix.records,
      Pick { order, condition, only_costliest },
      condition,
    )
  }

  weight_of_blocks(packed, bits, column, Pick { order, condition, only_costliest: false }, label)
  weight_of_blocks(packed, bits, column, Pick { order, condition, only_costliest: true }, label)
  weight_of_the_picked(packed.summary.tallies, order, condition, label)
}

spec fn are_apart(a: [u64], b: [u64]) -> Bool {
  a.size == b.size and every at in 0..a.size { a[at] & b[at] == 0 }
}

proof fn no_shared_bits(a: [u64], b: [u64], words: Int) {
  require are_apart(a, b)
  claim shared_bits(a, b, words) == 0
}

// Every tally has some weight, and so a bit. A condition that shares none therefore catches no
// tally.
proof fn apart_catches_nothing(packed: Packed, bits: [u64], order: [Size], condition: Size) {
  require packed.matrix.leaves(order, bits), condition < packed.matrix.columns.size
  require are_apart(bits, packed.matrix.columns[condition])
  claim every each in packed.summary.tallies {
    not (tally.escapes(each.answers, order) and holds(each.answers, condition))
  }

  column = packed.matrix.columns[condition]
  caught = tally.caught(packed.left_by(order), condition)
  if caught.size > 0 {
    label = caught[0].costliest
    weights_of_the_caught(packed, bits, order, condition, label)
    prove every block in packed.blocks_by_label[label] {
      block.shared_weight(bits, column, false) == 0
    } by {
      no_shared_bits(
        bits[block.start..block.end],
        column[block.start..block.end],
        block.end - block.start,
      )
    }

    prove shared_weight(packed.blocks_by_label[label], bits, column, false) == 0
    prove tally.weight(caught, label) == caught[0].most() + tally.weight(caught[1..], label)
  }
}

proof fn own_word_is_apart(
  word: u64,
  column: u64,
  samples: [Size],
  records: [Record],
  order: [Size],
  condition: Size,
) {
  require word_marks(word, samples, records, escaping(order)), order.has(condition)
  require word_marks(column, samples, records, meeting(condition))
  claim word & column == 0
}

// If two prefixes leave the same bits, neither has a rule that catches what the other leaves.
proof fn same_bits_escape_both(packed: Packed, bits: [u64], order: [Size], other: [Size]) {
  spec matrix = packed.matrix

  require matrix.leaves(order, bits), matrix.leaves(other, bits)

  claim every each in packed.summary.tallies {
    if tally.escapes(each.answers, order) { tally.escapes(each.answers, other) }
  }

  prove every condition in other {
    every at, word in bits { word & matrix.columns[condition][at] == 0 }
  } by {
    own_word_is_apart(
      word,
      matrix.columns[condition][at],
      matrix.samples[at],
      matrix.records,
      other,
      condition,
    )
  }

  prove every condition in other {
    every each in packed.summary.tallies {
      not (tally.escapes(each.answers, order) and holds(each.answers, condition))
    }
  } by {
    apart_catches_nothing(packed, bits, order, condition)
  }
}

proof fn same_bits_leave_the_same(packed: Packed, bits: [u64], order: [Size], other: [Size]) {
  require packed.matrix.leaves(order, bits), packed.matrix.leaves(other, bits)
  claim packed.left_by(order) == packed.left_by(other)

  same_bits_escape_both(packed, bits, order, other)
  same_bits_escape_both(packed, bits, other, order)
  tally.left_by_alike(packed.summary.tallies, order, other)
}
