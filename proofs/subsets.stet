// Why a subset's pieces give the same weights as the tallies that they stand for.

part of packed

// How many of a word's first few bits are set, and have samples that escape `order`.
spec fn escaping_bits(
  bits: u64,
  samples: [Size],
  records: [Record],
  order: [Size],
  count: Size,
) -> Int {
  if count == 0 { return 0 }
  escaping_bits(bits, samples, records, order, count - 1) + Int(
    has_bit(bits, count - 1)
      and tally.escapes(answers_at(records, samples.get(count - 1) else -1), order)
  )
}

spec fn Piece.is_counted_by(self, query: Query) -> Bool {
  if query.label is some(label) { @label == label } else { @kind.is_costliest }
}

spec fn Piece.answer(self, matrix: Matrix, query: Query) -> Int {
  opaque
  if @word >= matrix.samples.size or not @is_counted_by(query) { return 0 }
  escaping_bits(@bits, matrix.samples[@word], matrix.records, query.order, 64) * @kind.weight
}

spec fn answer_of(pieces: [Piece], matrix: Matrix, query: Query) -> Int {
  pieces.sum(piece => piece.answer(matrix, query))
}

// The same for a query with no order, which needs only the bits.
spec fn weight_of(pieces: [Piece], label: Int?) -> Int {
  pieces.sum(piece => {
    if piece.is_counted_by(Query { order: [], label }) {
      piece.bits.count_ones() * piece.kind.weight
    } else {
      0
    }
  })
}

spec fn are_in(pieces: [Piece], matrix: Matrix) -> Bool {
  every piece in pieces { piece.word < matrix.samples.size }
}

proof fn all_bits_escape(bits: u64, samples: [Size], records: [Record], count: Size) {
  require count <= 64
  decreases count
  claim escaping_bits(bits, samples, records, [], count) == count_ones(bits, count)

  if count > 0 { all_bits_escape(bits, samples, records, count - 1) }
}

proof fn weights_are_answers(pieces: [Piece], matrix: Matrix, label: Int?) {
  require are_in(pieces, matrix)
  claim weight_of(pieces, label) == answer_of(pieces, matrix, Query { order: [], label })

  query = Query { order: [], label }
  prove every piece in pieces {
    piece.answer(matrix, query)
      == if piece.is_counted_by(query) { piece.bits.count_ones() * piece.kind.weight } else { 0 }
  } by {
    all_bits_escape(piece.bits, matrix.samples[piece.word], matrix.records, 64)
  }
}

proof fn pieces_weigh_the_same(packed: Packed, subset: Subset) {
  require packed.describes(subset)

  spec tallies = subset.tallies
  claim weight_of(subset.pieces, none) == tally.attainable(tallies)
  claim every label in 0..packed.label_count() {
    weight_of(subset.pieces, label) == tally.weight(tallies, label)
  } by {
    weights_are_answers(subset.pieces, packed.matrix, label)
  }

  weights_are_answers(subset.pieces, packed.matrix, none)
}

proof fn a_column_splits_the_bits(
  bits: u64,
  column: u64,
  samples: [Size],
  records: [Record],
  order: [Size],
  condition: Size,
  count: Size,
) {
  require word_marks(column, samples, records, meeting(condition)), count <= 64
  decreases count

  spec left = escaping_bits(bits, samples, records, order + [condition], count)
  claim escaping_bits(bits & ~column, samples, records, order, count) == left
  claim escaping_bits(bits & column, samples, records, order, count)
    == escaping_bits(bits, samples, records, order, count) - left

  if count > 0 {
    a_column_splits_the_bits(bits, column, samples, records, order, condition, count - 1)
  }
}

proof fn no_bits_no_answer(piece: Piece, matrix: Matrix) {
  claim every query: Query { piece.bits != 0 or piece.answer(matrix, query) == 0 }
}

proof fn a_column_splits_a_piece(piece: Piece, matrix: Matrix, condition: Size) {
  require condition < matrix.columns.size, piece.word < matrix.samples.size

  spec column = matrix.columns[condition][piece.word]
  claim every query: Query {
    Piece { ..piece, bits: piece.bits & ~column }.answer(matrix, query)
        == piece.answer(matrix, query.after(condition))
      and Piece { ..piece, bits: piece.bits & column }.answer(matrix, query)
        == piece.answer(matrix, query) - piece.answer(matrix, query.after(condition))
  } by {
    a_column_splits_the_bits(
      piece.bits,
      column,
      matrix.samples[piece.word],
      matrix.records,
      query.order,
      condition,
      64,
    )
  }
}

proof fn marked_bits_escape(
  bits: u64,
  samples: [Size],
  kind: Kind,
  records: [Record],
  prefix: [Size],
  pick: Pick,
  order: [Size],
  count: Size,
) {
  require word_marks(bits, samples, records, escaping(prefix)), count <= 64
  require pick.order == prefix + order, pick.condition is none
  decreases count
  claim escaping_bits(bits, samples, records, order, count) * picked_weight(kind, pick)
    == pick.weigh(records, kind, samples[..min(count, samples.size)])

  if count > 0 {
    marked_bits_escape(bits, samples, kind, records, prefix, pick, order, count - 1)
    answers = answers_at(records, samples.get(count - 1) else -1)
    prove has_bit(bits, count - 1) == (count <= samples.size and tally.escapes(answers, prefix))
    prove pick.has(answers) == (tally.escapes(answers, prefix) and tally.escapes(answers, order))
  }
}

// The samples that a query counts among those that `prefix` leaves, if they have its label.
spec fn pick_for(query: Query, prefix: [Size]) -> Pick {
  Pick { order: prefix + query.order, condition: none, only_costliest: query.label is none }
}

spec fn if_counted(query: Query, label: Int, weight: Int) -> Int {
  if query.label is none or query.label == label { weight } else { 0 }
}

proof fn answer_of_a_word(piece: Piece, matrix: Matrix, prefix: [Size]) {
  require piece.word < matrix.samples.size
  require word_marks(piece.bits, matrix.samples[piece.word], matrix.records, escaping(prefix))

  spec samples = matrix.samples[piece.word]
  claim every query: Query {
    piece.answer(matrix, query) == if_counted(
      query,
      piece.label,
      pick_for(query, prefix).weigh(matrix.records, piece.kind, samples),
    )
  } by {
    marked_bits_escape(
      piece.bits,
      samples,
      piece.kind,
      matrix.records,
      prefix,
      pick_for(query, prefix),
      query.order,
      64,
    )
  }
}

// A query's answer for the records of the first few labels.
spec fn answer_below(tallies: [Tally], query: Query, labels: Int) -> Int {
  opaque
  rest = tally.left_by(tallies, query.order)
  if query.label is some(label) {
    if 0 <= label < labels { tally.weight(rest, label) } else { 0 }
  } else {
    attainable_below(rest, labels)
  }
}

proof fn answer_of_a_label(tallies: [Tally], prefix: [Size], label: Size) {
  spec rest = tally.left_by(tallies, prefix)
  claim every query: Query {
    answer_below(rest, query, label + 1)
      == answer_below(rest, query, label)
        + if_counted(query, label, pick_for(query, prefix).weigh_tallies(tallies, label))
  } by {
    weight_of_the_picked(tallies, prefix + query.order, none, label)
    tally.left_by_both(tallies, prefix, query.order)
  }
}

proof fn answer_of_all_labels(packed: Packed, prefix: [Size]) {
  spec rest = packed.left_by(prefix)
  claim every query: Query { answer_below(rest, query, 0) == 0 }
  claim every query: Query {
    if query.is_valid(packed.label_count()) {
      answer_below(rest, query, packed.label_count()) == query.answer(rest)
    }
  }
}

spec fn are_caught(part: [Piece], whole: [Piece], matrix: Matrix, condition: Size) -> Bool {
  every query: Query {
    answer_of(part, matrix, query)
      == answer_of(whole, matrix, query) - answer_of(whole, matrix, query.after(condition))
  }
}

spec fn are_left(part: [Piece], whole: [Piece], matrix: Matrix, condition: Size) -> Bool {
  every query: Query {
    answer_of(part, matrix, query) == answer_of(whole, matrix, query.after(condition))
  }
}

pub proof fn empty_has_no_tally(packed: Packed, subset: Subset) {
  require packed.describes(subset)
  claim if subset.is_empty() { subset.tallies.size == 0 }

  pieces_weigh_the_same(packed, subset)
}

proof fn weights_after_a_rule(
  packed: Packed,
  before: Weights,
  after: Weights,
  order: [Size],
  condition: Size,
  other: Size,
) {
  spec shared = tally.caught(tally.caught(packed.left_by(order), condition), other)

  require packed.are_caught_next(before, order, other)
  require (after == before and tally.are_apart(packed.summary.tallies, condition, other))
    or (after.by_label.size == before.by_label.size
      and after.attainable == before.attainable - tally.attainable(shared)
      and every label, weight in after.by_label {
        weight == before.by_label[label] - tally.weight(shared, label)
      })

  claim packed.are_caught_next(after, order + [condition], other)

  rest = packed.left_by(order)
  tally.left_by_one_more(packed.summary.tallies, order, condition)
  tally.rules_commute(rest, condition, other)
  tally.a_rule_splits_the_weight(tally.caught(rest, other), condition, 0)
  prove if tally.are_apart(packed.summary.tallies, condition, other) { shared == [] }
  prove every label, weight in after.by_label {
    weight == tally.weight(tally.caught(tally.left(rest, condition), other), label)
  } by {
    tally.a_rule_splits_the_weight(tally.caught(rest, other), condition, label)
  }
}
