// Sets of records that keep only the words where they have a bit. Work on one takes time in
// proportion to its own size, and not the dataset's, which matters when a list has many rules.
//
// A Remaining is a set of records too, but keeps every word. That's faster for trying a rule on a
// large set, since its words line up with a column's, and a block's bits all weigh the same.

part of packed

pub type Subset { pieces: List<Piece>, pub readonly tallies: ProofOnly<List<Tally>> }

// Some of the bits of one word, with the label and the kind of that word's block.
data Piece { word: Size, bits: u64, label: Size, kind: Kind }

inline fn Piece.weight(self) -> Int { @bits.count_ones() * @kind.weight }

pub fn Packed.no_records(self) -> Subset {
  claim @has_just(result, [])

  Subset { pieces: [], tallies: proof_only([]) }
}

pub fn Subset.is_empty(self) -> Bool { @pieces.is_empty() }

// Adds the other subset's records, so that this one has all of `whole`.
internal fn Packed.join(self, edit subset: Subset, other: Subset, whole: ProofOnly<List<Tally>>) {
  proved require @describes(subset) and @describes(other)
  proved require tally.splits_into(whole, subset.tallies, other.tallies)
  claim @has_just(subset, whole)

  subset.pieces.extend(other.pieces)
  subset.tallies = whole
}

internal fn Packed.subset_of(self, remaining: Remaining) -> Subset {
  proved require @agrees_with(remaining)
  claim @has_just(result, @left_by(remaining.order))

  spec order = remaining.order
  proof answer_of_all_labels(self, order)
  var pieces = List<Piece>()
  for label, blocks in @blocks_by_label {
    invariant every query: Query {
      answer_of(pieces, @matrix, query) == answer_below(@left_by(order), query, label)
    }

    proof answer_of_a_label(@summary.tallies, order, label)
    @matrix.push_pieces(edit pieces, label, blocks, remaining)
  }

  Subset { pieces, tallies: proof_only(@left_by(order)) }
}

// Adds a piece for each word of these blocks that has a remaining record.
fn Matrix.push_pieces(
  self,
  edit pieces: List<Piece>,
  label: Size,
  blocks: [Block],
  remaining: Remaining,
) {
  proved require @leaves(remaining.order, remaining.bits)
    and are_within(blocks, @samples)
    and are_in(pieces, self)
  claim are_in(pieces, self)
  claim every query: Query {
    answer_of(pieces, self, query)
      == answer_of(old pieces, self, query)
        + if_counted(query, label, weigh_blocks(blocks, @records, pick_for(query, remaining.order)))
  }

  for block in blocks {
    spec before = pieces
    for word in block.start..block.end {
      invariant every query: Query {
        answer_of(pieces, self, query)
          == answer_of(before, self, query) + if_counted(
            query,
            label,
            weigh_words(
              @samples[block.start..word],
              block.kind,
              @records,
              pick_for(query, remaining.order),
            ),
          )
      }

      piece = Piece { word, bits: remaining.bits[word], label, kind: block.kind }
      proof answer_of_a_word(piece, self, remaining.order)
      proof no_bits_no_answer(piece, self)
      if piece.bits != 0 { pieces.push(piece) }
    }
  }
}

// Returns those of the records that this condition holds for.
internal fn Packed.caught_from(self, subset: Subset, condition: Size) -> Subset {
  proved require @describes(subset)
  claim @has_just(result, tally.caught(subset.tallies, condition))

  @with_answer(subset, condition, true)
}

// Returns those of the records that give this answer to the condition.
inline fn Packed.with_answer(self, subset: Subset, condition: Size, is_yes: Bool) -> Subset {
  proved require @describes(subset)

  spec tallies = if is_yes {
    tally.caught(subset.tallies, condition)
  } else {
    tally.left(subset.tallies, condition)
  }

  claim @has_just(result, tallies)

  column = @matrix.columns[condition]
  var pieces = List<Piece>()
  for done, piece in subset.pieces {
    invariant are_in(pieces, @matrix)
    invariant if is_yes {
      are_caught(pieces, subset.pieces[..done], @matrix, condition)
    } else {
      are_left(pieces, subset.pieces[..done], @matrix, condition)
    }

    wanted = if is_yes { column[piece.word] } else { ~column[piece.word] }
    kept = Piece { ..piece, bits: piece.bits & wanted }
    proof a_column_splits_a_piece(piece, @matrix, condition)
    if kept.bits != 0 { pieces.push(kept) }
  }

  proof tally.a_rule_splits_every_answer(subset.tallies, condition)
  Subset { pieces, tallies: proof_only(tallies) }
}

// Removes the records that this condition holds for, and returns them.
internal fn Packed.take_caught(self, edit subset: Subset, condition: Size) -> Subset {
  proved require @describes(subset)
  claim @has_just(result, tally.caught(old subset.tallies, condition))
  claim @has_just(subset, tally.left(old subset.tallies, condition))

  caught = @caught_from(subset, condition)
  proof empty_has_no_tally(self, caught)
  if not caught.is_empty() { subset = @with_answer(subset, condition, false) }
  caught
}

// Returns each label's weight in the subset.
internal simd fn Packed.weigh_labels(self, subset: Subset) -> List<Int> {
  proved require @describes(subset)
  claim result.size == @label_count() and tally.are_the_weights(result, subset.tallies)

  var weights = List.filled(@blocks_by_label.size, 0)
  for done, piece in subset.pieces {
    invariant every label, weight in weights { weight == weight_of(subset.pieces[..done], label) }

    weights[piece.label] += piece.weight()
  }

  proof pieces_weigh_the_same(self, subset)
  weights
}

// The claims are written in these terms, which are never compiled.

// Whether every weight comes out the same from the subset's pieces as from its tallies.
pub spec fn Packed.describes(self, subset: Subset) -> Bool {
  opaque
  are_in(subset.pieces, @matrix) and every query: Query {
    if query.is_valid(@label_count()) {
      answer_of(subset.pieces, @matrix, query) == query.answer(subset.tallies)
    }
  }
}

pub spec fn Packed.has_just(self, subset: Subset, tallies: [Tally]) -> Bool {
  @describes(subset) and subset.tallies == tallies
}
