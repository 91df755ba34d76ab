// Sets of records that keep only the words where they have a bit. Work on one takes time in
// proportion to its own size, and not the dataset's, which matters when a list has many rules.

part of packed

pub type Subset { pieces: List<Piece> }

// Some of the bits of one word, with the label and the kind of that word's block.
data Piece { word: Size, bits: u64, label: Size, kind: Kind }

pub fn Subset.new() -> Subset { Subset { pieces: [] } }

pub fn Subset.is_empty(self) -> Bool { @pieces.is_empty() }

// Adds some records that it doesn't have yet.
pub fn Subset.add(edit self, take other: Subset) { @pieces.append(take other.pieces) }

internal fn Packed.subset_of(self, remaining: Remaining) -> Subset {
  var pieces = List<Piece>()
  for label, blocks in @blocks_by_label {
    for block in blocks {
      for word in block.start..block.end {
        bits = remaining.bits[word]
        if bits != 0 { pieces.push(Piece { word, bits, label, kind: block.kind }) }
      }
    }
  }

  Subset { pieces }
}

// Returns those of the records that this condition holds for.
pub fn Packed.caught_from(self, subset: Subset, condition: Size) -> Subset {
  column = @matrix.columns[condition]
  var pieces = List<Piece>()
  for piece in subset.pieces {
    bits = piece.bits & column[piece.word]
    if bits != 0 { pieces.push(Piece { ..piece, bits }) }
  }

  Subset { pieces }
}

// Returns the same, and removes them from the subset.
pub fn Packed.take_caught(self, edit subset: Subset, condition: Size) -> Subset {
  caught = @caught_from(subset, condition)
  if caught.is_empty() { return caught }

  column = @matrix.columns[condition]
  for edit piece in subset.pieces { piece.bits &= ~column[piece.word] }
  subset.pieces.retain(piece => piece.bits != 0)
  caught
}

// Counts the records of each label.
pub simd fn Packed.by_label(self, subset: Subset) -> List<Int> {
  var counts = List.filled(@blocks_by_label.size, 0)
  for piece in subset.pieces {
    counts[piece.label] += piece.bits.count_ones() * piece.kind.weight
  }

  counts
}
