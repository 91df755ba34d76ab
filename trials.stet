// The trial of every condition as the next rule, kept up to date while a list is built.
//
// Trying each condition afresh for each new rule would go through all the records every time. Here
// a rule that catches few records only takes those records off the counts.

part of packed

pub type Trials { pub readonly remaining: Remaining, by_condition: List<Counts> }

// Taking a piece off the counts takes about as long as counting this many words afresh.
const words_per_piece = 8

internal fn Packed.trials_after(self, take remaining: Remaining) -> Trials {
  by_condition =
    List.filled_by(@condition_count(), condition => @count_caught(remaining, condition))
  Trials { remaining, by_condition }
}

// Returns what `try_rule` would.
internal simd fn Trials.of(self, condition: Size) -> Trial {
  caught = @by_condition[condition]
  var correct = 0, else_correct = 0
  for label, count in caught.by_label {
    correct = max(correct, count)
    else_correct = max(else_correct, @remaining.by_label[label] - count)
  }

  Trial {
    most_saved: correct,
    excess: caught.attainable - correct,
    else_excess: @remaining.attainable - caught.attainable - else_correct,
  }
}

// Removes the records that a rule with this condition catches.
internal simd fn Packed.trials_without(self, take trials: Trials, condition: Size) -> Trials {
  caught = @caught_from(@subset_of(trials.remaining), condition)
  remaining = @without(take trials.remaining, condition)
  if caught.pieces.size * words_per_piece > remaining.bits.size { return @trials_after(remaining) }

  var by_condition = take trials.by_condition
  for other in 0..by_condition.size {
    if @may_overlap(condition, other) {
      by_condition[other].subtract(caught, @matrix.columns[other])
    }
  }

  Trials { remaining, by_condition }
}

inline fn Counts.subtract(edit self, subset: Subset, column: [u64]) {
  for piece in subset.pieces {
    bits = piece.bits & column[piece.word]
    if bits == 0 { continue }

    count = bits.count_ones() * piece.kind.weight
    @by_label[piece.label] -= count
    if piece.kind.is_majority { @attainable -= count }
  }
}
