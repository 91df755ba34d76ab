// The trial of every condition as the next rule, kept up to date while a list is built.
//
// Trying each condition afresh for each new rule would go through all the records every time. Here
// a rule that catches few records only takes those records off the weights.

part of packed

pub type Trials { pub readonly remaining: Remaining, by_condition: List<Weights> }

// Taking a piece off the weights takes about as long as weighing this many words afresh.
const words_per_piece = 8

internal fn Packed.trials_after(self, take remaining: Remaining) -> Trials {
  proved require @agrees_with(remaining)
  claim @agrees_with_all(result) and result.remaining.order == old remaining.order

  var by_condition = List<Weights>()
  for condition in 0..@condition_count() { by_condition.push(@weigh_caught(remaining, condition)) }

  Trials { remaining, by_condition }
}

// Returns what `try_rule` would. A test checks this against that, so the two share no code.
internal simd fn Packed.trial_of(self, trials: Trials, condition: Size) -> Trial {
  proved require @agrees_with_all(trials)
  claim @is_trial(result, @left_by(trials.remaining.order), condition)

  spec rest = @left_by(trials.remaining.order)
  spec caught = tally.caught(rest, condition)
  spec left = tally.left(rest, condition)
  weights = trials.by_condition[condition]
  var correct = 0, else_correct = 0
  for label, weight in weights.by_label {
    invariant correct == if label == 0 { 0 } else { tally.most_weight(caught, label) }
    invariant else_correct == if label == 0 { 0 } else { tally.most_weight(left, label) }

    proof tally.a_rule_splits_the_weight(rest, condition, label)
    correct = max(correct, weight)
    else_correct = max(else_correct, trials.remaining.weights.by_label[label] - weight)
  }

  proof tally.a_rule_splits_the_weight(rest, condition, 0)
  Trial {
    most_saved: correct,
    excess: weights.attainable - correct,
    else_excess: trials.remaining.weights.attainable - weights.attainable - else_correct,
  }
}

// Removes the records that a rule with this condition catches.
internal fn Packed.trials_without(self, take trials: Trials, condition: Size) -> Trials {
  proved require @agrees_with_all(trials)
  claim @agrees_with_all(result)
  claim result.remaining.order == old trials.remaining.order + [condition]

  spec order = trials.remaining.order
  caught = @caught_from(@subset_of(trials.remaining), condition)
  remaining = @without(take trials.remaining, condition)
  if caught.pieces.size * words_per_piece > remaining.bits.size { return @trials_after(remaining) }

  var by_condition = take trials.by_condition
  for other in 0..by_condition.size {
    invariant every at, weights in by_condition {
      @are_caught_next(weights, if at < other { order + [condition] } else { order }, at)
    }

    spec before = by_condition[other]
    if @may_overlap(condition, other) {
      shared = @caught_from(caught, other)
      proof pieces_weigh_the_same(self, shared)
      by_condition[other].subtract(shared)
    }

    proof weights_after_a_rule(self, before, by_condition[other], order, condition, other)
  }

  Trials { remaining, by_condition }
}

// This runs for each condition after each rule, so it works in place. Subtracting the result of
// `weigh_labels` would allocate a list, and go through every label, for what's often one piece.
simd fn Weights.subtract(edit self, subset: Subset) {
  claim @by_label.size == (old @by_label).size
  claim every label, weight in @by_label {
    weight == (old @by_label)[label] - weight_of(subset.pieces, label)
  }

  claim @attainable == old @attainable - weight_of(subset.pieces, none)

  for piece in subset.pieces {
    weight = piece.weight()
    @by_label[piece.label] -= weight
    if piece.kind.is_costliest { @attainable -= weight }
  }
}

// The claims are written in these terms, which are never compiled.

pub spec fn Packed.agrees_with_all(self, trials: Trials) -> Bool {
  @agrees_with(trials.remaining)
    and trials.by_condition.size == @condition_count()
    and every condition, weights in trials.by_condition {
      @are_caught_next(weights, trials.remaining.order, condition)
    }
}
