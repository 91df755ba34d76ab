// Improves a list a rule at a time. Each rule in turn is taken out, and is put back wherever it
// lowers the score most, if that's anywhere. Every line gets its costliest label throughout.

part proofs/tidy

import ./by_hand { holds, line_for, with_rule_at }
import ./drafts { Draft }
import ./packed { Packed, Subset, empty_has_no_tally, list_score }
import ./scoring { Penalty, Score }
import ./tally { Tally }

// A list's conditions, and the records under each of its lines. The last line is the "else".
type Lines { order: List<Size>, records: List<Subset> }

// Returns a list that's no worse, where no rule can be spared or has a better place.
pub fn tidied(packed: Packed, penalty: Penalty, order: [Size]) -> Draft {
  require every condition in order { condition < packed.condition_count() }
  claim packed.can_ask(result.order) and is_tidy(packed, penalty, result.order)
  claim list_score(packed, penalty, result.order) <= list_score(packed, penalty, order)

  var lines = Lines { order: [], records: [packed.subset_of(packed.remaining_after([]))] }
  proof the_ends_of_a_list(packed.summary.tallies, [], 0)
  for place, condition in order {
    invariant lines.are_true(packed) and lines.order == order[..place]

    lines.insert(packed, place, condition)
  }

  // A change can unsettle the rules above it, so a pass that makes one is followed by another.
  var tries: Size = order.size, at: Size = 0, is_changed = false
  while at < lines.order.size {
    // The lines always have the right records, and the list never gets worse.
    invariant lines.are_true(packed) and at <= lines.order.size
    invariant list_score(packed, penalty, lines.order) <= list_score(packed, penalty, order)
    invariant if is_changed {
      at < lines.order.size
    } else {
      every done in 0..at { is_settled(packed, penalty, lines.order, done) }
    }

    decreases (
      list_score(packed, penalty, lines.order),
      lines.order.size,
      Int(is_changed),
      lines.order.size - at,
    )

    tries += lines.order.size
    place = lines.settle(packed, penalty, at)
    if place != at { is_changed = true }

    // If the rule has gone, or has moved down, the next one is now where it was.
    if place is some(new) and new <= at { at += 1 }
    if at == lines.order.size and is_changed { (at, is_changed) = (0, false) }
  }

  Draft { order: take lines.order, tries }
}

// Moves a rule to its best place, and returns that. Returns none if it drops the rule instead.
fn Lines.settle(edit self, packed: Packed, penalty: Penalty, at: Size) -> Size? {
  proved require @are_true(packed) and at < @order.size
  claim @are_true(packed)

  spec score = list_score(packed, penalty, old @order)
  claim if result is none {
    @order.size == (old @order).size - 1 and list_score(packed, penalty, @order) <= score
  } else if result == at {
    @order == old @order and is_settled(packed, penalty, @order, at)
  } else {
    @order.size == (old @order).size and list_score(packed, penalty, @order) < score
  }

  condition = @order[at]
  own = @remove(packed, at)
  (place, saved) = @best_place(packed, condition, at)
  proof score_with_a_rule_at(packed, penalty, @order, condition)
  if Score(saved) <= penalty { return none }

  @insert(packed, place, condition)

  // These are the same records in fewer pieces, which would otherwise multiply on every pass.
  if place == at { @records[at] = own }
  place
}

// Adds a rule, which takes its records from the lines below it.
fn Lines.insert(edit self, packed: Packed, place: Size, condition: Size) {
  proved require @are_true(packed) and place <= @order.size and condition < packed.condition_count()
  claim @are_true(packed) and @order == with_rule_at(old @order, place, condition)

  spec order = @order
  var own = packed.no_records()
  for line in reverse place..@records.size {
    invariant packed.has_just(own, caught_at(packed, order, line, condition))
    invariant every other in line..=order.size {
      has_rest_of_line(packed, @records[other], order, other, condition)
    }

    prove has_line(packed, @records[line], order, line)
    taken = if may_meet(packed, @order, line, condition) {
      packed.take_caught(edit @records[line], condition)
    } else {
      packed.no_records()
    }

    proof rising_past_a_line(packed, order, line, condition)
    packed.join(edit own, taken, proof_only(caught_at(packed, order, line, condition)))
  }

  @order.insert(place, condition)
  @records.insert(place, own)
  proof true_with_a_rule_at(self, packed, order, place, condition)
}

// Removes a rule, and hands its records down to the lines below. Returns those records.
fn Lines.remove(edit self, packed: Packed, at: Size) -> Subset {
  proved require @are_true(packed) and at < @order.size
  claim @are_true(packed) and @order == (old @order).without(at)
  claim has_line(packed, result, old @order, at)

  spec order = @order.without(at)
  spec tallies = packed.summary.tallies
  proof true_with_a_rule_at(self, packed, order, at, @order[at])
  condition = @order.remove(at)
  own = @records.remove(at)
  var falling = copy own
  for line in at..@records.size {
    invariant @order == order and @records.size == order.size + 1
    invariant packed.has_just(falling, caught_at(packed, order, line, condition))
    invariant every other in line..=order.size {
      has_rest_of_line(packed, @records[other], order, other, condition)
    }

    spec whole = on_line(tallies, order, line)
    proof the_ends_of_a_list(tallies, order, condition)
    proof falling_past_a_line(packed, order, line, condition)
    taken = if line == @order.size {
      replace(edit falling, packed.no_records())
    } else if may_meet(packed, @order, line, condition) {
      packed.take_caught(edit falling, @order[line])
    } else {
      packed.no_records()
    }

    proof tally.a_rule_splits(whole, condition)
    packed.join(edit @records[line], taken, proof_only(whole))
  }

  own
}

// Returns the place where a new rule would save the most, and what it would save there before its
// penalty. Ties go to `usual`.
fn Lines.best_place(self, packed: Packed, condition: Size, usual: Size) -> (Size, Int) {
  proved require @are_true(packed) and usual <= @order.size
  claim result.0 <= @order.size and result.1 == saved_at(packed, @order, result.0, condition)
  claim every place in 0..=@order.size { saved_at(packed, @order, place, condition) <= result.1 }
  claim result.0 == usual or saved_at(packed, @order, usual, condition) < result.1

  // The rule starts below the "else", and takes records from each line that it passes. `lost` is
  // how much less weight those lines then get right.
  var own = packed.weigh_labels(packed.no_records()), own_correct = 0, lost = 0
  var best_place = usual, most_saved = 0
  proof the_ends_of_a_list(packed.summary.tallies, @order, condition)
  for place in reverse 0..@records.size {
    invariant is_risen_to(packed, @order, place, condition, own, own_correct, lost)
    invariant place > @order.size
      or (best_place <= @order.size
        and most_saved == saved_at(packed, @order, best_place, condition))

    invariant place > usual
      or best_place == usual
      or saved_at(packed, @order, usual, condition) < most_saved

    line = @records[place]
    spec whole = on_line(packed.summary.tallies, @order, place)
    prove packed.has_just(line, whole)
    taken = if may_meet(packed, @order, place, condition) {
      packed.caught_from(line, condition)
    } else {
      packed.no_records()
    }

    proof empty_has_no_tally(packed, taken)
    if taken.is_empty() {
      proof passing_a_line_with_nothing(packed, @order, place, condition, own, own_correct, lost)
    } else {
      var kept = packed.weigh_labels(line)
      lost += most(kept, line.tallies)
      proof weight_of_one_more_line(packed, @order, place, condition)
      hand_over(packed.weigh_labels(taken), edit kept, edit own)
      lost -= most(kept, proof_only(tally.left(whole, condition)))
      own_correct = most(own, proof_only(caught_at(packed, @order, place, condition)))
      proof one_more_line_loses(packed, @order, place, condition)
    }

    saved = own_correct - lost
    if place == @order.size or saved > most_saved or (saved == most_saved and place == usual) {
      (best_place, most_saved) = (place, saved)
    }
  }

  (best_place, most_saved)
}

// False only if none of this line's records can meet the condition. Most lines of a long list
// belong to one field, so this saves looking at their records.
fn may_meet(packed: Packed, order: [Size], line: Size, condition: Size) -> Bool {
  spec own = on_line(packed.summary.tallies, order, line)
  claim result or (tally.caught(own, condition) == [] and tally.left(own, condition) == own)

  if line == order.size or packed.may_overlap(order[line], condition) { return true }

  false
}

fn hand_over(by_label: [Int], edit giver: [Int], edit taker: [Int]) {
  claim every label, weight in by_label {
    giver[label] == (old giver)[label] - weight and taker[label] == (old taker)[label] + weight
  }

  for label, weight in by_label {
    giver[label] -= weight
    taker[label] += weight
  }
}

fn most(by_label: [Int], tallies: ProofOnly<List<Tally>>) -> Int {
  proved require tally.are_the_weights(by_label, tallies)
  claim result == tally.most_weight(tallies, by_label.size)

  by_label.max() else panic("a dataset has a label")
}

// The claims are written in these terms, which are never compiled.

pub spec fn is_tidy(packed: Packed, penalty: Penalty, order: [Size]) -> Bool {
  opaque
  every at in 0..order.size { is_settled(packed, penalty, order, at) }
}

// Whether dropping this rule would raise the score, and no other place for it would lower it.
pub spec fn is_settled(packed: Packed, penalty: Penalty, order: [Size], at: Int) -> Bool {
  opaque
  if at < 0 or at >= order.size { return false }

  score = list_score(packed, penalty, order)
  score < list_score(packed, penalty, order.without(at)) and every place in 0..order.size {
    score <= list_score(packed, penalty, with_rule_at(order.without(at), place, order[at]))
  }
}
