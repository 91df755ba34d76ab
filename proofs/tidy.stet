// Which tallies each line has as a rule comes and goes, and what the rule saves at each place.

part of tidy

// The tallies that are counted under this line.
spec fn on_line(tallies: [Tally], order: [Size], line: Int) -> [Tally] {
  tallies.filter(each => line_for(each.answers, order) == line)
}

// The tallies that get as far as this line.
spec fn from_line(tallies: [Tally], order: [Size], line: Int) -> [Tally] {
  tallies.filter(each => line_for(each.answers, order) >= line)
}

// Those of them that a rule with this condition would catch there.
spec fn caught_at(packed: Packed, order: [Size], place: Int, condition: Size) -> [Tally] {
  tally.caught(from_line(packed.summary.tallies, order, place), condition)
}

spec fn has_line(packed: Packed, subset: Subset, order: [Size], line: Int) -> Bool {
  packed.has_just(subset, on_line(packed.summary.tallies, order, line))
}

// Whether the subset has what a rule with this condition, above the line, would leave of it.
spec fn has_rest_of_line(
  packed: Packed,
  subset: Subset,
  order: [Size],
  line: Int,
  condition: Size,
) -> Bool {
  packed.has_just(subset, tally.left(on_line(packed.summary.tallies, order, line), condition))
}

spec fn Lines.are_true(self, packed: Packed) -> Bool {
  packed.can_ask(@order)
    and @records.size == @order.size + 1
    and every line, subset in @records { has_line(packed, subset, @order, line) }
}

proof fn line_after_a_new_rule(answers: [Bool], order: [Size], place: Int, condition: Size) {
  require 0 <= place <= order.size

  spec before = line_for(answers, order)
  claim line_for(answers, with_rule_at(order, place, condition))
    == if before < place { before } else if holds(answers, condition) { place } else { before + 1 }
}

proof fn lines_after_a_new_rule(
  tallies: [Tally],
  order: [Size],
  place: Int,
  condition: Size,
  line: Int,
) {
  require 0 <= place <= order.size
  decreases tallies.size
  claim on_line(tallies, with_rule_at(order, place, condition), line)
    == if line < place {
      on_line(tallies, order, line)
    } else if line == place {
      tally.caught(from_line(tallies, order, place), condition)
    } else {
      tally.left(on_line(tallies, order, line - 1), condition)
    }

  if tallies.last() is some(last) {
    lines_after_a_new_rule(tallies[..tallies.size - 1], order, place, condition, line)
    line_after_a_new_rule(last.answers, order, place, condition)
  }
}

// Whether these are the lines of `order` as they'd be with a new rule at `place`.
spec fn Lines.have_a_rule_at(
  self,
  packed: Packed,
  order: [Size],
  place: Int,
  condition: Size,
) -> Bool {
  0 <= place <= order.size
    and @records.size == order.size + 2
    and (every line in 0..place { has_line(packed, @records[line], order, line) })
    and packed.has_just(@records[place], caught_at(packed, order, place, condition))
    and every line in place..=order.size {
      has_rest_of_line(packed, @records[line + 1], order, line, condition)
    }
}

proof fn true_with_a_rule_at(
  lines: Lines,
  packed: Packed,
  order: [Size],
  place: Int,
  condition: Size,
) {
  require 0 <= place <= order.size, lines.order == with_rule_at(order, place, condition)
  require packed.can_ask(lines.order)
  claim lines.are_true(packed) == lines.have_a_rule_at(packed, order, place, condition)

  tallies = packed.summary.tallies
  prove every line in 0..place {
    on_line(tallies, lines.order, line) == on_line(tallies, order, line)
  } by {
    lines_after_a_new_rule(tallies, order, place, condition, line)
  }

  lines_after_a_new_rule(tallies, order, place, condition, place)
  prove every line in place..=order.size {
    on_line(tallies, lines.order, line + 1) == tally.left(on_line(tallies, order, line), condition)
  } by {
    lines_after_a_new_rule(tallies, order, place, condition, line + 1)
  }
}

proof fn the_ends_of_a_list(tallies: [Tally], order: [Size], condition: Size) {
  claim on_line(tallies, [], 0) == tally.left_by(tallies, [])
  claim from_line(tallies, order, order.size) == on_line(tallies, order, order.size)
  claim tally.caught(from_line(tallies, order, order.size + 1), condition) == []
}

proof fn a_rule_has_its_line(tallies: [Tally], order: [Size], line: Int) {
  require 0 <= line < order.size
  decreases tallies.size
  claim tally.caught(from_line(tallies, order, line), order[line]) == on_line(tallies, order, line)
  claim tally.left(from_line(tallies, order, line), order[line])
    == from_line(tallies, order, line + 1)

  if tallies.size > 0 {
    a_rule_has_its_line(tallies[..tallies.size - 1], order, line)
  }
}

// A rule's own records fall past a line, apart from those that the line's rule catches.
proof fn falling_past_a_line(packed: Packed, order: [Size], line: Int, condition: Size) {
  require 0 <= line

  spec falling = caught_at(packed, order, line, condition)
  claim if line < order.size {
    tally.caught(falling, order[line])
        == tally.caught(on_line(packed.summary.tallies, order, line), condition)
      and tally.left(falling, order[line]) == caught_at(packed, order, line + 1, condition)
      and (tally.caught(falling, order[line]).size > 0
        or falling == caught_at(packed, order, line + 1, condition))
  }

  if line < order.size {
    a_rule_has_its_line(packed.summary.tallies, order, line)
    tally.rules_commute(from_line(packed.summary.tallies, order, line), order[line], condition)
    tally.nothing_caught(falling, order[line])
  }
}

proof fn rising_past_a_line(packed: Packed, order: [Size], line: Int, condition: Size) {
  require 0 <= line <= order.size

  spec own = on_line(packed.summary.tallies, order, line)
  claim tally.splits_into(
    caught_at(packed, order, line, condition),
    caught_at(packed, order, line + 1, condition),
    tally.caught(own, condition),
  )
  claim tally.splits_into(own, tally.left(own, condition), tally.caught(own, condition))

  if line < order.size {
    tally.a_rule_splits(caught_at(packed, order, line, condition), order[line])
  }
}

// What a new rule would take off the list's excess at this place.
spec fn saved_at(packed: Packed, order: [Size], place: Int, condition: Size) -> Int {
  opaque
  if place < 0 or place > order.size { return 0 }
  tally.list_excess(packed.summary.tallies, packed.label_count(), order) - tally.list_excess(
    packed.summary.tallies,
    packed.label_count(),
    with_rule_at(order, place, condition),
  )
}

// A new rule only changes what becomes of the tallies that get as far as its place.
proof fn saved_from_there_on(packed: Packed, order: [Size], place: Int, condition: Size) {
  require 0 <= place <= order.size

  spec rest = from_line(packed.summary.tallies, order, place)
  spec labels = packed.label_count()
  claim saved_at(packed, order, place, condition)
    == tally.list_excess(rest, labels, order[place..])
      - tally.excess(tally.caught(rest, condition), labels)
      - tally.list_excess(tally.left(rest, condition), labels, order[place..])

  tally.changing_the_end(
    packed.summary.tallies,
    labels,
    order[..place],
    order[place..],
    [condition] + order[place..],
  )
}

// The weight that the lines from this place on would lose to a new rule there.
spec fn lost_at(packed: Packed, order: [Size], place: Int, condition: Size) -> Int {
  tally.most_weight(caught_at(packed, order, place, condition), packed.label_count())
    - saved_at(packed, order, place, condition)
}

proof fn one_more_line_loses(packed: Packed, order: [Size], line: Int, condition: Size) {
  require 0 <= line <= order.size

  spec own = on_line(packed.summary.tallies, order, line)
  claim lost_at(packed, order, line, condition) - lost_at(packed, order, line + 1, condition)
    == tally.most_weight(own, packed.label_count())
      - tally.most_weight(tally.left(own, condition), packed.label_count())

  rest = from_line(packed.summary.tallies, order, line)
  saved_from_there_on(packed, order, line, condition)
  tally.a_rule_splits_the_weight(own, condition, 0)
  if line < order.size {
    saved_from_there_on(packed, order, line + 1, condition)
    a_rule_has_its_line(packed.summary.tallies, order, line)
    falling_past_a_line(packed, order, line, condition)
    tally.rules_commute(rest, condition, order[line])
    tally.a_rule_splits_the_weight(tally.caught(rest, condition), order[line], 0)
  } else {
    the_ends_of_a_list(packed.summary.tallies, order, condition)
  }
}

// Whether `own` and `lost` are right for a new rule at this place.
spec fn is_risen_to(
  packed: Packed,
  order: [Size],
  place: Int,
  condition: Size,
  own: [Int],
  own_correct: Int,
  lost: Int,
) -> Bool {
  opaque
  caught = caught_at(packed, order, place, condition)
  own.size == packed.label_count()
    and tally.are_the_weights(own, caught)
    and own_correct == tally.most_weight(caught, own.size)
    and lost == lost_at(packed, order, place, condition)
}

proof fn weight_of_one_more_line(packed: Packed, order: [Size], line: Int, condition: Size) {
  require 0 <= line <= order.size

  spec own = on_line(packed.summary.tallies, order, line)
  spec taken = tally.caught(own, condition)
  claim every label in 0..packed.label_count() {
    tally.weight(caught_at(packed, order, line, condition), label)
        == tally.weight(caught_at(packed, order, line + 1, condition), label)
          + tally.weight(taken, label)
      and tally.weight(tally.left(own, condition), label)
        == tally.weight(own, label) - tally.weight(taken, label)
  } by {
    tally.a_rule_splits_the_weight(own, condition, label)
    if line < order.size {
      falling_past_a_line(packed, order, line, condition)
      tally.a_rule_splits_the_weight(caught_at(packed, order, line, condition), order[line], label)
    } else {
      the_ends_of_a_list(packed.summary.tallies, order, condition)
    }
  }
}

proof fn passing_a_line_with_nothing(
  packed: Packed,
  order: [Size],
  line: Int,
  condition: Size,
  own: [Int],
  own_correct: Int,
  lost: Int,
) {
  require 0 <= line <= order.size,
    is_risen_to(packed, order, line + 1, condition, own, own_correct, lost)
  require tally.caught(on_line(packed.summary.tallies, order, line), condition).size == 0
  claim is_risen_to(packed, order, line, condition, own, own_correct, lost)

  weight_of_one_more_line(packed, order, line, condition)
  one_more_line_loses(packed, order, line, condition)
  tally.nothing_caught(on_line(packed.summary.tallies, order, line), condition)
}

proof fn score_with_a_rule_at(packed: Packed, penalty: Penalty, order: [Size], condition: Size) {
  claim every place in 0..=order.size {
    list_score(packed, penalty, with_rule_at(order, place, condition))
      == list_score(packed, penalty, order)
        + penalty.units
        - saved_at(packed, order, place, condition) * 1_000_000
  }
}
