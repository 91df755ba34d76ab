// Why one draft is the list made by hand, and another is the best that uses just one field.

part of drafts

proof fn score_of_one_more(
  packed: Packed,
  data: Dataset,
  penalty: Penalty,
  order: [Size],
  condition: Size,
  trial: Trial,
) {
  require packed.stands_for(data), packed.is_trial(trial, packed.left_by(order), condition)

  spec saved = packed.excess(packed.left_by(order)) - trial.excess - trial.else_excess
  claim fitted_score(data, penalty, order + [condition])
    == fitted_score(data, penalty, order) + penalty.units - saved * 1_000_000

  summary.gives_the_fitted_score(packed.summary, data, penalty, order)
  summary.gives_the_fitted_score(packed.summary, data, penalty, order + [condition])
  tally.adding_a_rule(packed.summary.tallies, packed.label_count(), order, condition)
}

// A list's *worth* is the weight that it gets right if its "else" has this label, less its
// penalties.
spec fn worth(packed: Packed, penalty: Penalty, order: [Size], label: Int) -> Int {
  opaque
  rest = packed.left_by(order)
  lost = tally.list_excess(packed.summary.tallies, packed.label_count(), order)
    + tally.most_weight(rest, packed.label_count())
    - tally.weight(rest, label)
  (tally.attainable(packed.summary.tallies) - lost) * 1_000_000 - penalty.units * order.size
}

// What a rule adds to that, if no earlier rule has taken any of its records.
spec fn gain(packed: Packed, penalty: Penalty, condition: Int, label: Int) -> Int {
  own = tally.caught(packed.summary.tallies, condition)
  (tally.most_weight(own, packed.label_count()) - tally.weight(own, label)) * 1_000_000
    - penalty.units
}

spec fn saving(packed: Packed, penalty: Penalty, condition: Int, label: Int) -> Int {
  max(gain(packed, penalty, condition, label), 0)
}

// The most that a list of the conditions `start..end` can be worth, if they're a field.
spec fn most_worth(packed: Packed, penalty: Penalty, start: Int, end: Int, label: Int) -> Int {
  tally.weight(packed.summary.tallies, label) * 1_000_000
    + range_list(start, end).sum(condition => saving(packed, penalty, condition, label))
}

spec fn are_the_worths(
  packed: Packed,
  penalty: Penalty,
  start: Int,
  end: Int,
  worths: [i128],
) -> Bool {
  worths.size == packed.label_count()
    and every label, each in worths { each == most_worth(packed, penalty, start, end, label) }
}

spec fn Choice.has_the_most(self, worths: [i128]) -> Bool {
  @else_label < worths.size
    and @worth == worths[@else_label]
    and every each in worths { each <= @worth }
}

// Whether `start..end` is the longest field that ends there.
spec fn is_longest(starts: [Size], start: Int, end: Int) -> Bool {
  fields.allows(starts, start, end)
    and (start == 0 or any condition in start..end { starts[condition] == start })
}

// Whether no field among the first `count` conditions is worth more, with any label.
spec fn is_best_choice(
  packed: Packed,
  penalty: Penalty,
  starts: [Size],
  choice: Choice,
  count: Int,
) -> Bool {
  fields.allows(starts, choice.start, choice.end)
    and choice.else_label < packed.label_count()
    and choice.worth == most_worth(packed, penalty, choice.start, choice.end, choice.else_label)
    and every end in 0..=count {
      every start in 0..=end {
        every label in 0..packed.label_count() {
          if fields.allows(starts, start, end) {
            most_worth(packed, penalty, start, end, label) <= choice.worth
          }
        }
      }
    }
}

proof fn a_shorter_field_is_worth_less(
  packed: Packed,
  penalty: Penalty,
  start: Int,
  later: Int,
  end: Int,
  label: Int,
) {
  require start <= later <= end
  claim most_worth(packed, penalty, later, end, label)
    <= most_worth(packed, penalty, start, end, label)
}

proof fn one_more_choice(
  packed: Packed,
  penalty: Penalty,
  starts: [Size],
  worths: [i128],
  next: Choice,
  before: Choice,
  after: Choice,
) {
  require is_longest(starts, next.start, next.end), next.has_the_most(worths)
  require are_the_worths(packed, penalty, next.start, next.end, worths)
  require is_best_choice(packed, penalty, starts, before, next.end - 1)
  require after == if next.worth >= before.worth { next } else { before }
  claim is_best_choice(packed, penalty, starts, after, next.end)

  prove every start in 0..=next.end {
    every label in 0..packed.label_count() {
      if fields.allows(starts, start, next.end) {
        most_worth(packed, penalty, start, next.end, label) <= next.worth
      }
    }
  } by {
    a_shorter_field_is_worth_less(packed, penalty, next.start, start, next.end, label)
  }
}

// Whether the list is worth all that the choice's conditions before `end` can be, if it's a field.
spec fn reaches(packed: Packed, penalty: Penalty, order: [Size], choice: Choice, end: Int) -> Bool {
  not tally.is_field(packed.summary.tallies, choice.start, choice.end)
    or worth(packed, penalty, order, choice.else_label)
      == most_worth(packed, penalty, choice.start, end, choice.else_label)
}

proof fn worth_of_no_rules(packed: Packed, penalty: Penalty, start: Int, label: Int) {
  claim worth(packed, penalty, [], label) == most_worth(packed, penalty, start, start, label)
}

proof fn worth_of_one_more(
  packed: Packed,
  penalty: Penalty,
  start: Int,
  end: Int,
  order: [Size],
  condition: Size,
  label: Int,
) {
  require asks_within(order, start, end), start <= condition < end
  claim if tally.is_field(packed.summary.tallies, start, end) {
    worth(packed, penalty, order + [condition], label) - worth(packed, penalty, order, label)
      == if order.has(condition) { -penalty.units } else { gain(packed, penalty, condition, label) }
  }

  tallies = packed.summary.tallies
  if tally.is_field(tallies, start, end) {
    tally.adding_a_rule(tallies, packed.label_count(), order, condition)
    tally.left_by_one_more(tallies, order, condition)
    tally.a_rule_splits_the_weight(packed.left_by(order), condition, label)
    tally.rules_of_a_field_keep_their_own(tallies, start, end, order, condition)
  }
}

// The savings of those of the conditions `start..end` that a list asks.
spec fn savings_of(
  packed: Packed,
  penalty: Penalty,
  order: [Size],
  start: Size,
  end: Size,
  label: Int,
) -> Int {
  decreases end
  claim 0
    <= result
    <= range_list(start, end).sum(condition => saving(packed, penalty, condition, label))

  if end <= start { return 0 }
  savings_of(packed, penalty, order, start, end - 1, label)
    + if order.has(end - 1) { saving(packed, penalty, end - 1, label) } else { 0 }
}

proof fn savings_of_one_more(
  packed: Packed,
  penalty: Penalty,
  order: [Size],
  condition: Size,
  start: Size,
  end: Size,
  label: Int,
) {
  decreases end
  claim savings_of(packed, penalty, order + [condition], start, end, label)
    == savings_of(packed, penalty, order, start, end, label)
      + if start <= condition < end and not order.has(condition) {
        saving(packed, penalty, condition, label)
      } else {
        0
      }

  if end > start {
    savings_of_one_more(packed, penalty, order, condition, start, end - 1, label)
  }
}

proof fn worth_is_at_most_its_savings(
  packed: Packed,
  penalty: Penalty,
  start: Size,
  end: Size,
  order: [Size],
  label: Int,
) {
  require tally.is_field(packed.summary.tallies, start, end), asks_within(order, start, end)
  decreases order.size
  claim worth(packed, penalty, order, label)
    <= worth(packed, penalty, [], label) + savings_of(packed, penalty, order, start, end, label)

  if order.last() is some(last) {
    earlier = order[..order.size - 1]
    worth_is_at_most_its_savings(packed, penalty, start, end, earlier, label)
    worth_of_one_more(packed, penalty, start, end, earlier, last, label)
    savings_of_one_more(packed, penalty, earlier, last, start, end, label)
  }
}

// With the costliest label for its "else", a list's score and its worth add up to a constant.
proof fn score_from_worth(
  packed: Packed,
  data: Dataset,
  penalty: Penalty,
  order: [Size],
  label: Int,
) {
  require packed.stands_for(data), 0 <= label < packed.label_count()

  spec sum = fitted_score(data, penalty, order) + worth(packed, penalty, order, label)
  spec whole = (packed.unavoidable + tally.attainable(packed.summary.tallies)) * 1_000_000
  claim sum <= whole
  claim if label == tally.costliest_label(packed.left_by(order), packed.label_count()) {
    sum == whole
  }

  summary.gives_the_fitted_score(packed.summary, data, penalty, order)
}

proof fn most_worth_scores_least(
  packed: Packed,
  data: Dataset,
  penalty: Penalty,
  best: [Size],
  choice: Choice,
) {
  spec starts = packed.earliest_starts

  require packed.stands_for(data), fields.are_earliest(starts, data.records)
  require is_best_choice(packed, penalty, starts, choice, starts.size)
  require reaches(packed, penalty, best, choice, choice.end)

  claim no_field_order_scores_below(fitted_score(data, penalty, best), data, penalty)

  fields.allows_only_fields(starts, packed.summary.tallies, choice.start, choice.end)
  score_from_worth(packed, data, penalty, best, choice.else_label)
  prove every end in 0..=data.conditions.size {
    every start in 0..=end {
      every order: List<Size> {
        if is_field(data.records, start, end) and asks_within(order, start, end) {
          fitted_score(data, penalty, best) <= fitted_score(data, penalty, order)
        }
      }
    }
  } by {
    fields.allows_every_field(starts, data.records, start, end)
    own_label = tally.costliest_label(packed.left_by(order), packed.label_count())
    score_from_worth(packed, data, penalty, order, own_label)
    worth_of_no_rules(packed, penalty, start, own_label)
    worth_is_at_most_its_savings(packed, penalty, start, end, order, own_label)
  }
}
