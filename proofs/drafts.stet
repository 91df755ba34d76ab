// Why one draft is the list made by hand, and the other is the best for exclusive conditions.

part of drafts

proof fn score_of_one_more(
  records: Packed,
  data: Dataset,
  penalty: Penalty,
  order: [Size],
  condition: Size,
  trial: Trial,
) {
  require records.stands_for(data), records.is_trial(trial, records.left_by(order), condition)

  spec saved = records.excess(records.left_by(order)) - trial.excess - trial.else_excess
  claim fitted_score(data, penalty, order + [condition])
    == fitted_score(data, penalty, order) + penalty.units - saved * 1_000_000

  summary.gives_the_fitted_score(records.summary, data, penalty, order)
  summary.gives_the_fitted_score(records.summary, data, penalty, order + [condition])
  tally.adding_a_rule(records.summary.tallies, records.label_count(), order, condition)
}

// A list's *worth* is the votes that it wins if its "else" has this label, less its penalties.
spec fn worth(records: Packed, penalty: Penalty, order: [Size], label: Int) -> Int {
  opaque
  rest = records.left_by(order)
  lost = tally.list_excess(records.summary.tallies, records.label_count(), order)
    + tally.most_votes(rest, records.label_count())
    - tally.votes(rest, label)
  (tally.attainable(records.summary.tallies) - lost) * 1_000_000 - penalty.units * order.size
}

// What a rule adds to that, if no earlier rule has taken any of its records.
spec fn gain(records: Packed, penalty: Penalty, condition: Int, label: Int) -> Int {
  own = tally.caught(records.summary.tallies, condition)
  (tally.most_votes(own, records.label_count()) - tally.votes(own, label)) * 1_000_000
    - penalty.units
}

spec fn saving(records: Packed, penalty: Penalty, condition: Int, label: Int) -> Int {
  max(gain(records, penalty, condition, label), 0)
}

// The most that a list of the first `count` conditions can be worth, if they're exclusive.
spec fn most_worth(records: Packed, penalty: Penalty, count: Int, label: Int) -> Int {
  tally.votes(records.summary.tallies, label) * 1_000_000
    + range_list(0, count).sum(condition => saving(records, penalty, condition, label))
}

spec fn is_best_else_label(records: Packed, penalty: Penalty, label: Int) -> Bool {
  count = records.condition_count()
  0 <= label < records.label_count() and every other in 0..records.label_count() {
    most_worth(records, penalty, count, other) <= most_worth(records, penalty, count, label)
  }
}

proof fn worth_of_no_rules(records: Packed, penalty: Penalty, label: Int) {
  claim worth(records, penalty, [], label) == most_worth(records, penalty, 0, label)
}

proof fn worth_of_one_more(
  records: Packed,
  penalty: Penalty,
  order: [Size],
  condition: Size,
  label: Int,
) {
  claim if tally.are_exclusive(records.summary.tallies) {
    worth(records, penalty, order + [condition], label) - worth(records, penalty, order, label)
      == if order.has(condition) {
        -penalty.units
      } else {
        gain(records, penalty, condition, label)
      }
  }

  tallies = records.summary.tallies
  if tally.are_exclusive(tallies) {
    tally.adding_a_rule(tallies, records.label_count(), order, condition)
    tally.left_by_one_more(tallies, order, condition)
    tally.a_rule_splits_the_votes(records.left_by(order), condition, label)
    tally.exclusive_rules_keep_their_own(tallies, order, condition)
  }
}

// The savings of those of the first `count` conditions that a list asks.
spec fn savings_of(
  records: Packed,
  penalty: Penalty,
  order: [Size],
  count: Size,
  label: Int,
) -> Int {
  claim 0
    <= result
    <= range_list(0, count).sum(condition => saving(records, penalty, condition, label))

  if count == 0 { return 0 }
  savings_of(records, penalty, order, count - 1, label)
    + if order.has(count - 1) { saving(records, penalty, count - 1, label) } else { 0 }
}

proof fn savings_of_one_more(
  records: Packed,
  penalty: Penalty,
  order: [Size],
  condition: Size,
  count: Size,
  label: Int,
) {
  decreases count
  claim savings_of(records, penalty, order + [condition], count, label)
    == savings_of(records, penalty, order, count, label)
      + if condition < count and not order.has(condition) {
        saving(records, penalty, condition, label)
      } else {
        0
      }

  if count > 0 {
    savings_of_one_more(records, penalty, order, condition, count - 1, label)
  }
}

proof fn worth_is_at_most_its_savings(
  records: Packed,
  penalty: Penalty,
  order: [Size],
  label: Int,
) {
  require tally.are_exclusive(records.summary.tallies), records.can_ask(order)
  decreases order.size
  claim worth(records, penalty, order, label)
    <= worth(records, penalty, [], label)
      + savings_of(records, penalty, order, records.condition_count(), label)

  if order.last() is some(last) {
    earlier = order[..order.size - 1]
    worth_is_at_most_its_savings(records, penalty, earlier, label)
    worth_of_one_more(records, penalty, earlier, last, label)
    savings_of_one_more(records, penalty, earlier, last, records.condition_count(), label)
  }
}

// With the best label for its "else", a list's score and its worth add up to a constant.
proof fn score_from_worth(
  records: Packed,
  data: Dataset,
  penalty: Penalty,
  order: [Size],
  label: Int,
) {
  require records.stands_for(data), 0 <= label < records.label_count()

  spec sum = fitted_score(data, penalty, order) + worth(records, penalty, order, label)
  spec whole = (records.unavoidable + tally.attainable(records.summary.tallies)) * 1_000_000
  claim sum <= whole
  claim if label == tally.best_label(records.left_by(order), records.label_count()) { sum == whole }

  summary.gives_the_fitted_score(records.summary, data, penalty, order)
}

proof fn most_worth_scores_least(
  records: Packed,
  data: Dataset,
  penalty: Penalty,
  best: [Size],
  label: Int,
) {
  require records.stands_for(data), is_best_else_label(records, penalty, label)
  require if tally.are_exclusive(records.summary.tallies) {
    worth(records, penalty, best, label)
      == most_worth(records, penalty, records.condition_count(), label)
  }

  claim if are_exclusive(data.records) {
    no_order_scores_below(fitted_score(data, penalty, best), data, penalty)
  }

  if are_exclusive(data.records) {
    score_from_worth(records, data, penalty, best, label)
    prove every order: List<Size> {
      if records.can_ask(order) {
        fitted_score(data, penalty, best) <= fitted_score(data, penalty, order)
      }
    } by {
      own_label = tally.best_label(records.left_by(order), records.label_count())
      score_from_worth(records, data, penalty, order, own_label)
      worth_of_no_rules(records, penalty, own_label)
      worth_is_at_most_its_savings(records, penalty, order, own_label)
    }
  }
}
