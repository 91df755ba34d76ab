// Why no list scores less than the lower bound, though the search discards most of them.

part of engine

spec fn prefix_excess(packed: Packed, order: [Size]) -> Int {
  tally.list_excess(packed.summary.tallies, packed.label_count(), order)
    - packed.excess(packed.left_by(order))
}

spec fn prefix_floor(packed: Packed, penalty: Penalty, order: [Size]) -> Int {
  opaque
  (packed.unavoidable + prefix_excess(packed, order)) * 1_000_000 + penalty.units * order.size
}

// What the later rules and the "else" add to the score, on the tallies that a prefix has left.
spec fn suffix_score(packed: Packed, penalty: Penalty, rest: [Tally], suffix: [Size]) -> Int {
  claim result >= if suffix.size == 0 { 0 } else { penalty.units }

  tally.list_excess(rest, packed.label_count(), suffix) * 1_000_000 + penalty.units * suffix.size
}

spec fn floors_at_most(
  packed: Packed,
  penalty: Penalty,
  prefixes: [List<Size>],
  floor: Score,
) -> Bool {
  every order in prefixes { prefix_floor(packed, penalty, order) <= floor.units }
}

spec fn Candidate.is_valid(
  self,
  packed: Packed,
  penalty: Penalty,
  extended: [List<Size>],
  best_score: Score,
) -> Bool {
  @parent < extended.size
    and @condition < packed.condition_count()
    and @floor.units == prefix_floor(packed, penalty, extended[@parent] + [@condition])
    and best_score.units <= list_score(packed, penalty, extended[@parent] + [@condition])
}

spec fn Engine.is_prefix(self, order: [Size], floor: Score, remaining: Remaining) -> Bool {
  @packed.can_ask(order)
    and floor.units == prefix_floor(@packed, @penalty, order)
    and @packed.agrees_with(remaining)
    and remaining.order == order
}

spec fn Engine.is_next_rule(self, rule: (Size, Trial)?, remaining: Remaining) -> Bool {
  (condition, trial) = rule else return true
  condition < @packed.condition_count()
    and not is_worthless(@packed, @penalty, remaining.order, condition)
    and @packed.is_trial(trial, @packed.left_by(remaining.order), condition)
}

// Whether it's the same problem, with a best list that's no worse.
pub spec fn Engine.follows(self, earlier: Engine) -> Bool {
  identical(@packed, earlier.packed)
    and @penalty == earlier.penalty
    and @best_score <= earlier.best_score
}

// The same, and the best list has only been replaced by a better one.
spec fn Engine.only_improves(self, earlier: Engine) -> Bool {
  @follows(earlier) and (@best_score < earlier.best_score or @best_order == earlier.best_order)
}

// Whether one of the prefixes leaves just these tallies.
spec fn is_reached(packed: Packed, prefixes: [List<Size>], rest: [Tally]) -> Bool {
  any order in prefixes { packed.left_by(order) == rest }
}

// Whether an extended prefix leaves the same records as this one, at no higher a floor.
spec fn Engine.has_outdone(self, order: [Size]) -> Bool {
  any other in @extended {
    @packed.left_by(other) == @packed.left_by(order)
      and prefix_floor(@packed, @penalty, other) <= prefix_floor(@packed, @penalty, order)
  }
}

spec fn is_worthless(packed: Packed, penalty: Penalty, order: [Size], condition: Size) -> Bool {
  tally.most_weight(tally.caught(packed.left_by(order), condition), packed.label_count())
      * 1_000_000
    <= penalty.units
}

spec fn Engine.is_unbeatable(self) -> Bool {
  none_scores_below(@packed, @penalty, @best_score.units)
}

spec fn none_scores_below(packed: Packed, penalty: Penalty, score: Int) -> Bool {
  opaque
  every order: List<Size> {
    if packed.can_ask(order) { score <= list_score(packed, penalty, order) }
  }
}

proof fn one_field_is_unbeatable(engine: Engine, data: Dataset) {
  require engine.packed.stands_for(data), are_exclusive(data.records)
  require no_field_order_scores_below(engine.best_score.units, data, engine.penalty)
  claim engine.is_unbeatable()

  prove by_hand.is_field(data.records, 0, data.conditions.size)
  prove every order: List<Size> {
    if engine.packed.can_ask(order) {
      engine.best_score.units <= list_score(engine.packed, engine.penalty, order)
    }
  } by {
    summary.gives_the_fitted_score(engine.packed.summary, data, engine.penalty, order)
  }
}

// Whether the prefix of `extended[parent]` and `condition` is waiting, or was rightly discarded.
spec fn Engine.has_handled(self, parent: Size, condition: Size) -> Bool {
  opaque
  if parent >= @extended.size { return false }
  if @is_unbeatable() or is_worthless(@packed, @penalty, @extended[parent], condition) {
    return true
  }

  order = @extended[parent] + [condition]
  @best_score.units <= list_score(@packed, @penalty, order)
    and (@best_score.units <= prefix_floor(@packed, @penalty, order) + @penalty.units
      or (any next in @waiting.items() { next.parent == parent and next.condition == condition })
      or @has_outdone(order))
}

proof fn floor_of_one_more(
  packed: Packed,
  penalty: Penalty,
  order: [Size],
  condition: Size,
  trial: Trial,
) {
  require packed.is_trial(trial, packed.left_by(order), condition)

  spec longer_floor = prefix_floor(packed, penalty, order + [condition])
  claim prefix_excess(packed, order + [condition]) == prefix_excess(packed, order) + trial.excess
  claim longer_floor
    == prefix_floor(packed, penalty, order) + trial.excess * 1_000_000 + penalty.units
  claim list_score(packed, penalty, order + [condition])
    == longer_floor + trial.else_excess * 1_000_000

  tally.adding_a_rule(packed.summary.tallies, packed.label_count(), order, condition)
  tally.left_by_one_more(packed.summary.tallies, order, condition)
}

// Whether each prefix that has stopped waiting is outdone, which it may be by itself.
spec fn Engine.keeps_the_prefixes(self, earlier: Engine) -> Bool {
  @follows(earlier)
    and earlier.extended.is_prefix_of(@extended)
    and every next in earlier.waiting.items() {
      @waiting.items().has(next) or @has_outdone(earlier.extended[next.parent] + [next.condition])
    }
}

proof fn stays_handled(before: Engine, after: Engine, parent: Size, condition: Size) {
  require after.keeps_the_prefixes(before), before.has_handled(parent, condition)
  claim after.has_handled(parent, condition)
}

proof fn a_better_list_loses_nothing(before: Engine, after: Engine) {
  require before.has_lost_nothing(), after.follows(before), after.extended == before.extended
  require identical(after.waiting, before.waiting), identical(after.explored, before.explored)
  claim after.has_lost_nothing()

  prove every parent in 0..before.extended.size {
    every condition in 0..before.packed.condition_count() { after.has_handled(parent, condition) }
  } by {
    stays_handled(before, after, parent, condition)
  }
}

// A step either extends `next`, or finds that an earlier prefix has left the same records.
proof fn a_step_loses_nothing(before: Engine, after: Engine, next: Candidate) {
  require before.has_lost_nothing(), after.follows(before)
  require next.is_valid(before.packed, before.penalty, before.extended, before.best_score)
  require floors_at_most(before.packed, before.penalty, before.extended, next.floor)

  spec order = before.extended[next.parent] + [next.condition]
  spec rest = before.packed.left_by(order)

  require every other in before.waiting.items() {
    other == next or after.waiting.items().has(other)
  }

  require every key in after.explored {
    before.explored.has(key) or before.packed.left_by(key) == rest
  }

  require if after.extended.size == before.extended.size {
    after.extended == before.extended and is_reached(before.packed, before.extended, rest)
  } else {
    after.extended == before.extended + [order]
      and every condition in 0..before.packed.condition_count() {
        after.has_handled(before.extended.size, condition)
      }
  }

  claim after.has_lost_nothing()

  // No earlier prefix has a higher floor than this one, so leaving the same records outdoes it.
  prove after.has_outdone(order)
  prove every parent in 0..before.extended.size {
    every condition in 0..before.packed.condition_count() { after.has_handled(parent, condition) }
  } by {
    stays_handled(before, after, parent, condition)
  }
}

// The score of the list that has the rules of `order`, and then those of `suffix`.
spec fn Engine.joined_score(self, order: [Size], suffix: [Size]) -> Int {
  prefix_floor(@packed, @penalty, order)
    + suffix_score(@packed, @penalty, @packed.left_by(order), suffix)
}

proof fn joined_to_nothing(engine: Engine, order: [Size]) {
  claim engine.joined_score(order, []) == list_score(engine.packed, engine.penalty, order)
  claim engine.joined_score([], order) == list_score(engine.packed, engine.penalty, order)

  prove engine.packed.left_by([]) == engine.packed.summary.tallies
}

proof fn first_rule_of_a_suffix(engine: Engine, order: [Size], suffix: [Size]) {
  require suffix.size > 0
  claim engine.joined_score(order, suffix) == engine.joined_score(order + [suffix[0]], suffix[1..])
  claim if is_worthless(engine.packed, engine.penalty, order, suffix[0]) {
    engine.joined_score(order, suffix[1..]) <= engine.joined_score(order, suffix)
  }

  packed = engine.packed
  tally.adding_a_rule(packed.summary.tallies, packed.label_count(), order, suffix[0])
  tally.left_by_one_more(packed.summary.tallies, order, suffix[0])
  tally.dropping_a_rule(packed.left_by(order), packed.label_count(), suffix[0], suffix[1..])
}

// The suffix's first rule was handled. If it was worthless or outdone, a list that's as good has a
// shorter suffix. Otherwise its prefix has been compared, is waiting or can't catch up.
proof fn no_suffix_scores_less(engine: Engine, parent: Size, suffix: [Size]) {
  require engine.has_lost_nothing(), parent < engine.extended.size, engine.packed.can_ask(suffix)
  require not engine.is_unbeatable()
  decreases suffix.size
  claim engine.exact_lower_bound() <= engine.joined_score(engine.extended[parent], suffix)

  order = engine.extended[parent]
  if suffix.size > 0 {
    prove every at, other in engine.extended {
      engine.exact_lower_bound() <= engine.joined_score(other, suffix[1..])
    } by {
      no_suffix_scores_less(engine, at, suffix[1..])
    }

    prove engine.has_handled(parent, suffix[0])
    unfold engine.has_handled(parent, suffix[0])
    first_rule_of_a_suffix(engine, order, suffix)
  }
}

pub proof fn no_list_scores_less(engine: Engine, order: [Size]) {
  require engine.has_lost_nothing(), engine.packed.can_ask(order)
  claim engine.exact_lower_bound() <= list_score(engine.packed, engine.penalty, order)

  if not engine.is_unbeatable() { no_suffix_scores_less(engine, 0, order) }
  joined_to_nothing(engine, order)
}

// Since every list scores at least the earlier bound, a new best list can't pull it down.
proof fn bound_never_falls(before: Engine, after: Engine) {
  require before.has_lost_nothing(), after.follows(before)
  require every next in after.waiting.items() {
    before.exact_lower_bound() <= next.floor.units + after.penalty.units
  }

  claim before.exact_lower_bound() <= after.exact_lower_bound()

  no_list_scores_less(before, after.best_order)
}
