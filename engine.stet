// The branch-and-bound search. A *prefix* is a list's first rules. Its *floor* is the unavoidable
// cost, plus its rules' excess (see weights.stet) and their penalties. No list that begins with it
// scores less than that.
//
// After every step, either the best list so far is optimal, or an optimal list begins with one of
// the waiting prefixes and has more rules. The lower bound rests on that. `has_lost_nothing` says
// why each other prefix could be discarded, and proofs/engine.stet shows that this is enough.

part proofs/engine, proofs/ending

import ./by_hand { are_exclusive, fitted_score, handmade_score }
import ./dataset { Dataset }
import ./drafts { Draft, no_field_order_scores_below }
import ./packed { Packed, Remaining, Trial, Trials, list_score }
import ./scoring { Penalty, Score }
import ./summary
import ./tally { Tally }
import ./tidy
import ./tries { Purpose, Tries }

pub type Engine {
  pub readonly packed: Packed,
  pub readonly penalty: Penalty,
  waiting: Heap<Candidate> = Heap(),
  // The prefixes that have been extended, which the waiting ones refer to.
  extended: List<List<Size>> = [],
  // Sorted lists of conditions that together catch the same records as one of those prefixes.
  explored: Set<List<Size>> = Set(),
  // For each fingerprint, the latest of those lists to leave records that have it.
  latest: Map<u64, List<Size>> = Map(),
  // The conditions of the best list so far, and its score.
  pub readonly best_order: List<Size> = [],
  pub readonly best_score: Score,
  pub readonly tries: Tries = Tries.new(),
}
  claim @packed.can_ask(@best_order)
    and @best_score.units == list_score(@packed, @penalty, @best_order)
  claim every _, order in @latest { @explored.has(order) }
  claim is_heap(@waiting.items(), has_lower_floor)
  // Each prefix, extended or waiting, has been compared with the best list as a whole list.
  claim every order in @extended {
    @packed.can_ask(order) and @best_score.units <= list_score(@packed, @penalty, order)
  }
  claim every next in @waiting.items() { next.is_valid(@packed, @penalty, @extended, @best_score) }
  // Prefixes are extended from the lowest floor up.
  claim every next in @waiting.items() { floors_at_most(@packed, @penalty, @extended, next.floor) }

// A prefix that's waiting to be extended. It's `extended[parent]` and then `condition`.
data Candidate { floor: Score, parent: Size, condition: Size }

fn has_lower_floor(a: Candidate, b: Candidate) -> Bool { a.floor < b.floor }

// Starts a search: it takes the first step, and then considers the starting drafts. A list only
// replaces one with a higher score, so that order decides ties. If all the conditions are one
// field, no list beats the drafts, and the search is finished at once.
pub fn Engine.new(data: Dataset, penalty: Penalty) -> Engine {
  claim result.has_lost_nothing() and result.is_tidy() and result.penalty == penalty
  claim result.packed.summary.stands_for(data.records)
  claim result.packed.condition_count() == data.conditions.size
  claim result.best_score.units <= handmade_score(data, penalty)
  claim no_field_order_scores_below(result.best_score.units, data, penalty)
  claim if are_exclusive(data.records) { result.exact_lower_bound() == result.best_score.units }

  var engine = Engine.after_first_step(Packed.new(data), penalty)
  starting = drafts.starting(engine.packed, penalty, proof_only(data))
  for done, draft in starting {
    invariant every earlier in starting[..done] {
      engine.best_score.units <= fitted_score(data, penalty, earlier.order)
    }

    engine.consider(draft, proof_only(data))
  }

  if engine.packed.is_one_field(proof_only(data)) {
    proof one_field_is_unbeatable(engine, data)
    engine.finish()
  }

  engine
}

// Extends the prefix with no rules, which tries every list of one rule, and dives from it.
fn Engine.after_first_step(take packed: Packed, penalty: Penalty) -> Engine {
  claim identical(result.packed, old packed) and result.penalty == penalty
  claim result.has_lost_nothing() and result.is_tidy()

  everything = packed.remaining_after([])
  floor = Score(packed.unavoidable)
  var engine = Engine { packed, penalty, best_score: floor + Score(everything.else_excess()) }
  engine.extend([], floor, everything)
  engine.dive([], floor, everything)
  engine.tidy_best(:search)
  engine
}

// Discards every waiting prefix.
fn Engine.finish(edit self) {
  proved require @has_lost_nothing() and @is_unbeatable()
  claim @has_lost_nothing() and @exact_lower_bound() == @best_score.units

  @waiting.clear()
}

// Keeps and tidies a starting draft, if it's the best list so far.
fn Engine.consider(edit self, draft: Draft, data: ProofOnly<Dataset>) {
  proved require @packed.stands_for(data) and @packed.can_ask(draft.order) and @has_lost_nothing()
  claim @follows(old self) and @has_lost_nothing()
  claim @best_score.units <= fitted_score(data, @penalty, draft.order)
  claim if (old self).is_tidy() { @is_tidy() }

  spec before = self
  @tries.add(:starting_draft, draft.tries_with_scoring())

  // A draft may lose on its penalties alone, which can come to more than a Score holds.
  avoidable = @best_score - Score(@packed.unavoidable)
  if i128(@penalty.units) * draft.order.size < avoidable.units {
    score = @score_of(draft.order)
    if score < @best_score {
      (@best_order, @best_score) = (draft.order, score)
      @tidy_best(:starting_draft)
    }
  }

  proof summary.gives_the_fitted_score(@packed.summary, data, @penalty, draft.order)
  proof a_better_list_loses_nothing(before, self)
}

// No list scores less than this.
pub fn Engine.lower_bound(self) -> Score {
  claim result.units == @exact_lower_bound()

  next = @waiting.peek() else return @best_score
  min(next.floor + @penalty, @best_score)
}

pub fn Engine.is_finished(self) -> Bool {
  claim result == (@exact_lower_bound() == @best_score.units)

  next = @waiting.peek() else return true
  not @can_catch_up(next.floor)
}

// Whether a prefix with this floor could beat the best list, after paying for one more rule. With
// no more rules, it was compared with that list when it was made.
fn Engine.can_catch_up(self, floor: Score) -> Bool {
  // The penalty can be the largest Score, so nothing is added to it.
  @penalty < @best_score - floor
}

// A rule that can't save more than its penalty could be dropped from any list at no loss.
fn Engine.can_pay_its_way(self, trial: Trial) -> Bool { Score(trial.most_saved) > @penalty }

// Extends the waiting prefix with the lowest floor. Call it only while the search isn't finished.
//
// Floors never fall from one step to the next. So if an earlier prefix caught the same records,
// it's at least as good, and this one is discarded.
//
// Like the other functions with a `proved require`, it's `internal`. If it were `pub`, each program
// that imports the package would have to repeat the proofs.
internal fn Engine.step(edit self) {
  proved require @has_lost_nothing()
  claim @has_lost_nothing() and @follows(old self)
  claim if (old self).is_tidy() { @is_tidy() }
  claim @exact_lower_bound() >= (old self).exact_lower_bound()
  claim @most_steps_left() < (old self).most_steps_left()

  spec before = self
  next = @pop_lowest()
  order = @extended[next.parent] + [next.condition]
  @tries.add(:search, order.size)

  // Most repeats have the same conditions in another order, which shows without the records.
  sorted = order.sorted()
  proof tally.left_by_alike(@packed.summary.tallies, order, sorted)
  if not @explored.add(sorted) {
    proof a_step_loses_nothing(before, self, next)
    return
  }

  // Each prefix replaces the one that it's compared with. So its rules are only tried again once,
  // and the tries that were counted for it stay in proportion to the work.
  remaining = @packed.remaining_after(order)
  replaced = @latest.put(remaining.fingerprint(), sorted)
  if replaced is some(earlier) and @packed.leaves_the_same(earlier, remaining) {
    proof a_step_loses_nothing(before, self, next)
    return
  }

  score_to_beat = @best_score
  @extend(order, next.floor, remaining)
  proof a_step_loses_nothing(before, self, next)
  spec stepped = self
  if @tries.is_dive_due() { @dive(order, next.floor, remaining) }
  if @best_score < score_to_beat { @tidy_best(:search) }
  proof a_better_list_loses_nothing(stepped, self)
  proof bound_never_falls(before, self)
}

fn Engine.pop_lowest(edit self) -> Candidate {
  claim @most_steps_left() + result.most_steps(@packed, @extended) == (old self).most_steps_left()
  claim (old self).exact_lower_bound() <= result.floor.units + @penalty.units
  claim result.is_valid(@packed, @penalty, @extended, @best_score)
  claim floors_at_most(@packed, @penalty, @extended, result.floor)
  claim every other in @waiting.items() { result.floor <= other.floor }
  claim every other in (old @waiting).items() { other == result or @waiting.items().has(other) }

  @waiting.pop(has_lower_floor) else panic("an unfinished search has a waiting prefix")
}

// Tries each condition as the next rule, and queues the prefixes that might still win.
fn Engine.extend(edit self, order: [Size], floor: Score, remaining: Remaining) {
  proved require @is_prefix(order, floor, remaining)
  proved require @best_score.units <= list_score(@packed, @penalty, order)
  proved require floors_at_most(@packed, @penalty, @extended, floor)
  proved require every other in @waiting.items() { floor <= other.floor }
  claim @only_improves(old self) and @extended == old @extended + [order]
  claim @most_steps_left() < (old self).most_steps_left() + most_steps_for(@packed, order)
  claim every other in (old @waiting).items() { @waiting.items().has(other) }
  claim every condition in 0..@packed.condition_count() {
    @has_handled(old @extended.size, condition)
  }

  parent = @extended.size
  @extended.push(order)
  @tries.add(:search, @packed.condition_count())
  for condition in 0..@packed.condition_count() {
    invariant @most_steps_left()
      <= (old self).most_steps_left() + condition * most_steps_for_next(@packed, order)

    spec before = self
    @try_next_rule(parent, order, floor, remaining, condition)
    prove every done in 0..condition { @has_handled(parent, done) } by {
      stays_handled(before, self, parent, done)
    }
  }
}

// Tries one condition after `order`, which is `extended[parent]`.
inline fn Engine.try_next_rule(
  edit self,
  parent: Size,
  order: [Size],
  floor: Score,
  remaining: Remaining,
  condition: Size,
) {
  proved require @is_prefix(order, floor, remaining) and condition < @packed.condition_count()
  proved require parent < @extended.size and @extended[parent] == order
  proved require floors_at_most(@packed, @penalty, @extended, floor)
  claim @only_improves(old self) and @has_handled(parent, condition)
  claim @most_steps_left() <= (old self).most_steps_left() + most_steps_for_next(@packed, order)
  claim every other in (old @waiting).items() { @waiting.items().has(other) }

  trial = @packed.try_rule(remaining, condition)
  if not @can_pay_its_way(trial) { return }

  proof floor_of_one_more(@packed, @penalty, order, condition, trial)
  proof a_worthy_rule_leaves_fewer(@packed, @penalty, order, condition)
  longer_floor = floor + Score(trial.excess) + @penalty
  @offer(order, condition, longer_floor + Score(trial.else_excess))
  if @can_catch_up(longer_floor) {
    @enqueue(Candidate { floor: longer_floor, parent, condition })
  }
}

inline fn Engine.enqueue(edit self, next: Candidate) {
  proved require next.is_valid(@packed, @penalty, @extended, @best_score)
  proved require floors_at_most(@packed, @penalty, @extended, next.floor)
  claim @waiting.items().has(next)
  claim @most_steps_left() == (old self).most_steps_left() + next.most_steps(@packed, @extended)
  claim every other in (old @waiting).items() { @waiting.items().has(other) }

  @waiting.push(next, has_lower_floor)
}

// Follows a prefix greedily to a whole list. Short prefixes have the lowest floors, so without
// dives a search that's stopped early would have seen no long list, and would have discarded less.
fn Engine.dive(edit self, prefix: [Size], first_floor: Score, take start: Remaining) {
  proved require @is_prefix(prefix, first_floor, start)
  claim @only_improves(old self)

  var order = copy prefix, floor = first_floor, trials = @packed.trials_after(start)
  while @can_catch_up(floor) {
    invariant @only_improves(old self) and @is_prefix(order, floor, trials.remaining)
    decreases @packed.left_by(order).size

    @tries.add(:dive, @packed.condition_count())
    (condition, trial) = @best_value_rule(trials) else return
    proof floor_of_one_more(@packed, @penalty, order, condition, trial)
    proof a_worthy_rule_leaves_fewer(@packed, @penalty, order, condition)
    floor += Score(trial.excess) + @penalty
    @offer(order, condition, floor + Score(trial.else_excess))
    order.push(condition)
    trials = @packed.trials_without(trials, condition)
  }
}

// Returns the next rule that adds least to the floor, for each unit of weight that it gets right.
fn Engine.best_value_rule(self, trials: Trials) -> (Size, Trial)? {
  proved require @packed.agrees_with_all(trials)
  claim @is_next_rule(result, trials.remaining)

  var best: (Size, Trial)? = none, least_price = F64.infinity()
  for condition in 0..@packed.condition_count() {
    trial = @packed.trial_of(trials, condition)
    if not @can_pay_its_way(trial) { continue }

    price = F64((Score(trial.excess) + @penalty).units) / F64(trial.most_saved)
    if price < least_price { (best, least_price) = ((condition, trial), price) }
  }

  best
}

// Keeps the list of `order`, `last` and an "else" if it's the best so far.
fn Engine.offer(edit self, order: [Size], last: Size, score: Score) {
  proved require @packed.can_ask(order + [last])
  proved require score.units == list_score(@packed, @penalty, order + [last])
  claim @best_score == min(old @best_score, score)

  if score < @best_score { (@best_order, @best_score) = (order + [last], score) }
}

// Moves and drops rules of the best list, until no more of that helps.
fn Engine.tidy_best(edit self, purpose: Purpose) {
  claim @follows(old self) and @is_tidy()

  draft = tidy.tidied(@packed, @penalty, @best_order)
  @tries.add(purpose, draft.tries_with_scoring())
  (@best_order, @best_score) = (draft.order, @score_of(draft.order))
}

// The score of a whole list, with its "else".
fn Engine.score_of(self, order: [Size]) -> Score {
  claim result.units == list_score(@packed, @penalty, order)

  var remaining = @packed.remaining_after([]), excess = 0
  for condition in order {
    invariant excess == prefix_excess(@packed, remaining.order)

    trial = @packed.try_rule(remaining, condition)
    proof floor_of_one_more(@packed, @penalty, remaining.order, condition, trial)
    excess += trial.excess
    remaining = @packed.without(remaining, condition)
  }

  Score(@packed.unavoidable + excess + remaining.else_excess()) + @penalty * order.size
}

// The claims are written in these terms, which are never compiled.

pub spec fn Engine.is_tidy(self) -> Bool { tidy.is_tidy(@packed, @penalty, @best_order) }

// This is `lower_bound`, in numbers that can't overflow.
pub spec fn Engine.exact_lower_bound(self) -> Int {
  if @waiting.items().size == 0 { return @best_score.units }
  min(@waiting.items()[0].floor.units + @penalty.units, @best_score.units)
}

// What's true between steps. The search began with no rules, has handled each rule that could
// follow an extended prefix, and only has keys for the records that such a prefix leaves.
pub spec fn Engine.has_lost_nothing(self) -> Bool {
  @extended.size > 0
    and @extended[0].size == 0
    and (every parent in 0..@extended.size {
      every condition in 0..@packed.condition_count() { @has_handled(parent, condition) }
    })
    and every key in @explored { is_reached(@packed, @extended, @packed.left_by(key)) }
}

// A limit on the steps that are left. It's huge, and only shows that the search ends.
pub spec fn Engine.most_steps_left(self) -> Int {
  claim result >= 0

  most_steps_for_all(@packed, @extended, @waiting.items())
}
