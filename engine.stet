// The branch-and-bound search. A *prefix* is a list's first rules. Its *cost* is its excess (see
// weights.stet) plus its penalties, and adding rules to it can't take any of that back.
//
// After every step, either the best list so far is optimal, or an optimal list begins with one of
// the waiting prefixes and has more rules. The lower bound rests on that.

import ./condition_set { ConditionSet }
import ./dataset { Dataset }
import ./packed { Packed, Remaining, Trial }
import ./scoring { Penalty, Score }

pub type Engine {
  packed: Packed,
  penalty: Penalty,
  waiting: Heap<Candidate> = Heap(),
  // The prefixes that have been extended, which the waiting ones refer to.
  extended: List<List<Size>> = [],
  // Sets of conditions that together catch the same records as one of those prefixes.
  explored: Set<ConditionSet> = Set(),
  // The conditions of the best list so far, and its cost with its "else".
  pub readonly best_order: List<Size> = [],
  best_cost: Score,
  // How many times a rule has been tried on the records, which is where the time goes.
  pub readonly tries: Int = 0,
  // How many of those were made in dives.
  dive_tries: Int = 0,
}

// A prefix that's waiting to be extended. It's `extended[parent]` and then `condition`.
data Candidate { cost: Score, parent: Size, condition: Size }

// Dives get one in this many of the tries.
const dive_share = 8

fn is_cheaper(a: Candidate, b: Candidate) -> Bool { a.cost < b.cost }

// Starts a search, tries every list of one rule, and makes a first dive.
pub fn Engine.new(data: Dataset, penalty: Penalty) -> Engine {
  packed = Packed.new(data)
  everything = packed.remaining_after([])
  var engine = Engine { packed, penalty, best_cost: Score(everything.else_excess()) }
  engine.extend([], 0, everything)
  engine.dive([], 0, everything)
  engine.shorten_best()
  engine
}

// No list scores less than this.
pub fn Engine.lower_bound(self) -> Score {
  cost = if @waiting.peek() is some(next) {
    min(next.cost + @penalty, @best_cost)
  } else {
    @best_cost
  }

  Score(@packed.unavoidable) + cost
}

pub fn Engine.is_finished(self) -> Bool {
  next = @waiting.peek() else return true
  not @can_catch_up(next.cost)
}

// Whether a prefix of this cost could beat the best list, after paying for one more rule. With no
// more rules, it was compared with that list when it was made.
fn Engine.can_catch_up(self, cost: Score) -> Bool { cost + @penalty < @best_cost }

// A rule that can't save more than its penalty could be dropped from any list at no loss.
fn Engine.can_pay_its_way(self, trial: Trial) -> Bool { Score(trial.most_saved) > @penalty }

// Takes the cheapest waiting prefix, and extends it. Call it only while the search isn't finished.
//
// Prefixes come up in order of cost. So if an earlier one caught the same records, it did so at no
// higher a cost, and this one is discarded.
pub fn Engine.step(edit self) {
  next = @waiting.pop(is_cheaper) else panic("an unfinished search has a waiting prefix")
  order = @extended[next.parent] + [next.condition]
  @tries += order.size

  // Most repeats have the same conditions in another order, which shows without the records.
  own = ConditionSet.of(order)
  if not @explored.add(own) { return }

  remaining = @packed.remaining_after(order)
  used_up = @packed.used_up(remaining)
  if used_up != own and not @explored.add(used_up) { return }

  cost_to_beat = @best_cost
  @extend(order, next.cost, remaining)
  if @dive_tries * dive_share < @tries { @dive(order, next.cost, remaining) }
  if @best_cost < cost_to_beat { @shorten_best() }
}

// Tries each condition as the next rule, and queues the prefixes that might still win.
fn Engine.extend(edit self, order: [Size], cost: Score, remaining: Remaining) {
  proved require @packed.agrees_with(remaining)

  parent = @extended.size
  @extended.push(order)
  for condition in 0..@packed.condition_count() {
    @tries += 1
    trial = @packed.try_rule(remaining, condition)
    if not @can_pay_its_way(trial) { continue }

    longer_cost = cost + Score(trial.excess) + @penalty
    @offer(order, condition, longer_cost + Score(trial.else_excess))
    if @can_catch_up(longer_cost) {
      @waiting.push(Candidate { cost: longer_cost, parent, condition }, is_cheaper)
    }
  }
}

// Follows a prefix greedily to a whole list. The cheapest prefixes are the short ones, so without
// dives a search that's stopped early would have seen no long list, and would have discarded less.
fn Engine.dive(edit self, prefix: [Size], prefix_cost: Score, take start: Remaining) {
  proved require @packed.agrees_with(start)

  var order = copy prefix, cost = prefix_cost, remaining = start
  while @can_catch_up(cost) {
    invariant @packed.agrees_with(remaining)

    @tries += @packed.condition_count()
    @dive_tries += @packed.condition_count()
    (condition, trial) = @best_value_rule(remaining) else return
    cost += Score(trial.excess) + @penalty
    @offer(order, condition, cost + Score(trial.else_excess))
    order.push(condition)
    remaining = @packed.without(remaining, condition)
  }
}

// Returns the next rule that costs least for each record that it gets right.
fn Engine.best_value_rule(self, remaining: Remaining) -> (Size, Trial)? {
  proved require @packed.agrees_with(remaining)

  var best: (Size, Trial)? = none, least_price = F64.infinity()
  for condition in 0..@packed.condition_count() {
    trial = @packed.try_rule(remaining, condition)
    if not @can_pay_its_way(trial) { continue }

    price = F64((Score(trial.excess) + @penalty).units) / F64(trial.most_saved)
    if price < least_price { (best, least_price) = ((condition, trial), price) }
  }

  best
}

// Keeps the list of `order`, `last` and an "else" if it's the best so far.
fn Engine.offer(edit self, order: [Size], last: Size, cost: Score) {
  if cost < @best_cost { (@best_order, @best_cost) = (order + [last], cost) }
}

// Drops rules from the best list until each one that's left lowers its score.
fn Engine.shorten_best(edit self) {
  var at = 0, kept_in_a_row = 0
  while kept_in_a_row < @best_order.size {
    at %= @best_order.size
    shorter = @best_order[..at] + @best_order[at + 1..]
    @tries += shorter.size
    cost = @cost_of(shorter)
    if cost <= @best_cost {
      (@best_order, @best_cost, kept_in_a_row) = (shorter, cost, 0)
    } else {
      at += 1
      kept_in_a_row += 1
    }
  }
}

// The cost of a whole list, with its "else".
fn Engine.cost_of(self, order: [Size]) -> Score {
  var remaining = @packed.remaining_after([]), excess = 0
  for condition in order {
    invariant @packed.agrees_with(remaining)

    excess += @packed.try_rule(remaining, condition).excess
    remaining = @packed.without(remaining, condition)
  }

  Score(excess + remaining.else_excess()) + @penalty * order.size
}
