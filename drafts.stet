// Lists that are built directly, for a search to start from. It would only reach a long list after
// every cheaper prefix, and a field with many values makes far too many of those.

part proofs/drafts

import ./by_hand { fitted_score, with_best_rule, with_best_rules }
import ./dataset { Dataset }
import ./packed { Packed, Remaining, Trial }
import ./scoring { Penalty, Score }
import ./summary
import ./tally

// A list's conditions, and how many rules were tried to choose them.
pub data Draft { order: List<Size>, tries: Size }

// The list made by hand, which adds the rule that lowers the score most until none does.
internal fn handmade(records: Packed, penalty: Penalty, data: ProofOnly<Dataset>) -> Draft {
  proved require records.stands_for(data)
  claim result.order == with_best_rules(data, penalty, []) and records.can_ask(result.order)

  var order = List<Size>(), remaining = records.remaining_after([])
  while best_last_rule(records, penalty, remaining, data) is some(condition) {
    invariant records.agrees_with(remaining) and remaining.order == order and records.can_ask(order)
    invariant with_best_rules(data, penalty, order) == with_best_rules(data, penalty, [])
    decreases fitted_score(data, penalty, order)

    order.push(condition)
    remaining = records.without(remaining, condition)
  }

  Draft { tries: (order.size + 1) * records.condition_count(), order }
}

// Returns the earliest of the rules that lower the score most, just above the "else".
fn best_last_rule(
  records: Packed,
  penalty: Penalty,
  remaining: Remaining,
  data: ProofOnly<Dataset>,
) -> Size? {
  proved require records.stands_for(data) and records.agrees_with(remaining)
  claim with_best_rule(data, penalty, remaining.order, data.conditions.size)
    == if result is some(condition) { remaining.order + [condition] } else { remaining.order }

  else_excess = remaining.else_excess()
  var best: Size? = none, to_beat: Score = penalty
  for condition in 0..records.condition_count() {
    invariant with_best_rule(data, penalty, remaining.order, condition)
      == if best is some(last) { remaining.order + [last] } else { remaining.order }
    invariant fitted_score(data, penalty, with_best_rule(data, penalty, remaining.order, condition))
      == fitted_score(data, penalty, remaining.order) + penalty.units - to_beat.units

    trial = records.try_rule(remaining, condition)
    proof score_of_one_more(records, data, penalty, remaining.order, condition, trial)
    saved = Score(else_excess - trial.excess - trial.else_excess)
    if saved > to_beat { (best, to_beat) = (condition, saved) }
  }

  best
}
