// Lists that are built directly, for a search to start from. It would only reach a long list after
// every prefix with a lower floor, and a field with many values makes far too many of those.

part proofs/drafts

import ./by_hand {
  asks_within, fitted_score, handmade_score, is_field, with_best_rule, with_best_rules,
}
import ./dataset { Dataset }
import ./fields
import ./packed { Packed, Remaining, Trial, Trials }
import ./scoring { Penalty, Score }
import ./summary
import ./tally

// A list's conditions, and how many rules were tried to choose them.
pub data Draft { order: List<Size>, tries: Size }

// Scoring a draft tries each of its rules once more.
pub fn Draft.tries_with_scoring(self) -> Size { @tries + @order.size }

// The *starting drafts*. Their order matters, since the engine keeps the earliest on a tie.
internal fn starting(packed: Packed, penalty: Penalty, data: ProofOnly<Dataset>) -> List<Draft> {
  proved require packed.stands_for(data)
    and fields.are_earliest(packed.earliest_starts, data.records)
  claim every draft in result { packed.can_ask(draft.order) }
  claim any draft in result {
    fitted_score(data, penalty, draft.order) == handmade_score(data, penalty)
  }

  claim any draft in result {
    no_field_order_scores_below(fitted_score(data, penalty, draft.order), data, penalty)
  }

  [
    handmade(packed, penalty, data),
    as_if_one_field(packed, penalty),
    best_of_one_field(packed, penalty, data),
  ]
}

// The list made by hand, which adds the rule that lowers the score most until none does.
fn handmade(packed: Packed, penalty: Penalty, data: ProofOnly<Dataset>) -> Draft {
  proved require packed.stands_for(data)
  claim result.order == with_best_rules(data, penalty, []) and packed.can_ask(result.order)

  var order = List<Size>(), trials = packed.trials_after(packed.remaining_after([]))
  while best_last_rule(packed, penalty, trials, data) is some(condition) {
    invariant packed.agrees_with_all(trials)
      and trials.remaining.order == order
      and packed.can_ask(order)
    invariant with_best_rules(data, penalty, order) == with_best_rules(data, penalty, [])
    decreases fitted_score(data, penalty, order)

    order.push(condition)
    trials = packed.trials_without(trials, condition)
  }

  Draft { tries: (order.size + 1) * packed.condition_count(), order }
}

// Returns the earliest of the rules that lower the score most, just above the "else".
fn best_last_rule(
  packed: Packed,
  penalty: Penalty,
  trials: Trials,
  data: ProofOnly<Dataset>,
) -> Size? {
  proved require packed.stands_for(data) and packed.agrees_with_all(trials)

  spec order = trials.remaining.order
  claim with_best_rule(data, penalty, order, data.conditions.size)
    == if result is some(condition) { order + [condition] } else { order }

  else_excess = trials.remaining.else_excess()
  var best: Size? = none, to_beat: Score = penalty
  for condition in 0..packed.condition_count() {
    // `best` is the rule that would be chosen by hand so far, and `to_beat` is what it saves.
    invariant with_best_rule(data, penalty, order, condition)
      == if best is some(last) { order + [last] } else { order }
    invariant fitted_score(data, penalty, with_best_rule(data, penalty, order, condition))
      == fitted_score(data, penalty, order) + penalty.units - to_beat.units

    trial = packed.trial_of(trials, condition)
    proof score_of_one_more(packed, data, penalty, order, condition, trial)
    saved = Score(else_excess - trial.excess - trial.else_excess)
    if saved > to_beat { (best, to_beat) = (condition, saved) }
  }

  best
}

// The best of the lists that use just one field.
fn best_of_one_field(packed: Packed, penalty: Penalty, data: ProofOnly<Dataset>) -> Draft {
  proved require packed.stands_for(data)
    and fields.are_earliest(packed.earliest_starts, data.records)
  claim packed.can_ask(result.order)
  claim no_field_order_scores_below(fitted_score(data, penalty, result.order), data, penalty)

  choice = best_choice(packed, penalty, packed.earliest_starts)
  draft = draft_for(packed, penalty, choice)
  proof most_worth_scores_least(packed, data, penalty, draft.order, choice)
  draft
}

// The list that would be best if all the conditions were one field. Where they're suppliers and a
// few flags, it often has just the right rules, though not in the right order.
fn as_if_one_field(packed: Packed, penalty: Penalty) -> Draft {
  claim packed.can_ask(result.order)

  starts = List.filled(packed.condition_count(), Size(0))
  draft_for(packed, penalty, best_choice(packed, penalty, starts))
}

// The field `start..end`, and a label for the "else". `worth` is what that label's own records, and
// the savings of the field's rules against it, come to. It's in a Score's units. Conditions that
// overlap each save the same weight again, which can come to more than a Score holds.
data Choice { start: Size, end: Size, else_label: Size, worth: i128 }

// A draft works out each condition's savings up to this many times, and each is a try: as the
// condition enters the field in `best_choice`, as it leaves that field, and in `draft_for`.
const tries_per_condition = 3

// Within a field, no rule can take records from another. So once the label of the "else" is chosen,
// the best list has just the rules that save something against that label.
fn draft_for(packed: Packed, penalty: Penalty, choice: Choice) -> Draft {
  proved require choice.start <= choice.end
  claim asks_within(result.order, choice.start, choice.end)
  claim reaches(packed, penalty, result.order, choice, choice.end)

  everything = packed.remaining_after([])
  var order = List<Size>()
  proof worth_of_no_rules(packed, penalty, choice.start, choice.else_label)
  for condition in choice.start..choice.end {
    invariant asks_within(order, choice.start, condition)
    invariant reaches(packed, penalty, order, choice, condition)

    proof worth_of_one_more(
      packed, penalty, choice.start, choice.end, order, condition, choice.else_label,
    )
    if savings(packed, penalty, everything, condition)[choice.else_label] > 0 {
      order.push(condition)
    }
  }

  Draft { order, tries: tries_per_condition * packed.condition_count() }
}

// Returns the last of the choices that are worth the most. It slides along the conditions, and
// tries the longest field that ends at each one. `starts` is as from `fields.earliest_starts`.
fn best_choice(packed: Packed, penalty: Penalty, starts: [Size]) -> Choice {
  proved require starts.size == packed.condition_count()
    and every at, start in starts { start <= at }
  claim is_best_choice(packed, penalty, starts, result, starts.size)

  everything = packed.remaining_after([])
  prove packed.left_by([]) == packed.summary.tallies
  var worths = everything.weights.by_label.map(weight => i128(Score(weight).units))
  var start: Size = 0, best = with_best_label(packed, 0, 0, worths)
  for last, earliest_start in starts {
    // `start..last` is the longest field that ends there, and `worths` is about that field.
    invariant is_longest(starts, start, last)
      and are_the_worths(packed, penalty, start, last, worths)
    invariant is_best_choice(packed, penalty, starts, best, last)

    spec (old_start, old_best) = (start, best)
    while start < earliest_start {
      invariant old_start <= start <= max(old_start, earliest_start)
      invariant are_the_worths(packed, penalty, start, last, worths)

      for label, saved in savings(packed, penalty, everything, start) {
        worths[label] -= saved.units
      }

      start += 1
    }

    for label, saved in savings(packed, penalty, everything, last) { worths[label] += saved.units }
    choice = with_best_label(packed, start, last + 1, worths)
    if choice.worth >= best.worth { best = choice }
    prove is_longest(starts, start, last + 1)
    proof one_more_choice(packed, penalty, starts, worths, choice, old_best, best)
  }

  best
}

// Ties go by the labels' text, since their numbers depend on the order of the records.
fn with_best_label(packed: Packed, start: Size, end: Size, worths: [i128]) -> Choice {
  claim result.start == start and result.end == end and result.has_the_most(worths)

  var best: Size = 0
  for label, worth in worths {
    if worth > worths[best]
        or (worth == worths[best] and packed.labels[label] < packed.labels[best]) {
      best = label
    }
  }

  Choice { start, end, else_label: best, worth: worths[best] }
}

// For each label that the "else" could have, how much a rule with this condition would lower the
// score, or 0 if it wouldn't.
fn savings(
  packed: Packed,
  penalty: Penalty,
  everything: Remaining,
  condition: Size,
) -> List<Score> {
  proved require packed.agrees_with(everything) and everything.order.size == 0
  claim result.size == packed.label_count()
  claim every label, saved in result { saved.units == saving(packed, penalty, condition, label) }

  prove packed.left_by(everything.order) == packed.summary.tallies
  weights = packed.weigh_caught(everything, condition).by_label
  most = weights.max() else panic("a dataset has a label")
  weights.map(weight => max(Score(most - weight) - penalty, 0))
}

// The claims are written in these terms, which are never compiled.

pub spec fn no_field_order_scores_below(bound: Int, data: Dataset, penalty: Penalty) -> Bool {
  every end in 0..=data.conditions.size {
    every start in 0..=end {
      every order: List<Size> {
        if is_field(data.records, start, end) and asks_within(order, start, end) {
          bound <= fitted_score(data, penalty, order)
        }
      }
    }
  }
}
