// Searches for a short if-then-else list that classifies labeled records, with the least cost of
// mistakes plus a penalty for each rule. Make a `Dataset`, and pass it to `find`.

pub module

import ./breakdown
import ./by_hand {
  are_exclusive, cost_of_mistakes, handmade_score, mistakes_of, every_drop_scores_above,
  no_field_scores_below, no_list_scores_below, no_move_scores_below,
}
import ./dataset
import ./scoring
import ./search

pub type Cost = dataset.Cost
pub type Record = dataset.Record
pub type Dataset = dataset.Dataset
pub type InvalidDataset = dataset.InvalidDataset

pub type Score = scoring.Score
pub type Penalty = scoring.Penalty
pub type Branch = scoring.Branch
pub type Rule = scoring.Rule
pub type RuleList = scoring.RuleList
pub type LabelEntry = breakdown.LabelEntry
pub type WrongAnswerCount = scoring.WrongAnswerCount

pub type Outcome = search.Outcome
pub type Search = search.Search

// Searches until the gap is closed, or until it has tried a rule about `tries` times.
pub fn find(data: Dataset, penalty: Penalty, tries: Size = 10_000_000) -> Outcome {
  // Rules 1 to 3 of NOTES.md: the records, labels and numbers are those that you'd get by hand.
  claim result.list.describes(data, penalty)
  claim result.list.mistakes == mistakes_of(data.records, result.list.order(), result.list.labels())
  claim result.list.cost
    == cost_of_mistakes(data.records, result.list.order(), result.list.labels())

  // Rule 4: it's no worse than guessing, than the list made by hand, or than any list of one field.
  claim result.list.is_no_worse_than_guessing(data)
  claim result.list.score.units <= handmade_score(data, penalty)
  claim no_field_scores_below(result.list.score, data, penalty)

  // Rule 5: moving a rule doesn't help. Nor can one be dropped, as README.md promises.
  claim no_move_scores_below(result.list.score, data, penalty, result.list.order())
  claim every_drop_scores_above(result.list.score, data, penalty, result.list.order())

  // Rule 6: nobody who trusts the gap, or the word "optimal", can be shown a list that does better.
  claim no_list_scores_below(result.lower_bound, data, penalty)
  claim no_list_scores_below(result.list.score - result.gap(), data, penalty)
  claim if result.is_optimal() { no_list_scores_below(result.list.score, data, penalty) }

  // Rule 7: where no record answers yes twice, the gap is zero.
  claim if are_exclusive(data.records) { result.is_optimal() }

  // Rule 8: the short card has the list's rules, and its totals.
  claim result.list.has_short_lines(data) and result.list.short_card_can_stand_in(data)

  // It always ends, and only leaves the gap open once it has used its tries.
  claim terminates
  claim any Search.outcome(searched) returned outcome {
    identical(outcome, result) and (result.is_optimal() or searched.tries() >= tries)
  }

  var running = Search.new(data, penalty)
  running.advance(tries)
  running.outcome()
}
