// Runs the engine for as long as the caller allows, and reports what it has found. The engine only
// suggests conditions and a bound. The list itself is made from the records, by scoring.stet.

part proofs/search

import ./by_hand {
  are_exclusive, cost_of_mistakes, handmade_score, is_list, mistakes_of, every_drop_scores_above,
  no_field_scores_below, no_list_scores_below, no_move_scores_below, score_of,
}
import ./dataset { Dataset }
import ./drafts { no_field_order_scores_below }
import ./engine { Engine }
import ./packed { list_score }
import ./scoring { Penalty, RuleList, Score }
import ./summary
import ./tidy

// The best list that a search has found, and a score that no list can beat.
pub type Outcome { pub readonly list: RuleList, pub readonly lower_bound: Score }
  where 0 <= lower_bound <= list.score

// The most that any other list could improve on this one's score.
pub fn Outcome.gap(self) -> Score {
  claim result.units == @list.score.units - @lower_bound.units

  @list.score - @lower_bound
}

// Whether the search has shown that no list scores less.
pub fn Outcome.is_optimal(self) -> Bool {
  claim result == (@list.score == @lower_bound)

  @gap() == 0
}

// An outcome prints as the list's index card, and then a line about its score.
pub Outcome is Shown {
  fn text(self) -> Text { "{@list}\n{@score_text()}" }
}

// Returns the same text, but rules with the same label share a line. A rule stays apart if moving
// it up would take any of the dataset's records from another line.
pub fn Outcome.short_card(self) -> Text { "{@list.short_text()}\n{@score_text()}" }

fn Outcome.score_text(self) -> Text {
  mistakes = @list.mistakes_text(@list.mistakes, @list.cost)
  verdict = if @is_optimal() { "optimal" } else { "within {brief(@gap())} of the best possible" }
  "{mistakes}, score {brief(@list.score)}, {verdict}"
}

fn brief(score: Score) -> Text { "{score}".without_trailing_zeros().with_commas() }

// A search that its caller runs a little at a time, to show progress or to stop at a deadline.
pub type Search { data: read Dataset, penalty: Penalty, engine: Engine }
  claim @engine.has_lost_nothing() and @engine.is_tidy() and @engine.penalty == @penalty
  claim @engine.packed.summary.stands_for(@data.records)
  claim @engine.packed.condition_count() == @data.conditions.size
  claim @engine.best_score.units <= handmade_score(@data, @penalty)
  claim no_field_order_scores_below(@engine.best_score.units, @data, @penalty)
  claim if are_exclusive(@data.records) { @score() == @lower_bound() }

// Starts a search. It has an outcome at once, which is as good as the list made by hand.
pub fn Search.new(data: Dataset, penalty: Penalty) -> Search {
  claim result.data == data and result.penalty == penalty

  // Rule 7 of NOTES.md: where no record answers yes twice, it's finished from the start.
  claim if are_exclusive(data.records) { result.score() == result.lower_bound() }

  Search { data, penalty, engine: Engine.new(data, penalty) }
}

// Whether the gap is closed, so that there's nothing left to do.
pub fn Search.is_finished(self) -> Bool {
  claim result == (@score() == @lower_bound())

  @engine.is_finished()
}

// Goes on until the gap is closed, or until it has tried a rule `tries` more times. It can go over,
// since it finishes the prefix that it's working on, and may follow that to a whole list.
pub fn Search.advance(edit self, tries: Size) {
  claim @data == old @data and @penalty == old @penalty
  claim @score() <= (old self).score() and @lower_bound() >= (old self).lower_bound()
  claim @score() == @lower_bound() or @tries() >= (old self).tries() + tries
  claim terminates

  // So a caller who keeps asking for more tries will see the gap close.
  claim if tries > 0 and (old self).lower_bound() != (old self).score() {
    0 <= @engine.most_steps_left() < (old @engine).most_steps_left()
  }

  start = @engine.tries.total
  while not @engine.is_finished() and @engine.tries.total - start < tries {
    invariant identical(@engine, old @engine)
      or @engine.most_steps_left() < (old @engine).most_steps_left()
    decreases @engine.most_steps_left()

    @engine.step()
  }
}

// Returns the best list so far. This goes through the records, so don't call it in a tight loop.
pub fn Search.outcome(self) -> Outcome {
  // Rules 1 to 3 of NOTES.md: the records, labels and numbers are those that you'd get by hand.
  claim result.list.describes(@data, @penalty)
  claim result.list.mistakes
    == mistakes_of(@data.records, result.list.order(), result.list.labels())
  claim result.list.cost
    == cost_of_mistakes(@data.records, result.list.order(), result.list.labels())

  // Rule 4: it's no worse than guessing, than the list made by hand, or than any list of one field.
  claim result.list.is_no_worse_than_guessing(@data)
  claim result.list.score.units <= handmade_score(@data, @penalty)
  claim no_field_scores_below(result.list.score, @data, @penalty)

  // Rule 5: moving a rule doesn't help. Nor can one be dropped, as README.md promises.
  claim no_move_scores_below(result.list.score, @data, @penalty, result.list.order())
  claim every_drop_scores_above(result.list.score, @data, @penalty, result.list.order())

  // Rule 6, with the claims on `gap` and `is_optimal`: no list beats it by more than the gap.
  claim no_list_scores_below(result.lower_bound, @data, @penalty)

  // Rule 7: where no record answers yes twice, the gap is zero.
  claim if are_exclusive(@data.records) { result.is_optimal() }

  // Rule 8: the short card has the list's rules, and its totals.
  claim result.list.has_short_lines(@data) and result.list.short_card_can_stand_in(@data)

  // What `new`, `advance` and `is_finished` claim of the search is true of its outcome.
  claim result.list.score.units == @score() and result.lower_bound.units == @lower_bound()
  claim result.is_optimal() == (@score() == @lower_bound())

  // allow(slow-guard): it goes through the rules once, and `fit` does that for each record.
  list = scoring.fit(@data, @engine.best_order, @penalty)
  proof found_has_the_best_score(self, list)
  proof no_guess_is_better(self, list)
  proof scoring.labels_are_best(list, @data, @penalty, list.labels())
  proof scoring.short_card_stands_in(list, @data, @penalty)
  lower_bound = @engine.lower_bound()
  proof no_rule_is_out_of_place(self, list.score)
  proof no_field_is_better(self, list.score)
  proof bound_holds_for_every_list(self, lower_bound)
  Outcome { list, lower_bound }
}

// The claims are written in these terms, which are never compiled. The first two are in a Score's
// units, and `outcome` claims that they're what it returns.

pub spec fn Search.score(self) -> Int { @engine.best_score.units }

pub spec fn Search.lower_bound(self) -> Int { @engine.exact_lower_bound() }

pub spec fn Search.tries(self) -> Int { @engine.tries.total }
