// Turns what the engine knows about the packed records into facts about lists applied by hand.

part of search

proof fn no_labels_score_less(running: Search, order: [Size], labels: [Text]) {
  require is_list(running.data, order, labels)

  spec packed = running.engine.packed
  claim list_score(packed, running.penalty, order)
    <= score_of(running.data, running.penalty, order, labels)

  summary.no_labels_do_better(packed.summary, running.data.records, order, labels)
}

proof fn bound_holds_for_every_list(running: Search, bound: Score) {
  require bound.units == running.lower_bound()
  claim no_list_scores_below(bound, running.data, running.penalty)

  prove every order: List<Size> {
    every labels: List<Text> {
      if is_list(running.data, order, labels) {
        bound.units <= score_of(running.data, running.penalty, order, labels)
      }
    }
  } by {
    no_labels_score_less(running, order, labels)
    engine.no_list_scores_less(running.engine, order)
  }
}

// The list that's fitted to the engine's best order has just the score that the engine worked out.
proof fn found_has_the_best_score(running: Search, found: RuleList) {
  require found.describes(running.data, running.penalty), found.order() == running.engine.best_order
  claim found.score.units == running.score()

  whole = running.engine.packed.summary
  summary.costliest_labels_do_as_well(whole, running.data.records, found.order())
  scoring.labels_are_best(
    found,
    running.data,
    running.penalty,
    whole.costliest_labels(found.order()),
  )
  scoring.labels_are_best(found, running.data, running.penalty, found.labels())
  no_labels_score_less(running, found.order(), found.labels())
}

proof fn no_guess_is_better(running: Search, list: RuleList) {
  require list.score.units == running.score()
  claim list.is_no_worse_than_guessing(running.data)

  records = running.data.records
  prove every label: Text {
    list.score.units
      <= records.sum(record => if record.label == label { 0 } else { record.cost }) * 1_000_000
  } by {
    no_labels_score_less(running, [], [label])
  }
}

proof fn no_field_is_better(running: Search, score: Score) {
  require score.units == running.score()
  claim no_field_scores_below(score, running.data, running.penalty)

  prove every end in 0..=running.data.conditions.size {
    every start in 0..=end {
      every order: List<Size> {
        every labels: List<Text> {
          if by_hand.is_field(running.data.records, start, end)
              and by_hand.asks_within(order, start, end)
              and labels.size == order.size + 1 {
            score.units <= score_of(running.data, running.penalty, order, labels)
          }
        }
      }
    }
  } by {
    by_hand.costliest_labels_do_best(running.data.records, order, labels)
    prove score.units <= by_hand.fitted_score(running.data, running.penalty, order)
  }
}

proof fn no_rule_is_out_of_place(running: Search, score: Score) {
  require score.units == running.score()

  spec order = running.engine.best_order
  claim no_move_scores_below(score, running.data, running.penalty, order)
  claim every_drop_scores_above(score, running.data, running.penalty, order)

  prove every at, condition in order {
    every place in 0..order.size {
      every labels: List<Text> {
        if labels.size == order.size + 1 {
          score.units <= score_of(
            running.data,
            running.penalty,
            by_hand.with_rule_at(order.without(at), place, condition),
            labels,
          )
        }
      }
    }
  } by {
    prove tidy.is_settled(running.engine.packed, running.penalty, order, at)
    no_labels_score_less(running, by_hand.with_rule_at(order.without(at), place, condition), labels)
  }
}
