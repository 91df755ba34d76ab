// Turns what the engine knows about costs into facts about the scores of lists.

part of search

proof fn no_labels_beat_the_cost(running: Search, order: [Size], labels: [Text]) {
  require is_list(running.data, order, labels)

  spec records = running.engine.packed
  claim records.unavoidable * 1_000_000 + engine.list_cost(records, running.penalty, order)
    <= score_of(running.data, running.penalty, order, labels)

  summary.no_labels_do_better(records.summary, running.data.records, order, labels)
}

proof fn bound_holds_for_every_list(running: Search, bound: Score) {
  require bound.units == running.engine.packed.unavoidable * 1_000_000 + running.engine.least_cost()
  claim no_list_scores_below(bound, running.data, running.penalty)

  prove every order: List<Size> {
    every labels: List<Text> {
      if is_list(running.data, order, labels) {
        bound.units <= score_of(running.data, running.penalty, order, labels)
      }
    }
  } by {
    no_labels_beat_the_cost(running, order, labels)
    engine.no_list_costs_less(running.engine, order)
  }
}
