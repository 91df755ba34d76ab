// Why the counts that a draft goes by are those of the records.

part of drafts

proof fn score_of_one_more(
  records: Packed,
  data: Dataset,
  penalty: Penalty,
  order: [Size],
  condition: Size,
  trial: Trial,
) {
  require records.stands_for(data), records.is_trial(trial, records.left_by(order), condition)

  spec saved = records.excess(records.left_by(order)) - trial.excess - trial.else_excess
  claim fitted_score(data, penalty, order + [condition])
    == fitted_score(data, penalty, order) + penalty.units - saved * 1_000_000

  summary.gives_the_fitted_score(records.summary, data, penalty, order)
  summary.gives_the_fitted_score(records.summary, data, penalty, order + [condition])
  tally.adding_a_rule(records.summary.tallies, records.label_count(), order, condition)
}
