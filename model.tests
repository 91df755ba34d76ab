// A slow, plain reading of the spec, which the tests compare the search with. It shares no code
// with the package, and takes none of its shortcuts.

import ./dataset { Dataset, Record }
import ./scoring { Rule, Score }

// The least score of any list, found by trying every order of every set of conditions.
pub fn best_score(data: Dataset, penalty: Score) -> Score {
  var known = Map<List<Int>, Score>()
  best_using(List.filled_by(data.conditions.size, at => at), data.records, penalty, edit known)
}

// The conditions that are still unused decide which records are left, so `known` goes by those.
fn best_using(
  conditions: [Int],
  records: [Record],
  penalty: Score,
  edit known: Map<List<Int>, Score>,
) -> Score {
  if known.get(conditions) is some(score) { return score }

  var best = Score(cost_of_one_label(records))
  for first in conditions {
    caught = records.filter(record => record.answers[first])
    left = records.filter(record => not record.answers[first])
    rest = best_using(conditions.filter(other => other != first), left, penalty, edit known)
    best = min(best, penalty + Score(cost_of_one_label(caught)) + rest)
  }

  known[conditions] = best
  best
}

// The same score, found by trying every condition on every set of records that a list can leave.
// That takes hundreds of conditions, as long as there are few records.
pub fn best_score_of_few_records(data: Dataset, penalty: Score) -> Score {
  var known = Map<List<Record>, Score>()
  best_for(data.records, data.conditions.size, penalty, edit known)
}

fn best_for(
  records: [Record],
  conditions: Size,
  penalty: Score,
  edit known: Map<List<Record>, Score>,
) -> Score {
  if known.get(records) is some(score) { return score }

  var best = Score(cost_of_one_label(records))
  for first in 0..conditions {
    caught = records.filter(record => record.answers[first])
    if caught.is_empty() { continue }

    left = records.filter(record => not record.answers[first])
    rest = best_for(left, conditions, penalty, edit known)
    best = min(best, penalty + Score(cost_of_one_label(caught)) + rest)
  }

  known[records] = best
  best
}

// The same score, where no record answers yes to two conditions. Then the order of the rules
// doesn't matter, and each condition's records either get a rule or the label of the "else".
pub fn best_score_if_exclusive(data: Dataset, penalty: Score) -> Score {
  by_condition = data.records.group_by(record => record.answers.find(true))
  var best = Score(total_cost(data.records))
  for label in Set.of(data.records.map(record => record.label)) {
    var score: Score = 0
    for condition, records in by_condition {
      under_else = Score(total_cost(records.filter(record => record.label != label)))
      under_rule = penalty + Score(cost_of_one_label(records))
      score += if condition is none { under_else } else { min(under_else, under_rule) }
    }

    best = min(best, score)
  }

  best
}

// The least score of any list that uses just one field, which is a stretch of neighboring
// conditions where no record answers yes twice. It tries the longest one from each condition on.
pub fn best_score_of_one_field(data: Dataset, penalty: Score) -> Score {
  var best = Score(cost_of_one_label(data.records))
  for start in 0..data.conditions.size {
    var end = data.conditions.size
    for record in data.records {
      while record.answers[start..end].count(answer => answer) > 1 { end -= 1 }
    }

    records = data.records.map(record => Record { ..record, answers: record.answers[start..end] })
    best =
      min(best, best_score_if_exclusive(Dataset.new(data.conditions[start..end], records), penalty))
  }

  best
}

// The score of the list made by hand. That adds the rule that lowers the score most, taking the
// earliest on a tie, until no rule lowers it.
pub fn handmade_score(data: Dataset, penalty: Score) -> Score {
  var rest = copy data.records, score = Score(cost_of_one_label(data.records))
  loop {
    changes = List.filled_by(data.conditions.size, condition => {
      caught = cost_of_one_label(rest.filter(record => record.answers[condition]))
      left = cost_of_one_label(rest.filter(record => not record.answers[condition]))
      penalty + Score(caught + left - cost_of_one_label(rest))
    })

    best = changes.find_min_by(change => change) else return score
    if changes[best] >= 0 { return score }

    score += changes[best]
    rest.retain(record => not record.answers[best])
  }
}

// What the mistakes cost if each record gets the label of the first of these rules that it matches.
pub fn cost_of_list(rules: [Rule], otherwise: Str, records: [Record]) -> Int {
  total_cost(records.filter(record => {
    first = rules.first_where(rule => record.answers[rule.condition])
    if first is some(rule) { record.label != rule.then.label } else { record.label != otherwise }
  }))
}

// The score of the list that asks these conditions, if each line gets its costliest label.
pub fn score_of_order(data: Dataset, order: [Size], penalty: Score) -> Score {
  lines = data.records.group_by(record => order.find_where(condition => record.answers[condition]))
  Score(lines.values().sum(records => cost_of_one_label(records))) + penalty * order.size
}

// The least that the mistakes can cost, if these records all get one label.
pub fn cost_of_one_label(records: [Record]) -> Int {
  var costs = Map<Text, Int>()
  for record in records { costs.get_or_insert(record.label, 0) += record.cost }
  total_cost(records) - (costs.values().max() else 0)
}

pub fn total_cost(records: [Record]) -> Int { records.sum(record => record.cost) }

// Of the labels that these records have, the one whose records cost most. On a tie it's the one
// with more records, and then the one that sorts first.
pub fn costliest_label(records: [Record]) -> Text? {
  records.map(record => record.label).min_by(label => {
    own = records.filter(record => record.label == label)
    (-total_cost(own), -own.size, label)
  })
}

// The positions of the rules on each line of the short card. Each rule is tried on every line with
// its label, and stays on the first where the card still puts each record with its own rule.
pub fn short_lines(rules: [Rule], records: [Record]) -> List<List<Size>> {
  var lines = List<List<Size>>()
  for at, rule in rules {
    cards = List
      .filled_by(lines.size, place => place)
      .filter(place => rules[lines[place][0]].then.label == rule.then.label)
      .map(place => {
        var card = copy lines
        card[place].push(at)
        card
      })

    lines = cards.first_where(card => moves_no_record(card, rules, records)) else lines + [[at]]
  }

  lines
}

fn moves_no_record(card: [List<Size>], rules: [Rule], records: [Record]) -> Bool {
  records.all(record => {
    own = rules.find_where(rule => record.answers[rule.condition]) else return true
    card.find_where(line => line.any(at => record.answers[rules[at].condition]))
      == card.find_where(line => line.has(own))
  })
}
