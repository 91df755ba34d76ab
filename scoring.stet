// Rule lists, and what they mean. This module applies a list to the records one at a time, with no
// shortcuts, and every number that a user sees about a list comes from here.

part proofs/scoring

import printf { replace_control_chars }
import ./breakdown { LabelEntry, is_breakdown }
import ./by_hand { cost_of_mistakes, is_right, line_for, mistakes_of, which_are_wrong }
import ./dataset { Dataset, Record }
import ./short_card { Line }

// An amount in the costs' unit. It's exact, so that no rounding can close a gap or decide between
// lists.
pub type Score = Decimal(6)

// What each rule adds to a list's score.
pub type Penalty = Score where it >= 0

// The records that end up under one line of a list, as ascending positions in the dataset.
//
// `extra_cost` is what the mistakes cost beyond 1 each, and may be negative. Unlike the whole cost,
// it has a default that's right for a Branch that's written out by a program with no costs.
pub data Branch { label: Text, caught: List<Size>, mistakes: Size, extra_cost: Int = 0 }

// What this line's mistakes cost.
pub fn Branch.cost(self) -> Int {
  claim result == @exact_cost()

  @mistakes + @extra_cost
}

// `condition` is a position in the dataset's conditions, and `name` is what's there.
pub data Rule { condition: Size, name: Text, then: Branch }

pub type RuleList {
  pub readonly rules: List<Rule>,
  pub readonly otherwise: Branch,
  pub readonly mistakes: Size,
  // What those mistakes cost.
  pub readonly cost: Size,
  pub readonly score: Score,
  // The same mistakes by their records' own labels. It has every label, in sorted order.
  pub readonly breakdown: List<LabelEntry>,
  condition_count: Size,
  // Whether any record's cost isn't 1.
  shows_costs: Bool,
  // The short card's lines, apart from the "else". Finding them takes the records.
  short_lines: List<Line>,
}

pub data WrongAnswerCount { expected: Size, found: Size }

WrongAnswerCount is Shown {
  fn text(self) -> Text {
    "the record has {@found.with_noun("answer", "answers")}, but needs {@expected}"
  }
}

// Returns the label for a new record, whose answers are in the order of the dataset's conditions.
pub fn RuleList.predict(self, answers: [Bool]) -> Str fails WrongAnswerCount {
  from self
  spec order = @rules.map(rule => rule.condition)

  claim fails == (answers.size != @condition_count)
  claim if succeeds {
    every line, rule in @rules {
      if stops_at(answers, order, line) { result == rule.then.label }
    }
  }

  claim if succeeds and stops_at(answers, order, order.size) { result == @otherwise.label }

  if answers.size != @condition_count {
    fail WrongAnswerCount { expected: @condition_count, found: answers.size }
  }

  for rule in @rules {
    if answers[rule.condition] { return rule.then.label }
  }

  @otherwise.label
}

// A list prints as its index card, with a line for each rule and one for the "else". Names and
// labels are other people's text, which mustn't be able to add a line or hide one.
pub RuleList is Shown {
  fn text(self) -> Text {
    @card(@rules.map(rule => "{replace_control_chars(rule.name)} then {@branch_text(rule.then)}"))
  }
}

// The same card, with a line for each group of rules.
internal fn RuleList.short_text(self) -> Text {
  @card(@short_lines.map(line => {
    names = line.rules.map(at => replace_control_chars(@rules[at].name)).join(", or ")
    "{names} then {@label_text(line.label, line.records, line.mistakes, line.cost)}"
  }))
}

// Puts an "if" before each of these lines, and the "else" after them.
fn RuleList.card(self, lines: [Text]) -> Text {
  var card = ""
  for line in lines { card.add("if {line}\nelse ") }

  if lines.is_empty() { card.add("always ") }
  card + @branch_text(@otherwise)
}

fn RuleList.branch_text(self, branch: Branch) -> Text {
  @label_text(branch.label, branch.caught.size, branch.mistakes, branch.cost())
}

fn RuleList.label_text(self, label: Str, records: Size, mistakes: Size, cost: Int) -> Text {
  count = records.with_noun("record", "records")
  "{replace_control_chars(label)} ({count}, {@mistakes_text(mistakes, cost)})"
}

internal fn RuleList.mistakes_text(self, mistakes: Size, cost: Int) -> Text {
  count = mistakes.with_noun("mistake", "mistakes")
  if @shows_costs { "{count}, cost {cost.with_commas()}" } else { count }
}

// Makes the list that asks these conditions in this order, and chooses its labels.
pub fn fit(data: Dataset, order: [Size], penalty: Penalty) -> RuleList {
  require every condition in order { condition < data.conditions.size }
  claim result.rules.map(rule => rule.condition) == order
  claim result.describes(data, penalty)
  claim result.has_short_lines(data)

  lines = data.records.map(record => first_match(record.answers, order))
  caught = caught_by_line(lines, order, proof_only(data.records))
  var rules = List<Rule>()
  for line, condition in order {
    invariant rules.size == line
    invariant every at, rule in rules {
      rule.condition == order[at]
        and data.conditions.get(rule.condition) == rule.name
        and catches_its_own(rule.then.caught, data.records, order, at)
        and predicts_costliest(rule.then, data.records)
    }

    then = branch(data.records, caught[line])
    rules.push(Rule { condition, name: data.conditions[condition], then })
  }

  otherwise = branch(data.records, caught[order.size])
  mistakes = rules.sum(rule => rule.then.mistakes) + otherwise.mistakes
  cost = rules.sum(rule => rule.then.cost()) + otherwise.cost()

  // The claims add up the same costs, in numbers that can't overflow.
  prove cost == rules.sum(rule => rule.then.exact_cost()) + otherwise.exact_cost()
  score = Score(cost) + penalty * rules.size

  labels = rules.map(rule => rule.then.label) + [otherwise.label]
  is_wrong = List.filled_by(lines.size, at => data.records[at].label != labels[lines[at]])

  // These are the records that someone applying the list by hand would get wrong.
  prove is_wrong == which_are_wrong(data.records, order, labels)

  short_lines = short_card.lines_for(rules, data)
  RuleList {
    rules,
    otherwise,
    mistakes,
    cost,
    score,
    breakdown: breakdown.entries_for(data.records, is_wrong),
    condition_count: data.conditions.size,
    shows_costs: data.has_costs,
    short_lines,
  }
}

// The lines of a list are numbered from 0, and the "else" is line `order.size`.
fn first_match(answers: [Bool], order: [Size]) -> Size {
  claim result == line_for(answers, order)

  order.find_where(condition => answers[condition]) else order.size
}

// `lines` has each record's first match.
fn caught_by_line(
  lines: [Size],
  order: [Size],
  records: ProofOnly<List<Record>>,
) -> List<List<Size>> {
  proved require lines.size == records.size
  proved require every at, line in lines { line == line_for(records[at].answers, order) }
  claim result.size == order.size + 1
  claim every line, caught in result { catches_its_own(caught, records, order, line) }

  var by_line = List.filled(order.size + 1, List<Size>())
  for at, own_line in lines {
    invariant every line, caught in by_line {
      caught == range_list(0, at).filter(seen => stops_at(records[seen].answers, order, line))
    }

    by_line[own_line].push(at)
  }

  by_line
}

// Labels are compared by what their records cost, and then by how many there are. Of those that
// still tie, the one that sorts first wins, so that the order of the records doesn't matter. A
// branch with no records has the empty label, but a search never returns one.
fn branch(records: [Record], take caught: List<Size>) -> Branch {
  claim result.caught == old caught and predicts_costliest(result, records)

  var shares = Map<Str, Share>(), label = "", correct = Share {}, total_cost = 0
  for done, at in caught {
    invariant total_cost == correct.cost + cost_not_labeled(label, caught[..done], records)
    invariant correct.is_of(label, caught[..done], records)
    invariant every other: Text {
      (shares.get(other) else Share {}).is_of(other, caught[..done], records)
        and is_preferred(label, other, caught[..done], records)
    }

    record = records[at]
    total_cost += record.cost
    edit share = shares.get_or_insert(record.label, Share {})
    share.cost += record.cost
    share.count += 1
    if share > correct or (share == correct and record.label < label) {
      label = record.label
      correct = share
    }
  }

  mistakes = caught.size - correct.count
  Branch { label, caught, mistakes, extra_cost: total_cost - correct.cost - mistakes }
}

// A line's records that have one label. Shares are compared field by field, in this order.
data Share { cost: Int = 0, count: Int = 0 }

Share is Ordered

// The claims are written in these terms, which are never compiled.

// This is `cost`, in numbers that can't overflow.
pub spec fn Branch.exact_cost(self) -> Int { @mistakes + @extra_cost }

pub spec fn RuleList.order(self) -> [Size] { @rules.map(rule => rule.condition) }

pub spec fn RuleList.labels(self) -> [Text] {
  @rules.map(rule => rule.then.label) + [@otherwise.label]
}

// Whether all that the list says about these records is true.
pub spec fn RuleList.describes(self, data: Dataset, penalty: Penalty) -> Bool {
  order = @rules.map(rule => rule.condition)
  (every line, rule in @rules {
    data.conditions.get(rule.condition) == rule.name
      and catches_its_own(rule.then.caught, data.records, order, line)
      and predicts_costliest(rule.then, data.records)
  })
    and catches_its_own(@otherwise.caught, data.records, order, order.size)
    and predicts_costliest(@otherwise, data.records)
    and @condition_count == data.conditions.size
    and @mistakes == @rules.sum(rule => rule.then.mistakes) + @otherwise.mistakes
    and @cost == @rules.sum(rule => rule.then.exact_cost()) + @otherwise.exact_cost()
    and is_breakdown(@breakdown, data.records, which_are_wrong(data.records, order, @labels()))
    and @score.units == @cost * 1_000_000 + penalty.units * @rules.size
}

pub spec fn RuleList.has_short_lines(self, data: Dataset) -> Bool {
  short_card.is_card(@short_lines, @rules, data.records)
}

// Whether the short card can be handed out in place of the list: its totals are the list's, and
// someone who follows it stops each record at the line that has the record's own rule.
pub spec fn RuleList.short_card_can_stand_in(self, data: Dataset) -> Bool {
  @short_lines.sum(line => line.records) + @otherwise.caught.size == data.records.size
    and @short_lines.sum(line => line.mistakes) + @otherwise.mistakes == @mistakes
    and @short_lines.sum(line => line.cost) + @otherwise.exact_cost() == @cost
    and every record in data.records { @short_card_agrees_on(record.answers) }
}

spec fn RuleList.short_card_agrees_on(self, answers: [Bool]) -> Bool {
  own = line_for(answers, @order())
  match @short_lines.find_where(line => line.is_matched_by(answers, @rules)) {
    some(place) => @short_lines[place].rules.any(at => at == own)
    none => own == @rules.size
  }
}

// Whether the score is at most the cost of always guessing one label, whichever that is.
pub spec fn RuleList.is_no_worse_than_guessing(self, data: Dataset) -> Bool {
  every label: Text {
    @score.units
      <= data.records.sum(record => if record.label == label { 0 } else { record.cost }) * 1_000_000
  }
}

// Whether `caught` has just the records that match this line and no earlier one, once each.
spec fn catches_its_own(caught: [Size], records: [Record], order: [Size], line: Int) -> Bool {
  caught == range_list(0, records.size).filter(at => stops_at(records[at].answers, order, line))
}

spec fn stops_at(answers: [Bool], order: [Size], line: Int) -> Bool {
  0 <= line <= order.size
    and (every earlier in 0..line { answers.get(order[earlier]) != true })
    and (line == order.size or answers.get(order[line]) == true)
}

// Whether the mistakes and their cost are those of the records with other labels, and no label is
// preferred to the branch's.
spec fn predicts_costliest(branch: Branch, records: [Record]) -> Bool {
  branch.mistakes == branch.caught.size - count_labeled(branch.label, branch.caught, records)
    and branch.exact_cost() == cost_not_labeled(branch.label, branch.caught, records)
    and every other: Text { is_preferred(branch.label, other, branch.caught, records) }
}

// Whether `label` is `other` or beats it: by cost, then by count, and then by sorting first.
spec fn is_preferred(label: Str, other: Str, positions: [Size], records: [Record]) -> Bool {
  by_cost = cost_labeled(label, positions, records) - cost_labeled(other, positions, records)
  by_count = count_labeled(label, positions, records) - count_labeled(other, positions, records)
  if by_cost != 0 { by_cost > 0 } else if by_count != 0 { by_count > 0 } else { label <= other }
}

spec fn Share.is_of(self, label: Str, positions: [Size], records: [Record]) -> Bool {
  @cost == cost_labeled(label, positions, records)
    and @count == count_labeled(label, positions, records)
}

spec fn count_labeled(label: Str, positions: [Size], records: [Record]) -> Int {
  positions.count(at => at < records.size and records[at].label == label)
}

spec fn cost_labeled(label: Str, positions: [Size], records: [Record]) -> Int {
  positions.sum(at => {
    if at < records.size and records[at].label == label { records[at].cost } else { 0 }
  })
}

spec fn cost_not_labeled(label: Str, positions: [Size], records: [Record]) -> Int {
  positions.sum(at => {
    if at < records.size and records[at].label != label { records[at].cost } else { 0 }
  })
}
