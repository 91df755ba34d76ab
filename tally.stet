// What the packed bits stand for, and the facts that let a search discard lists. It's only for
// proofs, and is never compiled. Labels are numbers here, from 0 up to `label_count`.

import ./by_hand { asks_within, has_one_yes_among, holds, line_for }

// A group of records with the same answers, and each label's weight there, which weights.stet
// defines. A group with no weight has no tally.
pub spec data Tally { answers: List<Bool>, weights: List<Int>, costliest: Int }
  where 0 <= costliest < weights.size
    and weights[costliest] > 0
    and every each in weights { 0 <= each <= weights[costliest] }

pub spec fn Tally.most(self) -> Int {
  claim result > 0

  @weights[@costliest]
}

pub spec fn Tally.weight_for(self, label: Int) -> Int {
  claim 0 <= result <= @most()

  if 0 <= label < @weights.size { @weights[label] } else { 0 }
}

pub spec fn weight(tallies: [Tally], label: Int) -> Int {
  claim 0 <= result <= attainable(tallies)

  tallies.sum(tally => tally.weight_for(label))
}

// The weight that would be right if each group got its own label.
pub spec fn attainable(tallies: [Tally]) -> Int {
  claim result >= tallies.size

  tallies.sum(tally => tally.most())
}

pub spec fn costliest_label(tallies: [Tally], label_count: Int) -> Int {
  claim 0 <= result < max(label_count, 1)
  claim every label in 0..label_count { weight(tallies, label) <= weight(tallies, result) }

  if label_count <= 1 { return 0 }
  earlier = costliest_label(tallies, label_count - 1)
  if weight(tallies, label_count - 1) > weight(tallies, earlier) {
    label_count - 1
  } else {
    earlier
  }
}

pub spec fn most_weight(tallies: [Tally], label_count: Int) -> Int {
  weight(tallies, costliest_label(tallies, label_count))
}

// The weight that's lost by giving all of these groups one label.
pub spec fn excess(tallies: [Tally], label_count: Int) -> Int {
  claim result >= 0

  attainable(tallies) - most_weight(tallies, label_count)
}

pub spec fn caught(tallies: [Tally], condition: Int) -> [Tally] {
  tallies.filter(tally => holds(tally.answers, condition))
}

pub spec fn left(tallies: [Tally], condition: Int) -> [Tally] {
  tallies.filter(tally => not holds(tally.answers, condition))
}

pub spec fn escapes(answers: [Bool], order: [Size]) -> Bool {
  every condition in order { not holds(answers, condition) }
}

pub spec fn left_by(tallies: [Tally], order: [Size]) -> [Tally] {
  tallies.filter(tally => escapes(tally.answers, order))
}

// The excess of a whole list, with its "else", if each line gets its costliest label.
pub spec fn list_excess(tallies: [Tally], label_count: Int, order: [Size]) -> Int {
  decreases order.size
  claim result >= 0

  if order.size == 0 { return excess(tallies, label_count) }
  excess(caught(tallies, order[0]), label_count)
    + list_excess(left(tallies, order[0]), label_count, order[1..])
}

// A list whose labels are numbers.
pub spec data NumberedList { order: List<Size>, labels: List<Int> }

pub spec fn NumberedList.is_valid(self, label_count: Int) -> Bool {
  @labels.size == @order.size + 1 and every label in @labels { 0 <= label < label_count }
}

pub spec fn NumberedList.label_for(self, answers: [Bool]) -> Int {
  line = line_for(answers, @order)
  if line < @labels.size { @labels[line] } else { 0 }
}

pub spec fn weight_lost(tallies: [Tally], list: NumberedList) -> Int {
  claim result <= attainable(tallies)

  tallies.sum(tally => tally.most() - tally.weight_for(list.label_for(tally.answers)))
}

pub spec fn with_costliest_labels(
  tallies: [Tally],
  label_count: Int,
  order: [Size],
) -> NumberedList {
  decreases order.size
  claim result.order == order and result.is_valid(max(label_count, 1))

  if order.size == 0 {
    return NumberedList { order, labels: [costliest_label(tallies, label_count)] }
  }

  rest = with_costliest_labels(left(tallies, order[0]), label_count, order[1..])
  NumberedList {
    order,
    labels: [costliest_label(caught(tallies, order[0]), label_count)] + rest.labels,
  }
}

proof fn first_rule_splits(tallies: [Tally], list: NumberedList, rest: NumberedList) {
  require list.order.size > 0, list.labels.size == list.order.size + 1
  require rest.order == list.order[1..], rest.labels == list.labels[1..]
  decreases tallies.size

  spec first = caught(tallies, list.order[0])
  claim weight_lost(tallies, list)
    == attainable(first)
      - weight(first, list.labels[0])
      + weight_lost(left(tallies, list.order[0]), rest)

  if tallies.size > 0 {
    first_rule_splits(tallies[..tallies.size - 1], list, rest)
    answers = tallies[tallies.size - 1].answers
    prove list.label_for(answers)
      == if holds(answers, list.order[0]) { list.labels[0] } else { rest.label_for(answers) }
  }
}

pub proof fn no_labels_lose_less(tallies: [Tally], label_count: Int, list: NumberedList) {
  require list.is_valid(label_count)
  decreases list.order.size
  claim list_excess(tallies, label_count, list.order) <= weight_lost(tallies, list)

  if list.order.size > 0 {
    rest = NumberedList { order: list.order[1..], labels: list.labels[1..] }
    first_rule_splits(tallies, list, rest)
    no_labels_lose_less(left(tallies, list.order[0]), label_count, rest)
  } else {
    prove weight_lost(tallies, list) == attainable(tallies) - weight(tallies, list.labels[0])
  }
}

pub proof fn costliest_labels_lose_the_excess(tallies: [Tally], label_count: Int, order: [Size]) {
  decreases order.size

  spec list = with_costliest_labels(tallies, label_count, order)
  claim list_excess(tallies, label_count, order) == weight_lost(tallies, list)

  if order.size > 0 {
    first_rule_splits(
      tallies,
      list,
      with_costliest_labels(left(tallies, order[0]), label_count, order[1..]),
    )
    costliest_labels_lose_the_excess(left(tallies, order[0]), label_count, order[1..])
  }
}

// Without a first rule, the rest of the list can at worst get all of that rule's records wrong.
pub proof fn dropping_a_rule(tallies: [Tally], label_count: Int, condition: Int, rest: [Size]) {
  require label_count > 0
  claim list_excess(tallies, label_count, rest)
    <= attainable(caught(tallies, condition))
      + list_excess(left(tallies, condition), label_count, rest)

  list = with_costliest_labels(left(tallies, condition), label_count, rest)
  costliest_labels_lose_the_excess(left(tallies, condition), label_count, rest)
  no_labels_lose_less(tallies, label_count, list)

  // With the labels that it had, the rest loses the same weight as before, and some of the rule's.
  prove weight_lost(tallies, list)
    == weight_lost(caught(tallies, condition), list) + weight_lost(left(tallies, condition), list)
}

pub proof fn a_rule_splits_the_weight(tallies: [Tally], condition: Int, label: Int) {
  claim attainable(tallies)
    == attainable(caught(tallies, condition)) + attainable(left(tallies, condition))
  claim weight(tallies, label)
    == weight(caught(tallies, condition), label) + weight(left(tallies, condition), label)
}

pub proof fn left_by_one_more(tallies: [Tally], order: [Size], condition: Size) {
  claim left_by(tallies, order + [condition]) == left(left_by(tallies, order), condition)
  claim left_by(tallies, [condition] + order) == left_by(left(tallies, condition), order)
}

pub proof fn left_by_alike(tallies: [Tally], order: [Size], other: [Size]) {
  require every tally in tallies {
    escapes(tally.answers, order) == escapes(tally.answers, other)
  }

  claim left_by(tallies, order) == left_by(tallies, other)
}

// A last rule only divides the records that the "else" had.
pub proof fn adding_a_rule(tallies: [Tally], label_count: Int, order: [Size], condition: Size) {
  decreases order.size

  spec rest = left_by(tallies, order)
  claim list_excess(tallies, label_count, order + [condition]) + excess(rest, label_count)
    == list_excess(tallies, label_count, order)
      + excess(caught(rest, condition), label_count)
      + excess(left(rest, condition), label_count)

  if order.size > 0 {
    adding_a_rule(left(tallies, order[0]), label_count, order[1..], condition)
    left_by_one_more(tallies, order[1..], order[0])
  } else {
    prove rest == tallies
  }
}

pub spec fn are_apart(tallies: [Tally], a: Int, b: Int) -> Bool {
  every tally in tallies { not (holds(tally.answers, a) and holds(tally.answers, b)) }
}

pub spec fn is_field(tallies: [Tally], start: Int, end: Int) -> Bool {
  every tally in tallies { has_one_yes_among(tally.answers, start, end) }
}

// Within a field, only a rule with the same condition can take a rule's records.
pub proof fn rules_of_a_field_keep_their_own(
  tallies: [Tally],
  start: Int,
  end: Int,
  order: [Size],
  condition: Size,
) {
  require is_field(tallies, start, end), asks_within(order, start, end), start <= condition < end
  decreases tallies.size
  claim caught(left_by(tallies, order), condition)
    == if order.has(condition) { [] } else { caught(tallies, condition) }

  if tallies.last() is some(last) {
    rules_of_a_field_keep_their_own(tallies[..tallies.size - 1], start, end, order, condition)
  }
}

pub proof fn left_by_both(tallies: [Tally], first: [Size], second: [Size]) {
  claim left_by(tallies, first + second) == left_by(left_by(tallies, first), second)
}

// Asks for the weight of `label`, or with none for the attainable weight, among the tallies that
// `order` leaves. Nothing that a search weighs can tell apart tallies that give the same answers.
pub spec data Query { order: List<Size>, label: Int? }

pub spec fn Query.is_valid(self, label_count: Int) -> Bool {
  if @label is some(label) { 0 <= label < label_count } else { true }
}

pub spec fn Query.after(self, condition: Size) -> Query {
  Query { order: @order + [condition], label: @label }
}

pub spec fn Query.answer(self, tallies: [Tally]) -> Int {
  tallies.sum(tally => {
    if not escapes(tally.answers, @order) {
      0
    } else if @label is some(label) {
      tally.weight_for(label)
    } else {
      tally.most()
    }
  })
}

pub spec fn splits_into(whole: [Tally], a: [Tally], b: [Tally]) -> Bool {
  opaque
  every query: Query { query.answer(whole) == query.answer(a) + query.answer(b) }
}

pub proof fn a_rule_splits_every_answer(tallies: [Tally], condition: Size) {
  claim every query: Query {
    query.answer(left(tallies, condition)) == query.after(condition).answer(tallies)
      and query.answer(tallies)
        == query.answer(caught(tallies, condition)) + query.answer(left(tallies, condition))
  }
}

pub spec fn are_the_weights(by_label: [Int], tallies: [Tally]) -> Bool {
  every label, each in by_label { each == weight(tallies, label) }
}

pub proof fn nothing_caught(tallies: [Tally], condition: Size) {
  claim if caught(tallies, condition).size == 0 { left(tallies, condition) == tallies }
}

pub proof fn rules_commute(tallies: [Tally], a: Size, b: Size) {
  claim caught(caught(tallies, a), b) == caught(caught(tallies, b), a)
  claim caught(left(tallies, a), b) == left(caught(tallies, b), a)
  claim left(left(tallies, a), b) == left(left(tallies, b), a)
}

pub proof fn a_rule_splits(tallies: [Tally], condition: Size) {
  claim splits_into(tallies, left(tallies, condition), caught(tallies, condition))

  a_rule_splits_every_answer(tallies, condition)
}

// Two lists that begin alike only differ on the tallies that their first rules leave.
pub proof fn changing_the_end(
  tallies: [Tally],
  label_count: Int,
  first: [Size],
  a: [Size],
  b: [Size],
) {
  decreases first.size

  spec rest = left_by(tallies, first)
  claim list_excess(tallies, label_count, first + a) - list_excess(tallies, label_count, first + b)
    == list_excess(rest, label_count, a) - list_excess(rest, label_count, b)

  if first.size > 0 {
    changing_the_end(left(tallies, first[0]), label_count, first[1..], a, b)
    left_by_one_more(tallies, first[1..], first[0])
  } else {
    prove rest == tallies
  }
}
