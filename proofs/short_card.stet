// Why placing one more rule keeps all that's claimed of the short card's lines.

part of short_card

// Whether `after` is `before` with the rule `at` added to the line at `place`, which may be new.
spec fn is_added(before: [Line], after: [Line], place: Int, rules: [Rule], at: Size) -> Bool {
  if place < 0 or place > before.size or at >= rules.size { return false }

  then = rules[at].then
  was = if place < before.size { before[place] } else { Line { label: then.label } }
  after.size == max(before.size, place + 1)
    and (every other, line in before { other == place or after[other] == line })
    and was.label == then.label
    and after[place].label == then.label
    and after[place].rules == was.rules + [at]
    and after[place].records == was.records + then.caught.size
    and after[place].mistakes == was.mistakes + then.mistakes
    and after[place].cost == was.cost + then.exact_cost()
}

proof fn one_line_differs(before: [Line], after: [Line], place: Int, rules: [Rule], at: Size) {
  require is_added(before, after, place, rules, at)
  claim if place < before.size {
    after == before[..place] + [after[place]] + before[place + 1..]
      and before == before[..place] + [before[place]] + before[place + 1..]
  } else {
    after == before + [after[place]]
  }
}

proof fn still_has_each_once(before: [Line], after: [Line], place: Int, rules: [Rule], at: Size) {
  require is_added(before, after, place, rules, at), has_each_once(before, rules, at)
  claim has_each_once(after, rules, at + 1)

  one_line_differs(before, after, place, rules, at)
  prove every line in before { line.rules.count(each => each == at) == 0 }
  prove times_shown(before, at) == 0
  prove every other in 0..at + 1 {
    times_shown(after, other) == times_shown(before, other) + Int(other == at)
  }
}

proof fn still_adds_up(before: [Line], after: [Line], place: Int, rules: [Rule], at: Size) {
  require is_added(before, after, place, rules, at), adds_up(before, rules, at)
  claim adds_up(after, rules, at + 1)

  unfold adds_up(before, rules, at)
  unfold adds_up(after, rules, at + 1)
  one_line_differs(before, after, place, rules, at)
  prove after[place].sums_its_rules(rules)
}

proof fn still_moves_just_what_it_can(
  before: [Line],
  after: [Line],
  place: Int,
  rules: [Rule],
  at: Size,
  records: [Record],
) {
  require is_added(before, after, place, rules, at), has_each_once(before, rules, at)
  require takes_no_record(before, rules, records), shares_where_it_can(before, rules, records)
  require is_its_place(place, before, at, rules, records)
  claim takes_no_record(after, rules, records) and shares_where_it_can(after, rules, records)

  prove every line in before {
    every other in line.rules { other < at }
  }

  unfold is_its_place(place, before, at, rules, records)
  prove every other in 0..at + 1 {
    every number, line in after {
      overlaps(other, line, rules, records)
        == (number < before.size and overlaps(other, before[number], rules, records))
    }
  }

  prove shares_where_it_can(after, rules, records) by {
    unfold shares_where_it_can(before, rules, records)
  }
}

proof fn is_its_next_place(
  before: [Line],
  after: [Line],
  place: Int,
  rules: [Rule],
  at: Size,
  records: [Record],
  later: Int,
  was: Int,
  next: Int,
) {
  require is_added(before, after, place, rules, at), at < later < rules.size
  require is_its_place(was, before, later, rules, records)

  spec is_held = any_holds(rules[at].then.caught, records, rules[later].condition)
  spec start = if was < place and is_held { place } else { was }

  require 0 <= start <= next <= after.size
  require next == after.size or after[next].label == rules[later].then.label
  require every above in start..next { after[above].label != rules[later].then.label }

  claim is_its_place(next, after, later, rules, records)
}

// A record that the rule `own` catches matches that rule's line, and none above it.
pub proof fn stops_with_its_rule(
  lines: [Line],
  rules: [Rule],
  records: [Record],
  position: Size,
  own: Size,
) {
  require is_card(lines, rules, records), position < records.size, own < rules.size

  spec answers = records[position].answers

  require rules[own].then.caught.has(position), holds(answers, rules[own].condition)
  require every earlier in 0..own { not holds(answers, rules[earlier].condition) }

  claim lines.find_where(line => line.is_matched_by(answers, rules)) is some(place)
    and lines[place].rules.any(at => at == own)

  home = line_with(lines, own)
  prove every above in 0..home { not lines[above].is_matched_by(answers, rules) } by {
    prove every at in lines[above].rules { not overlaps(at, lines[home], rules, records) }
  }
}

// The first line that has this rule.
spec fn line_with(lines: [Line], at: Int) -> Int {
  claim 0 <= result <= lines.size
  claim every above in 0..result {
    every each in lines[above].rules { each != at }
  }

  claim if result < lines.size {
    lines[result].rules.any(each => each == at)
  } else {
    times_shown(lines, at) == 0
  }

  if lines.size == 0 or lines[0].rules.any(each => each == at) {
    0
  } else {
    1 + line_with(lines[1..], at)
  }
}
