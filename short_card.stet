// Decides which rules share a line of the short card.
//
// A rule that joins an earlier line is asked ahead of the rules that it passes. If it matched one
// of their records, the card wouldn't give the counts that it shows, so it never moves that far.

part proofs/short_card

import ./by_hand { holds }
import ./dataset { Dataset, Record }
import ./scoring { Rule }

// The rules that share a line, as ascending positions in the list, and their totals.
pub data Line {
  label: Text,
  rules: List<Size> = [],
  records: Size = 0,
  mistakes: Size = 0,
  cost: Int = 0,
}

// Returns the short card's lines, apart from the "else". Each rule joins the first line with its
// label where it would take no record from a line below, or else starts a new one.
pub fn by_label(rules: [Rule], data: Dataset) -> List<Line> {
  claim is_card(result, rules, data.records)

  var lines = List<Line>()

  // For each rule that's still to be placed, the last line that has a record which it matches.
  var last_overlap = List.filled(rules.size, Size(0))
  for at, rule in rules {
    // The lines are always a true card for the rules that have been placed.
    invariant has_each_once(lines, rules, at)
    invariant adds_up(lines, rules, at)
    invariant takes_no_record(lines, rules, data.records)
    invariant shares_where_it_can(lines, rules, data.records)
    invariant every later in at..rules.size {
      is_last_overlap(last_overlap[later], lines, later, rules, data.records)
    }

    spec before = lines
    spec overlap_before = last_overlap
    place = first_with_label(lines, rule.then.label, last_overlap[at])
    if place == lines.size { lines.push(Line { label: rule.then.label }) }
    lines[place].add(at, rule)
    proof still_has_each_once(before, lines, place, rules, at)
    proof still_adds_up(before, lines, place, rules, at)
    proof still_moves_just_what_it_can(
      before,
      lines,
      place,
      rules,
      at,
      data.records,
      last_overlap[at],
    )

    // No rule passes the top line, so its records needn't be read.
    if place > 0 {
      is_held = held_by_any(rule.then.caught, data)
      for later in at + 1..rules.size {
        invariant every other in at + 1..rules.size {
          last_overlap[other]
            == if other < later
                and any_holds(rule.then.caught, data.records, rules[other].condition) {
                  max(overlap_before[other], place)
                } else {
                  overlap_before[other]
                }
        }

        if is_held[rules[later].condition] { last_overlap[later] = max(last_overlap[later], place) }
      }
    }

    prove every later in at + 1..rules.size {
      is_last_overlap(last_overlap[later], lines, later, rules, data.records)
    } by {
      next_last_overlap(before, lines, place, rules, at, data.records, later, overlap_before[later])
    }
  }

  lines
}

// For each condition, whether any of these records answers yes. Reading all of a record's answers
// is vectorized, and so is several times faster than picking out those that the rules ask for.
fn held_by_any(caught: [Size], data: Dataset) -> List<Bool> {
  claim result.size == data.conditions.size
  claim every condition, is_held in result { is_held == any_holds(caught, data.records, condition) }

  var is_held = List.filled(data.conditions.size, false)
  for position in caught {
    answers = data.records[position].answers
    for condition in 0..answers.size { is_held[condition] |= answers[condition] }
  }

  is_held
}

// Returns `lines.size` if no line from `start` on has this label.
fn first_with_label(lines: [Line], label: Str, start: Size) -> Size {
  for place in start..lines.size {
    if lines[place].label == label { return place }
  }

  lines.size
}

fn Line.add(edit self, at: Size, rule: Rule) {
  @rules.push(at)
  @records += rule.then.caught.size
  @mistakes += rule.then.mistakes
  @cost += rule.then.cost()
}

// The claims are written in these terms, which are never compiled.

pub spec fn is_card(lines: [Line], rules: [Rule], records: [Record]) -> Bool {
  has_each_once(lines, rules, rules.size)
    and adds_up(lines, rules, rules.size)
    and takes_no_record(lines, rules, records)
    and shares_where_it_can(lines, rules, records)
}

pub spec fn Line.is_matched_by(self, answers: [Bool], rules: [Rule]) -> Bool {
  any at in @rules { at < rules.size and holds(answers, rules[at].condition) }
}

// Whether the lines have just the first `count` rules, once each and under their own labels. The
// rules on a line keep the list's order, and so do the lines' first rules.
spec fn has_each_once(lines: [Line], rules: [Rule], count: Int) -> Bool {
  opaque
  count <= rules.size
    and (every at in 0..count { times_shown(lines, at) == 1 })
    and (every line in lines {
      line.rules.size > 0
        and (every at in line.rules { at < count and rules[at].then.label == line.label })
        and every next in 1..line.rules.size { line.rules[next - 1] < line.rules[next] }
    })
    and every next in 1..lines.size { lines[next - 1].rules[0] < lines[next].rules[0] }
}

spec fn times_shown(lines: [Line], at: Int) -> Int {
  lines.sum(line => line.rules.count(each => each == at))
}

// Whether the lines' totals come to those of the first `count` rules.
spec fn adds_up(lines: [Line], rules: [Rule], count: Int) -> Bool {
  opaque
  0 <= count <= rules.size
    and lines.sum(line => line.records) == rules[..count].sum(rule => rule.then.caught.size)
    and lines.sum(line => line.mistakes) == rules[..count].sum(rule => rule.then.mistakes)
    and lines.sum(line => line.cost) == rules[..count].sum(rule => rule.then.exact_cost())
    and every line in lines { line.sums_its_rules(rules) }
}

spec fn Line.sums_its_rules(self, rules: [Rule]) -> Bool {
  @records == @rules.sum(at => if at < rules.size { rules[at].then.caught.size } else { 0 })
    and @mistakes == @rules.sum(at => if at < rules.size { rules[at].then.mistakes } else { 0 })
    and @cost == @rules.sum(at => if at < rules.size { rules[at].then.exact_cost() } else { 0 })
}

// Whether no rule matches a record of an earlier rule that's now below it.
spec fn takes_no_record(lines: [Line], rules: [Rule], records: [Record]) -> Bool {
  opaque
  every place, line in lines {
    every below in place + 1..lines.size {
      every at in line.rules { not overlaps(at, lines[below], rules, records) }
    }
  }
}

// Whether a rule is only below a line with its label if moving up to it would take a record.
spec fn shares_where_it_can(lines: [Line], rules: [Rule], records: [Record]) -> Bool {
  opaque
  every place, line in lines {
    every above in 0..place {
      every at in line.rules {
        if lines[above].label == line.label {
          any passed in above + 1..lines.size { overlaps(at, lines[passed], rules, records) }
        }
      }
    }
  }
}

spec fn is_last_overlap(
  last: Int,
  lines: [Line],
  at: Int,
  rules: [Rule],
  records: [Record],
) -> Bool {
  opaque
  (last == 0 or (0 < last < lines.size and overlaps(at, lines[last], rules, records)))
    and every below in last + 1..lines.size { not overlaps(at, lines[below], rules, records) }
}

// Whether the rule `at` matches a record of some earlier rule on this line.
spec fn overlaps(at: Int, line: Line, rules: [Rule], records: [Record]) -> Bool {
  any earlier in line.rules {
    earlier < at < rules.size
      and any_holds(rules[earlier].then.caught, records, rules[at].condition)
  }
}

spec fn any_holds(positions: [Size], records: [Record], condition: Int) -> Bool {
  any at in positions { at < records.size and holds(records[at].answers, condition) }
}
