// Decides which rules share a line of the short card.
//
// A rule that joins an earlier line is asked ahead of the rules that it passes. If it matched one
// of their records, the card wouldn't give the counts that it shows, so it never moves that far.

part proofs/short_card

import ./by_hand { holds }
import ./dataset { Dataset, Record }
import ./scoring { Rule }

// The rules that share a line, as ascending positions in the list, and their totals.
pub data Line {
  label: Text,
  rules: List<Size> = [],
  records: Size = 0,
  mistakes: Size = 0,
  cost: Int = 0,
}

// Returns the short card's lines, apart from the "else". Each rule joins the first line with its
// label where it would take no record from a line below, or else starts a new one.
pub fn lines_for(rules: [Rule], data: Dataset) -> List<Line> {
  claim is_card(result, rules, data.records)

  var lines = List<Line>()

  // Where each rule that's still to be placed would go as things stand. `lines.size` is a new line.
  var places = List.filled(rules.size, Size(0))
  for at, rule in rules {
    // The lines are always a true card for the rules that have been placed.
    invariant has_each_once(lines, rules, at)
    invariant adds_up(lines, rules, at)
    invariant takes_no_record(lines, rules, data.records)
    invariant shares_where_it_can(lines, rules, data.records)
    invariant every later in at..rules.size {
      is_its_place(places[later], lines, later, rules, data.records)
    }

    spec before = lines
    place = places[at]
    prove place == lines.size or (place < lines.size and lines[place].label == rule.then.label)
    if place == lines.size { lines.push(Line { label: rule.then.label }) }
    lines[place].add(at, rule)
    proof still_has_each_once(before, lines, place, rules, at)
    proof still_adds_up(before, lines, place, rules, at)
    proof still_moves_just_what_it_can(before, lines, place, rules, at, data.records)

    // Reading the records is the slow part, so it's only done for rules that would pass them.
    is_passed = places[at + 1..].any(other => other < place)
    samples = if is_passed { without_repeats(rule.then.caught, data) } else { [] }
    for later in at + 1..rules.size {
      invariant every other in at + 1..later {
        is_its_place(places[other], lines, other, rules, data.records)
      }

      is_stopped = places[later] < place and any_answers_yes(samples, data, rules[later].condition)
      start = if is_stopped { place } else { places[later] }
      next = first_with_label(lines, rules[later].then.label, start)
      proof is_its_next_place(
        before,
        lines,
        place,
        rules,
        at,
        data.records,
        later,
        places[later],
        next,
      )
      places[later] = next
    }
  }

  lines
}

// Leaves out the records that answer just as the first one does. For a supplier, that's often all.
fn without_repeats(caught: [Size], data: Dataset) -> List<Size> {
  claim every condition: Size {
    any_holds(result, data.records, condition) == any_holds(caught, data.records, condition)
  }

  first = caught.first() else return []
  caught.filter(at => at == first or data.records[at].answers != data.records[first].answers)
}

fn any_answers_yes(positions: [Size], data: Dataset, condition: Size) -> Bool {
  claim result == any_holds(positions, data.records, condition)

  positions.any(position => data.records[position].answers[condition])
}

// Returns `lines.size` if no line from `start` on has this label.
fn first_with_label(lines: [Line], label: Str, start: Size) -> Size {
  for place in start..lines.size {
    if lines[place].label == label { return place }
  }

  lines.size
}

fn Line.add(edit self, at: Size, rule: Rule) {
  @rules.push(at)
  @records += rule.then.caught.size
  @mistakes += rule.then.mistakes
  @cost += rule.then.cost()
}

// The claims are written in these terms, which are never compiled.

pub spec fn is_card(lines: [Line], rules: [Rule], records: [Record]) -> Bool {
  has_each_once(lines, rules, rules.size)
    and adds_up(lines, rules, rules.size)
    and takes_no_record(lines, rules, records)
    and shares_where_it_can(lines, rules, records)
}

pub spec fn Line.is_matched_by(self, answers: [Bool], rules: [Rule]) -> Bool {
  any at in @rules { at < rules.size and holds(answers, rules[at].condition) }
}

// Whether the lines have just the first `count` rules, once each and under their own labels. The
// rules on a line keep the list's order, and so do the lines' first rules.
spec fn has_each_once(lines: [Line], rules: [Rule], count: Int) -> Bool {
  opaque
  count <= rules.size
    and (every at in 0..count { times_shown(lines, at) == 1 })
    and (every line in lines {
      line.rules.size > 0
        and (every at in line.rules { at < count and rules[at].then.label == line.label })
        and every next in 1..line.rules.size { line.rules[next - 1] < line.rules[next] }
    })
    and every next in 1..lines.size { lines[next - 1].rules[0] < lines[next].rules[0] }
}

spec fn times_shown(lines: [Line], at: Int) -> Int {
  lines.sum(line => line.rules.count(each => each == at))
}

// Whether the lines' totals come to those of the first `count` rules.
spec fn adds_up(lines: [Line], rules: [Rule], count: Int) -> Bool {
  opaque
  0 <= count <= rules.size
    and lines.sum(line => line.records) == rules[..count].sum(rule => rule.then.caught.size)
    and lines.sum(line => line.mistakes) == rules[..count].sum(rule => rule.then.mistakes)
    and lines.sum(line => line.cost) == rules[..count].sum(rule => rule.then.exact_cost())
    and every line in lines { line.sums_its_rules(rules) }
}

spec fn Line.sums_its_rules(self, rules: [Rule]) -> Bool {
  @records == @rules.sum(at => if at < rules.size { rules[at].then.caught.size } else { 0 })
    and @mistakes == @rules.sum(at => if at < rules.size { rules[at].then.mistakes } else { 0 })
    and @cost == @rules.sum(at => if at < rules.size { rules[at].then.exact_cost() } else { 0 })
}

// Whether no rule matches a record of an earlier rule that's now below it.
spec fn takes_no_record(lines: [Line], rules: [Rule], records: [Record]) -> Bool {
  opaque
  every place, line in lines {
    every below in place + 1..lines.size {
      every at in line.rules { not overlaps(at, lines[below], rules, records) }
    }
  }
}

// Whether a rule is only below a line with its label if moving up to it would take a record.
spec fn shares_where_it_can(lines: [Line], rules: [Rule], records: [Record]) -> Bool {
  opaque
  every place, line in lines {
    every above in 0..place {
      every at in line.rules {
        if lines[above].label == line.label {
          any passed in above + 1..lines.size { overlaps(at, lines[passed], rules, records) }
        }
      }
    }
  }
}

// Whether this is the first line that the rule `at` could join, or a new one if there's none.
spec fn is_its_place(place: Int, lines: [Line], at: Int, rules: [Rule], records: [Record]) -> Bool {
  opaque
  0 <= place <= lines.size
    and 0 <= at < rules.size
    and (place == lines.size or lines[place].label == rules[at].then.label)
    and (every below in place + 1..lines.size { not overlaps(at, lines[below], rules, records) })
    and every above in 0..place {
      if lines[above].label == rules[at].then.label {
        any passed in above + 1..lines.size { overlaps(at, lines[passed], rules, records) }
      }
    }
}

// Whether the rule `at` matches a record of some earlier rule on this line.
spec fn overlaps(at: Int, line: Line, rules: [Rule], records: [Record]) -> Bool {
  any earlier in line.rules {
    earlier < at < rules.size
      and any_holds(rules[earlier].then.caught, records, rules[at].condition)
  }
}

spec fn any_holds(positions: [Size], records: [Record], condition: Int) -> Bool {
  any at in positions { at < records.size and holds(records[at].answers, condition) }
}
