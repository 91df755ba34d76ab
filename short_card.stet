// Decides which rules share a line of the short card.
//
// A rule that joins an earlier line is asked ahead of the rules that it passes. If it matched one
// of their records, the card wouldn't give the counts that it shows, so it never moves that far.

import ./dataset { Dataset }
import ./scoring { Rule }

// The rules that share a line, as ascending positions in the list, and their totals.
pub data Line {
  label: Text,
  rules: List<Size> = [],
  records: Size = 0,
  mistakes: Size = 0,
  cost: Int = 0,
}

// Returns the short card's lines, apart from the "else". Each rule joins the first line with its
// label where it would take no record from a line below, or else starts a new one.
pub fn by_label(rules: [Rule], data: Dataset) -> List<Line> {
  var lines = List<Line>()

  // For each rule that's still to be placed, the last line that has a record which it matches.
  var last_overlap = List.filled(rules.size, Size(0))
  for at, rule in rules {
    place = first_with_label(lines, rule.then.label, last_overlap[at])
    if place == lines.size { lines.push(Line { label: rule.then.label }) }
    lines[place].add(at, rule)

    // No rule passes the top line, so its records needn't be read.
    if place == 0 { continue }

    is_held = held_by_any(rule.then.caught, data)
    for later in at + 1..rules.size {
      if is_held[rules[later].condition] { last_overlap[later] = max(last_overlap[later], place) }
    }
  }

  lines
}

// For each condition, whether any of these records answers yes. Reading all of a record's answers
// is vectorized, and so is several times faster than picking out those that the rules ask for.
fn held_by_any(caught: [Size], data: Dataset) -> List<Bool> {
  var is_held = List.filled(data.conditions.size, false)
  for position in caught {
    answers = data.records[position].answers
    for condition in 0..answers.size { is_held[condition] |= answers[condition] }
  }

  is_held
}

// Returns `lines.size` if no line from `start` on has this label.
fn first_with_label(lines: [Line], label: Str, start: Size) -> Size {
  for place in start..lines.size {
    if lines[place].label == label { return place }
  }

  lines.size
}

fn Line.add(edit self, at: Size, rule: Rule) {
  @rules.push(at)
  @records += rule.then.caught.size
  @mistakes += rule.then.mistakes
  @cost += rule.then.cost()
}
