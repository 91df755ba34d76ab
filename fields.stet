// Finds the *fields*: stretches of neighboring conditions where no record answers yes twice.

import ./dataset { Dataset }

// For each condition, the earliest start of a stretch in which no earlier condition shares a record
// with it. So a stretch is a field if none of its conditions has an earliest start beyond its own.
pub fn earliest_starts(data: Dataset) -> List<Size> {
  var starts = List.filled(data.conditions.size, Size(0))

  // It's common for a few records to show that every condition overlaps the one before it.
  latest = List.filled_by(data.conditions.size, condition => Size(condition))
  for record in data.records {
    if starts == latest { break }

    var after_last_yes: Size = 0
    for condition, is_yes in record.answers {
      if is_yes {
        starts[condition] = max(starts[condition], after_last_yes)
        after_last_yes = condition + 1
      }
    }
  }

  starts
}
