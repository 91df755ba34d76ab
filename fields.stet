// Finds the *fields*: stretches of neighboring conditions where no record answers yes twice.

part proofs/fields

import ./by_hand { are_apart, holds, is_field }
import ./dataset { Dataset, Record }
import ./tally { Tally }

// For each condition, the position just after the last earlier one that shares a record with it, or
// 0 if none does. A field that has this condition can't start any earlier than that.
pub fn earliest_starts(data: Dataset) -> List<Size> {
  claim describe(result, data)

  var starts = List.filled(data.conditions.size, Size(0))

  // It's common for a few records to show that every condition overlaps the one before it.
  latest = List.filled_by(data.conditions.size, condition => Size(condition))
  for done, record in data.records {
    invariant starts.size == data.conditions.size and are_earliest(starts, data.records)
    invariant every b, start in starts {
      every a in start..b { are_apart(data.records[..done], a, b) }
    }

    if starts == latest { break }

    spec before = starts
    var after_last_yes: Size = 0
    for condition, is_yes in record.answers {
      invariant after_last_yes <= condition
        and (after_last_yes == 0 or holds(record.answers, after_last_yes - 1))
      invariant every a in after_last_yes..condition { not holds(record.answers, a) }
      invariant every b, start in starts { before[b] <= start }
      invariant every b in 0..condition {
        every a in starts[b]..b { not (holds(record.answers, a) and holds(record.answers, b)) }
      }

      if is_yes {
        starts[condition] = max(starts[condition], after_last_yes)
        after_last_yes = condition + 1
      }
    }
  }

  starts
}

// The claims are written in these terms, which are never compiled.

pub spec fn describe(starts: [Size], data: Dataset) -> Bool {
  starts.size == data.conditions.size
    and are_earliest(starts, data.records)
    and every b, start in starts {
      every a in start..b { are_apart(data.records, a, b) }
    }
}

// Whether no start could be earlier, since the condition just before it overlaps.
pub spec fn are_earliest(starts: [Size], records: [Record]) -> Bool {
  every b, start in starts {
    start <= b and (start == 0 or not are_apart(records, start - 1, b))
  }
}

// Whether no condition overlaps any from its start up to itself.
pub spec fn keep_apart(starts: [Size], tallies: [Tally]) -> Bool {
  opaque
  every b, start in starts {
    start <= b and every a in start..b { tally.are_apart(tallies, a, b) }
  }
}

// Whether the starts say that `start..end` is a field.
pub spec fn allows(starts: [Size], start: Int, end: Int) -> Bool {
  0 <= start <= end <= starts.size and every condition in start..end { starts[condition] <= start }
}
