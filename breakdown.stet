// Adds up a list's mistakes by the label that each record really has, which tells misses from false
// alarms.

import ./dataset { Record }

// How many records have this label, how many of those the list gets wrong, and what that costs.
pub data LabelEntry { label: Text, records: Size, mistakes: Size, cost: Size }

// Returns an entry for each label, in sorted order. `is_wrong` says which records are mistakes.
pub fn entries_for(records: [Record], is_wrong: [Bool]) -> List<LabelEntry> {
  require is_wrong.size == records.size
  claim is_breakdown(result, records, is_wrong)

  var entries = Map<Str, LabelEntry>()
  for at, record in records {
    invariant every seen in 0..at { entries.has(records[seen].label) }
    invariant every label, entry in entries {
      entry.label == label and entry.adds_up(records, is_wrong, at)
    }

    edit entry = entries.get_or_insert_by(record.label, () => {
      LabelEntry { label: record.label, records: 0, mistakes: 0, cost: 0 }
    })

    entry.records += 1
    if is_wrong[at] {
      entry.mistakes += 1
      entry.cost += record.cost
    }
  }

  var sorted = entries.values()
  sorted.sort_with((a, b) => a.label < b.label)
  sorted
}

// The claims are written in these terms, which are never compiled.

// Whether the entries are for just the records' labels, once each and in order, and are all right.
pub spec fn is_breakdown(entries: [LabelEntry], records: [Record], is_wrong: [Bool]) -> Bool {
  (every record in records {
    any entry in entries { entry.label == record.label }
  })
    and (every at in 1..entries.size { entries[at - 1].label < entries[at].label })
    and every entry in entries { entry.adds_up(records, is_wrong, records.size) }
}

// Whether the entry is right about the first `count` records, of which some have its label.
spec fn LabelEntry.adds_up(self, records: [Record], is_wrong: [Bool], count: Int) -> Bool {
  if count < 0 or count > records.size or is_wrong.size != records.size { return false }

  positions = range_list(0, count)
  @records > 0
    and @records == positions.count(at => records[at].label == @label)
    and @mistakes == positions.count(at => records[at].label == @label and is_wrong[at])
    and @cost == positions.sum(at => {
      if records[at].label == @label and is_wrong[at] { records[at].cost } else { 0 }
    })
}
