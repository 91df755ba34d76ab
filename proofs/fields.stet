// Why the earliest starts tell which stretches are fields.

part of fields

pub proof fn allows_every_field(starts: [Size], records: [Record], start: Int, end: Int) {
  require are_earliest(starts, records),
    0 <= start <= end <= starts.size,
    is_field(records, start, end)
  claim allows(starts, start, end)
}

pub proof fn allows_only_fields(starts: [Size], tallies: [Tally], start: Int, end: Int) {
  require keep_apart(starts, tallies), allows(starts, start, end)
  claim tally.is_field(tallies, start, end)

  prove every each in tallies {
    every b in start..end {
      every a in start..b { not (holds(each.answers, a) and holds(each.answers, b)) }
    }
  } by {
    prove tally.are_apart(tallies, a, b)
  }
}

pub proof fn say_if_exclusive(starts: [Size], data: Dataset) {
  require describe(starts, data)
  claim are_exclusive(data.records) == every start in starts { start == 0 }

  if every start in starts { start == 0 } {
    prove every record in data.records {
      every b in 0..starts.size {
        every a in 0..b { not (holds(record.answers, a) and holds(record.answers, b)) }
      }
    } by {
      prove are_apart(data.records, a, b)
    }
  }
}
