// Why the earliest starts tell which stretches are fields.

part of fields

pub proof fn allows_every_field(starts: [Size], records: [Record], start: Int, end: Int) {
  require are_earliest(starts, records),
    0 <= start <= end <= starts.size,
    is_field(records, start, end)
  claim allows(starts, start, end)
}

pub proof fn allows_only_fields(starts: [Size], tallies: [Tally], start: Int, end: Int) {
  require keep_apart(starts, tallies), allows(starts, start, end)
  claim tally.is_field(tallies, start, end)
}
