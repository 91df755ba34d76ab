// Datasets for the tests.

import ./dataset { Dataset, Record }

// Reads records such as "wet:10 dry:01", which have a digit for each condition. The conditions are
// named a, b, c and so on.
pub fn parse(text: Str) -> Dataset {
  dataset_of(text.words().map(word => {
    (label, digits) = word.cut(':')
    Record { label, answers: (digits else "").bytes.map(digit => digit == '1') }
  }))
}

pub fn dataset_of(take records: List<Record>) -> Dataset {
  names = List.filled_by(records[0].answers.size, at => "{Char(u8('a' + at))}")
  Dataset.new(names, records) catch e { panic("a sample is invalid: {e}") }
}
