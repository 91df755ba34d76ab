// Datasets for the tests.

import random
import ./dataset { Cost, Dataset, Record }
import ./scoring { Penalty }

// Reads records such as "wet:10 dry:01", which have a digit for each condition. The conditions are
// named a to z, and then c26, c27 and so on. A record may end with its cost, as in "wet:10$25".
pub fn parse(text: Str) -> Dataset {
  dataset_of(text.words().map(word => {
    (rest, amount) = word.cut('$')
    (label, digits) = rest.cut(':')
    var record = Record { label, answers: (digits else "").bytes.map(digit => digit == '1') }
    if amount is some(cost) { record.cost = cost.to_int() else panic("a cost is a number") }
    record
  }))
}

// The same with named conditions, where each record comes with how many of it there are.
pub fn named(conditions: List<Text>, counts: [(Size, Text)]) -> Dataset {
  words = counts.map(((count, record)) => "{record} ".repeat(count))
  valid_dataset(conditions, parse(words.join("")).records)
}

pub fn dataset_of(take records: List<Record>) -> Dataset {
  names = List.filled_by(records[0].answers.size, at => {
    if at < 26 { "{Char(u8('a' + at))}" } else { "c{at}" }
  })

  valid_dataset(names, records)
}

fn valid_dataset(take conditions: List<Text>, take records: List<Record>) -> Dataset {
  Dataset.new(conditions, records) catch e { panic("a sample is invalid: {e}") }
}

// Makes up records from a seed. With few conditions, many records have the same answers. The labels
// follow a hidden list, apart from some noise, so that rules are worth having.
pub fn random_dataset(seed: u64, records: Size, conditions: Size, labels: Size) -> Dataset {
  var rng = random.new(seed)
  percents = List.filled_by(conditions, _ => 5 + rng.below(60))
  hidden_labels = List.filled_by(conditions + 1, _ => rng.below(labels))
  noise_percent = rng.below(60)
  dataset_of(List.filled_by(records, _ => {
    answers = percents.map(percent => rng.below(100) < percent)
    is_noise = rng.below(100) < noise_percent
    line = answers.find(true) else conditions
    Record { label: "{if is_noise { rng.below(labels) } else { hidden_labels[line] }}", answers }
  }))
}

pub data Problem { data: Dataset, penalty: Penalty }

// Most of these are simple fractions, so that lists often tie.
const penalties: List<Penalty> = [0, 0, 0.000001, 0.25, 0.5, 0.999999, 1, 1, 1.5, 2, 7]

// Makes up a problem of at most this size.
pub fn small_problem(seed: u64, records: Size = 80, conditions: Size = 5) -> Problem {
  var rng = random.new(seed)
  Problem {
    data: random_dataset(
      seed +% 1,
      1 + rng.below(records),
      1 + rng.below(conditions),
      2 + rng.below(3),
    ),
    penalty: penalties[rng.below(penalties.size)],
  }
}

// Gives a problem's records costs from 0 up to a limit, and scales its penalty to suit. The small
// limits make many ties and free records, and the largest takes the total near to a trillion.
pub fn with_costs(problem: Problem, seed: u64) -> Problem {
  var rng = random.new(seed +% 2)
  limits = [1, 2, 5, 1000, 10_000_000, 1_000_000_000_000 / problem.data.records.size]
  limit = limits[rng.below(limits.size)]
  records = problem.data.records.map(record => Record { ..record, cost: rng.below(limit + 1) })
  Problem { data: dataset_of(records), penalty: problem.penalty * limit.ceil_div(2) }
}

// Spreads a problem's conditions over `width` positions, each in a run of copies. A copy catches
// nothing that its original doesn't, so the best score stays the same.
pub fn repeated(problem: Problem, width: Size) -> Problem {
  records = problem.data.records.map(record => {
    answers = List.filled_by(width, at => record.answers[at * record.answers.size / width])
    Record { ..record, answers }
  })

  Problem { data: dataset_of(records), penalty: problem.penalty }
}

// Adds "not A" for each condition, and then "A and B" for each two of all those, as a user would.
// So n conditions become 2n² + n.
pub fn combined(data: Dataset) -> Dataset {
  dataset_of(data.records.map(record => {
    simple = record.answers + record.answers.map(answer => not answer)
    var answers = copy simple
    for at, a in simple {
      for b in simple[..at] { answers.push(a and b) }
    }

    Record { ..record, answers }
  }))
}

// How a dataset's conditions are related, which decides where a search spends its time.
pub type Shape =
  // Each holds for a quarter of the records. Lists are short, and prefixes seldom repeat.
  | independent
  // Each holds for a few records, like a word in a note. Lists are long.
  | rare
  // Just one holds for each record, like its supplier, apart from a flag that keeps the gap open.
  // Lists are long, and their order is nearly free.
  | categories
  // Each says that one of two numbers is over a limit. Most prefixes repeat an earlier one.
  | thresholds
  // Each is a copy of one of twelve. Nearly all prefixes repeat an earlier one.
  | copies

pub fn shaped_dataset(shape: Shape, records: Size, conditions: Size) -> Dataset {
  var rng = random.new(1)
  dataset_of(List.filled_by(records, _ => {
    (x, y, bits) = (rng.below(conditions), rng.below(conditions), rng.below(1 << 12))
    answers = List.filled_by(conditions, at => match shape {
      :independent => rng.below(4) == 0
      :rare => rng.below(conditions) < 3
      :categories => at == x or (at == 0 and y % 10 == 0)
      :thresholds => at < if at % 2 == 0 { x } else { y }
      :copies => (bits >> (at % 12)) & 1 == 1
    })

    Record { label: "{rng.below(3)}", answers }
  }))
}

// The same answers, with costs from 1 to `max_cost`. A label mostly follows from the answers, so
// that lists are long.
pub fn long_list_dataset(
  shape: Shape,
  records: Size,
  conditions: Size,
  labels: Size,
  max_cost: Size,
) -> Dataset {
  var rng = random.new(2)
  dataset_of(shaped_dataset(shape, records, conditions).records.map(record => {
    usual = (record.answers.find(true) else 0) + record.answers.count(answer => answer)
    label = "{if rng.below(10) == 0 { rng.below(labels) } else { usual % labels }}"
    Record { label, answers: record.answers, cost: 1 + rng.below(max_cost) }
  }))
}

// `count` suppliers, each of which has this many claims labeled "review" and "pay", at these costs.
// Its claims with no receipt are labeled "return", and cost 1.
pub data Suppliers {
  count: Size,
  review: Size = 0,
  pay: Size = 0,
  no_receipt: Size = 0,
  review_cost: Cost = 1,
  pay_cost: Cost = 1,
}

// The conditions are "S1", "S2" and so on, and then "no receipt" if any claim has none.
pub fn supplier_dataset(kinds: [Suppliers]) -> Dataset {
  suppliers = kinds.flat_map(kind => List.filled(kind.count, kind))
  asks_receipt = kinds.any(kind => kind.no_receipt > 0)
  var records = List<Record>()
  for at, supplier in suppliers {
    claims = [
      ("review", supplier.review, supplier.review_cost),
      ("pay", supplier.pay, supplier.pay_cost),
      ("return", supplier.no_receipt, 1),
    ]

    for (label, count, cost) in claims {
      var answers = List.filled_by(suppliers.size, condition => condition == at)
      if asks_receipt { answers.push(label == "return") }
      records.grow_by(count, Record { label, answers, cost })
    }
  }

  var conditions = List.filled_by(suppliers.size, at => "S{at + 1}")
  if asks_receipt { conditions.push("no receipt") }
  valid_dataset(conditions, records)
}

// Makes up claims with a condition for each supplier, and then some flags that overlap those. The
// suppliers of some labels are larger, and some have no claims. Some claims may have no supplier.
pub fn supplier_problem(seed: u64, suppliers: Size, labels: Size, flags: Size = 0) -> Problem {
  var rng = random.new(seed), records = List<Record>()
  size_by_label = List.filled_by(labels, _ => 4 << rng.below(4))
  while records.is_empty() {
    for supplier in 0..=suppliers {
      usual_label = min(rng.below(labels), rng.below(labels))
      noise_percent = rng.below(60)
      for _ in 0..rng.below(size_by_label[usual_label]) {
        answers = List.filled_by(suppliers, at => at == supplier)
        raised = List.filled_by(flags, _ => rng.below(10) == 0)
        is_noise = rng.below(100) < noise_percent
        label = if is_noise {
          rng.below(labels)
        } else {
          (raised.find(true) else usual_label) % labels
        }

        records.push(Record { label: "{label}", answers: answers + raised })
      }
    }
  }

  Problem { data: dataset_of(records), penalty: penalties[rng.below(penalties.size)] }
}

// Makes up claims with a field of suppliers, and puts other conditions before and after it. Some
// are common, and some are so rare that they may join a field or make two that overlap.
pub fn field_problem(seed: u64, suppliers: Size, labels: Size) -> Problem {
  problem = supplier_problem(seed, suppliers, labels)
  var rng = random.new(seed +% 3)
  percents = List.filled_by(1 + rng.below(6), _ => [1, 3, 50, 90][rng.below(4)])
  before = rng.below(percents.size + 1)
  records = problem.data.records.map(record => {
    others = percents.map(percent => rng.below(100) < percent)
    Record { ..record, answers: others[..before] + record.answers + others[before..] }
  })

  Problem { data: dataset_of(records), penalty: problem.penalty }
}
