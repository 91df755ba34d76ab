// Checks that a search starts in seconds with thousands of suppliers, many labels and costs.

import random
import rulelist { Dataset, Outcome, Penalty, Record }

fn dataset_of(take records: List<Record>) -> Dataset {
  Dataset.new(List.filled_by(records[0].answers.size, at => "c{at}"), records) catch e {
    panic("the made-up records are invalid: {e}")
  }
}

// Each of 2,000 suppliers has 10 invoices, all with the same one of 100 labels.
fn invoices(asks_weekend: Bool) -> Dataset {
  dataset_of(List.filled_by(20_000, at => {
    supplier = at / 10
    var answers = List.filled_by(2000, each => each == supplier)
    if asks_weekend { answers.push(at % 2 == 1) }
    Record { label: "L{supplier % 100}", answers, cost: 1 + at * 7919 % 100_000 }
  }))
}

// Each of 5,000 suppliers has 40 claims. "No receipt" comes after the suppliers, and then 20 flags.
fn claims() -> Dataset {
  var rng = random.new(1)
  dataset_of(List.filled_by(200_000, at => {
    var answers = List.filled(5021, false)
    answers[at / 40] = true
    answers[5000] = at % 40 < 2
    for flag in 5001..5021 { answers[flag] = rng.below(2) == 0 }
    (label, cost) = if at % 40 < 4 { ("review", 100) } else { ("pay", 25) }
    Record { label, answers, cost }
  }))
}

fn start_within(limit: Duration, data: Dataset, penalty: Penalty) -> Outcome {
  start = Clock.monotonic()
  outcome = rulelist.find(data, penalty, tries: 0)
  taken = Clock.monotonic() - start
  Console.print("{outcome.list.rules.size} rules, score {outcome.list.score}: {taken}")
  if taken > limit { panic("it should take at most {limit}") }
  outcome
}

fn main() {
  plain = start_within(10s, invoices(asks_weekend: false), 1000)
  if plain.list.rules.size != 1980
      or not "{plain}".ends_with("\n0 mistakes, cost 0, score 1,980,000, optimal") {
    panic("the suppliers' list is wrong")
  }

  if start_within(20s, invoices(asks_weekend: true), 1000).list.score > 1_980_000 {
    panic("the weekend made the list worse")
  }

  // Most of this is reading a billion answers, so the limit leaves room for a slower machine.
  list = start_within(30s, claims(), 50).list
  expected = """
    if c5000 then review (10,000 records, 0 mistakes, cost 0)
    else pay (190,000 records, 10,000 mistakes, cost 1,000,000)
    """
  if "{list}" != expected or list.score != 1_000_050 { panic("the list of one rule is wrong") }
}
