// Runs the package on large inputs: many records, many conditions, and many labels.

import random
import rulelist { Dataset, Outcome, Record }

// The labels follow a list of the first five conditions, apart from one record in ten.
fn planted(records: Size, conditions: Size, labels: Size) -> Dataset {
  var rng = random.new(1)
  Dataset.new(
    List.filled_by(conditions, at => "c{at}"),
    List.filled_by(records, _ => {
      answers = List.filled_by(conditions, _ => rng.below(4) == 0)
      line = answers[..5].find(true) else 5
      Record { label: "{if rng.below(10) == 0 { rng.below(labels) } else { line }}", answers }
    }),
  ) catch e {
    panic("the made-up records are invalid: {e}")
  }
}

fn find_planted(records: Size, conditions: Size, labels: Size, penalty: Size) -> Outcome {
  data = planted(records, conditions, labels)
  start = Clock.monotonic_micros()
  outcome = rulelist.find(data, rulelist.Score(penalty))
  millis = (Clock.monotonic_micros() - start) / 1000
  Console.print("{records} records, {conditions} conditions, {labels} labels: {millis} ms")
  Console.print("{outcome}\n")
  if outcome.list.rules.map(rule => rule.condition) != [0, 1, 2, 3, 4] {
    panic("the planted list wasn't found")
  }

  outcome
}

fn main() {
  if not find_planted(1_000_000, 30, 6, 5000).is_optimal() { panic("the gap wasn't closed") }
  if not find_planted(100_000, 20, 1000, 500).is_optimal() { panic("the gap wasn't closed") }

  // This one uses up its tries with the gap still open.
  _ = find_planted(10_000, 1000, 6, 20)
}
