// Runs the package on large inputs: many records, many conditions, many labels and large costs.

import random
import rulelist { Dataset, Outcome, Record }

// The labels follow a list of the first five conditions, apart from one record in ten.
fn planted(records: Size, conditions: Size, labels: Size, max_cost: Size) -> Dataset {
  var rng = random.new(1), cost_rng = random.new(2)
  Dataset.new(
    List.filled_by(conditions, at => "c{at}"),
    List.filled_by(records, _ => {
      answers = List.filled_by(conditions, _ => rng.below(4) == 0)
      line = answers[..5].find(true) else 5
      label = "{if rng.below(10) == 0 { rng.below(labels) } else { line }}"
      Record { label, answers, cost: 1 + cost_rng.below(max_cost) }
    }),
  ) catch e {
    panic("the made-up records are invalid: {e}")
  }
}

fn find_planted(
  records: Size,
  conditions: Size,
  labels: Size,
  penalty: Size,
  max_cost: Size = 1,
) -> Outcome {
  data = planted(records, conditions, labels, max_cost)
  start = Clock.monotonic_micros()
  outcome = rulelist.find(data, rulelist.Score(penalty))
  millis = (Clock.monotonic_micros() - start) / 1000
  Console.print("{records} records, {conditions} conditions, {labels} labels: {millis} ms")
  Console.print("{outcome}\n")
  if outcome.list.rules.map(rule => rule.condition) != [0, 1, 2, 3, 4] {
    panic("the planted list wasn't found")
  }

  outcome
}

// Each supplier's claims have one of three labels, and the "else" takes one of those.
fn print_short_card(records: Size, suppliers: Size) {
  data = Dataset.new(
    List.filled_by(suppliers, at => "S{at}"),
    List.filled_by(records, at => {
      supplier = at % suppliers
      Record {
        label: "{supplier % 3}",
        answers: List.filled_by(suppliers, each => each == supplier),
      }
    }),
  ) catch e {
    panic("the made-up records are invalid: {e}")
  }

  outcome = rulelist.find(data, 1, tries: 0)
  card = outcome.short_card()
  Console.print(card)
  if card.lines().size != 4 or card.count("S") != outcome.list.rules.size {
    panic("the rules aren't on two lines")
  }
}

fn main() {
  if not find_planted(1_000_000, 30, 6, 5000).is_optimal() { panic("the gap wasn't closed") }
  if not find_planted(100_000, 20, 1000, 500).is_optimal() { panic("the gap wasn't closed") }

  // This one uses up its tries with the gap still open.
  _ = find_planted(10_000, 1000, 6, 20)

  // Nearly all of these costs are different, and the second lot add up to just under a trillion.
  _ = find_planted(10_000, 200, 6, 100_000_000, max_cost: 10_000_000)
  dearest = find_planted(1_000_000, 30, 6, 5_000_000_000, max_cost: 1_990_000)
  if not dearest.is_optimal() { panic("the gap wasn't closed") }

  print_short_card(1_000_000, 200)
  print_short_card(10_000, 2000)
}
