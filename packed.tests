import random
import ./samples
import ./scoring

test "records with the same answers and different labels have an unavoidable cost" {
  expect Packed.new(samples.parse("x:1 y:0")).unavoidable == 0
  expect Packed.new(samples.parse("x:1 x:1 y:1 z:1 y:0 z:0")).unavoidable == 3
}

test "a rule can't save anything in a group whose labels are tied" {
  packed = Packed.new(samples.parse("x:1 y:1 x:1 y:1 x:0"))
  trial = packed.try_rule(packed.remaining_after([]), 0)
  expect trial == Trial { most_saved: 0, excess: 0, else_excess: 0 }
}

test "many records with the same answers take few bits" {
  records = List.filled_by(3000, at => Record { label: "{at % 3 / 2}", answers: [at % 3 == 0] })
  expect Packed.new(samples.dataset_of(records)).matrix.every_bit.size <= 10
}

type Labels = Int where 1 <= it <= 4
type Condition = Int where 0 <= it < 10

// Ten conditions give enough groups to fill several words.
test "the bits give a list's mistakes the cost that the records do" (
  seed: u64,
  size: u8,
  labels: Labels,
  order: List<Condition>,
) {
  data = samples.random_dataset(seed, 1 + 2 * Int(size), 10, labels)
  packed = Packed.new(data)
  var remaining = packed.remaining_after([]), excess = 0
  for at, condition in order.first_items(6) {
    trial = packed.try_rule(remaining, condition)
    remaining = packed.without(remaining, condition)
    excess += trial.excess

    prefix: List<Size> = order[..=at].map(each => Size(each))
    afresh = packed.remaining_after(prefix)
    expect remaining.bits == afresh.bits and remaining.weights == afresh.weights
    expect remaining.else_excess() == trial.else_excess
    expect packed.unavoidable + excess + trial.else_excess == scoring.fit(data, prefix, 0).cost
  }
}

// Suppliers catch few records and flags many, so both ways of updating the weights are used.
test "trials that are kept up to date are the ones that trying each rule would give" (seed: u64) {
  data = samples.with_costs(samples.supplier_problem(seed, 40, 3, flags: 3), seed).data
  packed = Packed.new(data)
  var trials = packed.trials_after(packed.remaining_after([])), rng = random.new(seed)
  for _ in 0..12 {
    trials = packed.trials_without(trials, rng.below(43))
    for condition in 0..43 {
      expect packed.trial_of(trials, condition) == packed.try_rule(trials.remaining, condition)
    }
  }
}
