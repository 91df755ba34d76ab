// The datasets and checks that tests of more than one subject use.

import rulelist { Branch, Cost, Dataset, Outcome, Penalty, Record, Rule, find }
import ../samples { Suppliers }

pub fn small_and_large_claims() -> Dataset {
  samples.named(
    ["over $500"],
    [(2, "review:1$900"), (8, "pay:1$25"), (1, "review:0$60"), (89, "pay:0$25")],
  )
}

// The same claims, with no costs or with a cost of 1 given for each.
pub fn claims_that_cost_1(is_given: Bool) -> Dataset {
  data = small_and_large_claims()
  Dataset.new(data.conditions, data.records.map(record => {
    if is_given {
      Record { ..record, cost: 1 }
    } else {
      Record { label: record.label, answers: record.answers }
    }
  }))
}

// The records of README.md's Acme, Bolt and Crane, under any names.
pub fn three_suppliers(names: List<Text> = ["Acme", "Bolt", "Crane"]) -> Dataset {
  samples.named(names, [
    (9, "review:100"),
    (7, "return:010"),
    (5, "review:001"),
    (2, "pay:001"),
    (30, "pay:000"),
  ])
}

// The first 7 of these 50 suppliers have a few bad claims that are dear.
pub fn suppliers_with_costs() -> Dataset {
  samples.supplier_dataset([
    Suppliers { count: 7, review: 3, pay: 97, review_cost: 2000, pay_cost: 25 },
    Suppliers { count: 43, review: 3, pay: 97, review_cost: 100, pay_cost: 25 },
  ])
}

// Two claims have no receipt and are also over $500, and these are their costs.
pub fn overlapping_claims(to_return: Cost, to_review: Cost) -> Dataset {
  samples.named(
    ["no receipt", "over $500"],
    [
      (3, "return:10$10"),
      (3, "review:01$10"),
      (5, "pay:00$10"),
      (1, "return:11${to_return}"),
      (1, "review:11${to_review}"),
    ],
  )
}

// The list made by hand reviews the 40 in the middle. The best one pays the other 20.
pub fn sixty_suppliers(no_receipt: Size = 0) -> Dataset {
  samples.supplier_dataset([
    Suppliers { count: 10, pay: 300, no_receipt },
    Suppliers { count: 40, review: 50, no_receipt },
    Suppliers { count: 10, pay: 20, no_receipt },
  ])
}

pub fn bad_and_good_suppliers(bad: Size, good: Size, no_receipt: Size = 0) -> Dataset {
  samples.supplier_dataset([
    Suppliers { count: bad, review: 80, pay: 20, no_receipt },
    Suppliers { count: good, review: 3, pay: 97, no_receipt },
  ])
}

pub fn find_at_once_or_by_default(data: Dataset, penalty: Penalty) -> Outcome {
  if each(true, false) { find(data, penalty, tries: 0) } else { find(data, penalty) }
}

pub fn expect_branch(branch: Branch, label: Str, records: Size, mistakes: Size) {
  expect branch.label == label and branch.caught.size == records and branch.mistakes == mistakes
}

pub fn expect_a_review_of_each(bad: Size, rules: [Rule]) {
  expect rules.map(rule => rule.condition).sorted() == List.filled_by(bad, at => Size(at))
  for rule in rules { expect_branch(rule.then, "review", 100, 20) }
}

pub fn expect_the_twenty_paid(rules: [Rule], otherwise: Branch) {
  names = sixty_suppliers().conditions
  expect rules.map(rule => rule.name).sorted() == (names[..10] + names[50..]).sorted()
  expect rules.all(rule => rule.then.label == "pay")
  expect_branch(otherwise, "review", 2000, 0)
}
