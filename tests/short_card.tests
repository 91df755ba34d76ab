// The short card as a user sees it: rule 8 of NOTES.md, and which rules share a line.

import rulelist { Dataset, Record, find }
import ../model
import ../samples
import ./helpers { suppliers_with_costs, three_suppliers }

test "on the short card, rules with one label share the line of the first" {
  data = samples.named(
    ["Acme", "Bolt", "Crane", "Dart"],
    [
      (9, "review:1000"),
      (1, "pay:1000"),
      (7, "return:0100"),
      (5, "review:0010"),
      (2, "pay:0010"),
      (3, "return:0001"),
      (1, "pay:0001"),
      (30, "pay:0000"),
      (1, "review:0000"),
    ],
  )

  outcome = find(data, 1)
  expect outcome.list.rules.map(rule => rule.name) == data.conditions
  expect "{outcome}".lines().size == 6
  expect outcome.short_card() == """
    if Acme, or Crane then review (17 records, 3 mistakes)
    else if Bolt, or Dart then return (11 records, 1 mistake)
    else pay (31 records, 1 mistake)
    5 mistakes, score 9, optimal
    """
}

test "a shared line adds up its costs, and counts a record that matches twice once" {
  data = samples.named(
    ["over $500 and no receipt", "cash"],
    [
      (3, "review:10$900"),
      (30, "pay:10$25"),
      (2, "review:01$900"),
      (20, "pay:01$25"),
      (1, "review:11$900"),
      (2, "pay:11$25"),
      (500, "pay:00$25"),
      (1, "review:00$60"),
    ],
  )

  expect find(data, 50).short_card() == """
    if over $500 and no receipt, or cash then review (58 records, 52 mistakes, cost 1,300)
    else pay (501 records, 1 mistake, cost 60)
    53 mistakes, cost 1,360, score 1,460, optimal
    """
}

test "the else keeps its own line on the short card, even if a rule has its label" {
  data = samples.named(
    ["approved", "over $500", "cash"],
    [(6, "pay:110"), (4, "pay:101"), (8, "review:010"), (5, "review:001"), (20, "pay:000")],
  )

  expect find(data, 1).short_card() == """
    if approved then pay (10 records, 0 mistakes)
    else if over $500, or cash then review (13 records, 0 mistakes)
    else pay (20 records, 0 mistakes)
    0 mistakes, score 3, optimal
    """
}

test "where no two rules have one label, the short card is the usual text" {
  data = samples.named(
    ["no receipt", "over $500"],
    [(1, "return:10"), (1, "return:11"), (1, "review:01"), (2, "pay:00")],
  )

  outcome = find(data, 0.5)
  expect outcome.list.rules.size == 2 and outcome.short_card() == "{outcome}"
  expect find(data, 5).short_card() == """
    always pay (5 records, 3 mistakes)
    3 mistakes, score 3, optimal
    """
}

test "the short card doesn't join rules where that would change a record's label" {
  // "if flagged, or cash" would review the 4 cash claims that have no receipt.
  data = samples.named(
    ["flagged", "no receipt", "cash"],
    [(5, "review:110"), (6, "return:010"), (4, "return:011"), (3, "review:001"), (20, "pay:000")],
  )

  expect find(data, 1).short_card() == """
    if flagged then review (5 records, 0 mistakes)
    else if no receipt then return (10 records, 0 mistakes)
    else if cash then review (3 records, 0 mistakes)
    else pay (20 records, 0 mistakes)
    0 mistakes, score 3, optimal
    """
}

test "a record that costs 0 still keeps rules apart" {
  data = samples.named(
    ["Acme", "Bolt", "Crane"],
    [
      (9, "review:100"),
      (1, "review:110"),
      (7, "return:010"),
      (5, "review:001"),
      (30, "pay:000"),
      (1, "return:011$0"),
    ],
  )

  expect find(data, 1).short_card() == """
    if Acme then review (10 records, 0 mistakes, cost 0)
    else if Bolt then return (8 records, 0 mistakes, cost 0)
    else if Crane then review (5 records, 0 mistakes, cost 0)
    else pay (30 records, 0 mistakes, cost 0)
    0 mistakes, cost 0, score 3, optimal
    """
}

test "a new record gets the list's label, even where the short card would give another" {
  outcome = find(three_suppliers(), 1)
  expect outcome.list.predict([false, true, true]) == "return"
  expect outcome.short_card().starts_with("if Acme, or Crane then review")
}

test "the short card gives an open gap, and every rule on a shared line pays its penalty" {
  // The first supplier's condition is repeated, since with just one field there would be no gap.
  suppliers = suppliers_with_costs()
  data = Dataset.new(suppliers.conditions + ["S1 again"], suppliers.records.map(record => {
    Record { ..record, answers: record.answers + [record.answers[0]] }
  }))

  expect find(data, 100, tries: 0).short_card() == """
    if S1, or S2, or S3, or S4, or S5, or S6, or S7 then review (700 records, 679 mistakes, cost 16,975)
    else pay (4,300 records, 129 mistakes, cost 12,900)
    808 mistakes, cost 29,875, score 30,575, within 500 of the best possible
    """
}

test "a shared line prints its names safely, and labels that differ in case don't share one" {
  data = samples.named(
    ["A", "B\n2", "C"],
    [(4, "hold:100"), (3, "hold:010"), (2, "Hold:001"), (9, "pay:000")],
  )
  expect find(data, 0.5).short_card() == """
    if A, or B\u{fffd}2 then hold (7 records, 0 mistakes)
    else if C then Hold (2 records, 0 mistakes)
    else pay (9 records, 0 mistakes)
    0 mistakes, score 1.5, optimal
    """
}

test "a name keeps its own \", or \", but not a mark that changes the text's direction" {
  card = find(three_suppliers(["A, or B", "Bolt\u{202e}", "Crane"]), 1).short_card()
  expect card.lines()[0] == "if A, or B, or Crane then review (16 records, 2 mistakes)"
  expect card.lines()[1] == "else if Bolt\u{fffd} then return (7 records, 0 mistakes)"
}

test "labels that only print the same don't share a line" {
  outcome = find(samples.parse("x\u{1}:10 x\u{2}:01 y:00 y:00"), 0.5)
  expect outcome.short_card() == """
    if a then x\u{fffd} (1 record, 0 mistakes)
    else if b then x\u{fffd} (1 record, 0 mistakes)
    else y (2 records, 0 mistakes)
    0 mistakes, score 1, optimal
    """
}

test "someone who follows the short card's text gets the list's labels and numbers" (
  seed: u64,
  tries: u8,
) {
  problem = samples.with_costs(samples.supplier_problem(seed, 12, 3, flags: each(0, 3)), seed)
  outcome = find(problem.data, problem.penalty, Size(tries))
  card = outcome.short_card().lines()
  expect card.last() == "{outcome}".lines().last()

  var rest = copy problem.data.records, asked = List<Text>()
  for line in card[..card.size - 1] {
    (question, answer) = line.trim_prefix("else ").trim_prefix("always ").cut_text(" then ")
    names = question.trim_prefix("if ").split_text(", or ").map(name => Text(name))
    if answer is not none { asked.extend(names) }

    own = rest.filter(record => {
      answer is none or names.any(name => {
        record.answers[problem.data.conditions.find(name) else panic("no such condition")]
      })
    })

    (label, numbers) = (answer else question).cut(' ')
    wrong = own.filter(record => record.label != label)
    counts =
      "{own.size.with_noun("record", "records")}, {wrong.size.with_noun("mistake", "mistakes")}"
    cost = if problem.data.records.any(record => record.cost != 1) {
      ", cost {model.total_cost(wrong).with_commas()}"
    } else {
      ""
    }

    expect numbers == "({counts}{cost})"
    for record in own { expect outcome.list.predict(record.answers) == label }
    rest.retain(record => not own.has(record))
  }

  expect rest.is_empty()
  expect asked.sorted() == outcome.list.rules.map(rule => rule.name).sorted()
}
