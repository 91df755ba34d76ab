# rulelist
This is a Stet package for turning past decisions into a procedure that fits on an index card, such as an auditor's rules for which expense claims to review. You give it labeled records, the names of some yes-or-no conditions, and a penalty for each rule. It searches for a short if-then-else list that gives as many records as it can their own label.

A list's **score** is the cost of its mistakes, which is 1 each unless you [give costs](#when-some-mistakes-cost-more), plus the penalty for each rule. You get the list with the lowest score that was found, the records that each rule catches, and the **gap**, which is the most that any other list could improve on that score. When the gap is zero, the list is **optimal**.

## Use it
Make a project, unless you have one, and add the package to it:

    stet new audit tool empty
    cd audit
    stet add PATH/TO/THIS/FOLDER local/rulelist

Put this program in src/main.stet, and run it with `stet run src/main.stet`. Each record has an answer for each condition, in the same order.

```stet
import local/rulelist { Dataset, Record }

fn main() {
  data = Dataset.new(["no receipt", "over $500"], [
    Record { label: "return", answers: [true, false] },
    Record { label: "return", answers: [true, true] },
    Record { label: "review", answers: [false, true] },
    Record { label: "pay", answers: [false, false] },
    Record { label: "pay", answers: [false, false] },
  ])

  outcome = rulelist.find(data, penalty: 0.5)
  Console.print("{outcome}")
  Console.print(outcome.list.predict([false, true]))
}
```
It prints the list, and then the label for a new claim that has a receipt and is over $500.
```
if no receipt then return (2 records, 0 mistakes)
else if over $500 then review (1 record, 0 mistakes)
else pay (2 records, 0 mistakes)
0 mistakes, score 1, optimal
review
```
[demo/main.stet](demo/main.stet) is a longer example to start from. `stet build demo/main.stet` builds it as tmp/main. Use `stet build` for large data too, since `stet run` doesn't optimize.

- **`Dataset.new(conditions, records)`** fails if there are no records, if two conditions share a name, if a record doesn't have one answer for each condition, or if the costs add up to more than 1,000,000,000,000. There can be any number of labels. A rule asks whether one of these conditions holds, so to allow "not A" or "A and B", add it as a condition.
- **`find(data, penalty, tries)`** returns an `Outcome`. The penalty is one number, which every rule pays. It's an exact decimal with up to six places, and is 0 or more: a rule is kept only if it saves more than that. For a number from outside, `Score.read(text)` returns none if it isn't such a decimal, and `Penalty.of(score)` if it's negative.
- **`Outcome`** has `list`, `lower_bound`, `gap()`, `is_optimal()` and [`short_card()`](#a-shorter-card).
- **`RuleList`** has `rules`, `otherwise` (the final "else"), `mistakes`, their `cost`, `score`, `breakdown` and `predict(answers)`, which fails on the wrong number of answers. A rule has its condition's `name` and position (`condition`), and a branch, `then`. A branch has its `label`, its `mistakes`, their `cost()`, and `caught`, the positions of its records in the dataset.

## When some mistakes cost more
A record's `cost` is what you lose if the list gives it any label but its own. Here a missed claim loses its amount, and a needless review costs $25. **The penalty should be the least that a rule must save, in the costs' unit.**

```stet
import local/rulelist { Dataset, Record }

fn main() {
  var records = List<Record>()
  records.grow_by(2, Record { label: "review", answers: [true], cost: 900 })
  records.grow_by(8, Record { label: "pay", answers: [true], cost: 25 })
  records.grow_by(1, Record { label: "review", answers: [false], cost: 60 })
  records.grow_by(89, Record { label: "pay", answers: [false], cost: 25 })

  outcome = rulelist.find(Dataset.new(["over $500"], records), penalty: 50)
  Console.print("{outcome}")
  for entry in outcome.list.breakdown {
    Console.print("{entry.label}: {entry.mistakes} of {entry.records} wrong, for ${entry.cost}")
  }

  Console.print("The else loses ${outcome.list.otherwise.cost()}")
}
```
```
if over $500 then review (10 records, 8 mistakes, cost 200)
else pay (90 records, 1 mistake, cost 60)
9 mistakes, cost 260, score 310, optimal
pay: 8 of 97 wrong, for $200
review: 1 of 3 wrong, for $60
The else loses $60
```

- **A cost** is a whole number, 0 or more, in a unit that you choose, such as dollars or cents. It's 1 if you leave it out. For a number from outside, `Cost.of(number)` returns none if it's negative.
- **Each line predicts** the label whose records there cost the most in total. On a tie, the label with more records there wins, and then the one that sorts first.
- **`breakdown`** tells misses from false alarms, with or without costs. It has a `LabelEntry` for every label in the dataset, in sorted order: the `label`, how many `records` have it, how many of those are `mistakes`, and their `cost`.
- **The card** shows a cost on every line if some record's cost isn't 1, and otherwise on none.

## A shorter card
`outcome.short_card()` is a second text, to hand out in place of the long one. Rules that predict exactly the same label share a line, where the first of them stood.

```stet
import local/rulelist { Dataset, Record }

fn main() {
  var records = List<Record>()
  records.grow_by(9, Record { label: "review", answers: [true, false, false] })
  records.grow_by(7, Record { label: "return", answers: [false, true, false] })
  records.grow_by(5, Record { label: "review", answers: [false, false, true] })
  records.grow_by(2, Record { label: "pay", answers: [false, false, true] })
  records.grow_by(30, Record { label: "pay", answers: [false, false, false] })

  outcome = rulelist.find(Dataset.new(["Acme", "Bolt", "Crane"], records), penalty: 1)
  Console.print("{outcome}\n")
  Console.print(outcome.short_card())
}
```
```
if Acme then review (9 records, 0 mistakes)
else if Bolt then return (7 records, 0 mistakes)
else if Crane then review (7 records, 2 mistakes)
else pay (30 records, 0 mistakes)
2 mistakes, score 5, optimal

if Acme, or Crane then review (16 records, 2 mistakes)
else if Bolt then return (7 records, 0 mistakes)
else pay (30 records, 0 mistakes)
2 mistakes, score 5, optimal
```

- **A shared line** shows the sums of its rules' records, mistakes and costs. Each of its rules still pays the penalty, and the "else" always keeps its own line.
- **A label can have more than one line.** A rule never moves above a line that has a record which it matches, since the card wouldn't then give the numbers that it shows. If one of Bolt's records also answered yes to Crane, Crane would stay below Bolt.
- **A new record can get another label than `predict` gives,** but only if it answers yes to two rules, and none of the dataset's records has the same answers. Here the list would return a claim from both Bolt and Crane, and the short card would review it.

## How good the list is
However early the search is stopped, even with 0 tries, your list scores no worse than any of these:
- **A guess** gives every record the same label.
- **The list made by hand** starts with no rules. It adds, just above the "else", the rule that lowers the score most, taking the earliest condition on a tie. It repeats that until no rule lowers the score.
- **The best list of one field** uses only that field's conditions. A *field* is a stretch of neighboring conditions where no record answers yes to two, such as a condition for each supplier. So list a field's conditions together. Any one condition is a field too.

You can't lower the score by moving one rule to another place above the "else", and dropping a rule raises it, even with a penalty of 0. If all the conditions are one field, the list is optimal, and the search is finished from the start. Of several lists with the best score, you get the first that's found, which may not be the shortest.

**A list with an open gap may still be the best one.** An open gap only means that the search hasn't ruled out a better list. No other problem is promised a closed gap, whatever its size, and a field with many values often leaves it open once there's a condition outside that field. **The list can depend on the order of the conditions,** and while the gap is open, so can its score.

## How long it searches
Showing that a list is the best can take exponential time. So `find` stops after it has tried a rule on the records about `tries` times, ten million by default, and returns its best list with the gap still open. More tries, a higher penalty or fewer conditions help to close it. To show progress or to stop at a deadline, run the search a little at a time:

```stet
import local/rulelist { Dataset, Record, Search }

fn main() {
  var records = List<Record>()
  records.grow_by(10, Record { label: "return", answers: [true, false, false, true] })
  records.grow_by(10, Record { label: "review", answers: [false, true, false, false] })
  records.grow_by(10, Record { label: "hold", answers: [false, false, true, false] })
  records.grow_by(10, Record { label: "pay", answers: [false, false, false, false] })
  data = Dataset.new(["no receipt", "over $500", "late", "cash"], records)

  var search = Search.new(data, penalty: 1)
  for _ in 0..10 {
    Console.print("gap: {search.outcome().gap()}")
    if search.is_finished() { break }
    search.advance(tries: 100_000)
  }
}
```
```
gap: 1.000000
gap: 0.000000
```

**Many records with costs can take minutes at the default tries,** so start with fewer tries on such data. A try takes longer with more distinct records, more labels and larger costs, and can leave an unfinished list waiting in memory. These were measured on one core, with made-up records and the default tries. The memory includes the records.

| Records | Conditions | Costs | Gap | Time | Memory |
|-|-|-|-|-|-|
| 10,000 | 200 | none | open | 1 s | 200 MB |
| 10,000 | 200 | 1 to 10,000,000 | open | 5 s | 210 MB |
| 200,000 | 200 | none | open | 15 s | 280 MB |
| 200,000 | 200 | 1 to 10,000 | open | 163 s | 335 MB |
| 1,000,000 | 30 | none | closed | 1 s | 220 MB |
| 1,000,000 | 200 | none | open | 50 s | 580 MB |

The run of 10,000 records with costs has 3 labels. It takes 8 s with 10 labels, 30 s with 50 and 50 s with 100. Times vary with the machine and the data: another pair of runs with 200,000 records took 6 s and 75 s, and the memory shown is theirs.

**`tries` isn't a hard limit, and a list has no longest length.** A search starts by trying each list of one rule and building four whole lists, including the one made by hand. `find` doesn't count that against its tries. The search builds other lists as it goes, and moves and drops the rules of each new best one until that stops helping. It doesn't stop partway through any of that, or through a step. So fewer tries can't shorten a start, which takes longer with more answers, more labels and larger costs:

| Records | Conditions | Labels | Costs | Rules | Time to start |
|-|-|-|-|-|-|
| 10,000 | 4,000 rare ones | 3 | none | 3,491 | 2 s |
| 20,000 | 2,000 suppliers, with or without a flag | 100 | 1 to 100,000 | 1,980 | 1 s |
| 200,000 | 5,000 suppliers and 21 flags | 2 | 25 or 100 | 1 | 4 s |
| 200,000 | 5,000 suppliers and 21 flags | 4 | 25 or 100 | 3,347 | 14 s |
| 20,000 | two fields of 2,000 | 100 | 1 to 100,000 | 3,559 | 10 s |
| 50,000 | two fields of 5,000 | 100 | 1 to 100,000 | 8,872 | 85 s |

## What's proved
These are proved for every outcome, with any number of records, conditions and labels, and however early the search stopped. [by_hand.stet](by_hand.stet) says how any list is scored, and shares no code with the search.

- **The numbers are the ones that you'd get by applying the list by hand.** Each record is counted once, under the first rule that it matches, or else under the "else". The mistakes and costs of each line, of each label in the breakdown and of the whole list are right, and so is the score.
- **Each line predicts the label whose records there cost the most,** and ties are broken [as described above](#when-some-mistakes-cost-more).
- **No list beats yours by more than the gap,** whatever its length, its order and its labels. `is_optimal()` is true exactly when the gap is zero, which it is from the start where no record answers yes twice.
- **Your list is no worse than a guess, the list made by hand or any list of one field.** Moving one rule never lowers its score, and dropping one always raises it, even if the lines get other labels.
- **The short card's lines give each of the dataset's records the label that the list does.** They have each rule exactly once, and their numbers add up to the list's. A rule stays off an earlier line with its label only if it would take a record from another rule. New records [can get another label](#a-shorter-card).
- **`find` and `advance` always end,** and leave the gap open only when the search's own count says that its tries are used up. As a search goes on, its score never rises and its lower bound never falls. It's finished exactly when its list is optimal, and enough calls of `advance`, with at least one try each, get there, though that may take longer than anyone can wait.
- **`predict` gives the label of the first rule that a record matches,** or else that of the "else". `Dataset.new` keeps what it's given. Both fail in exactly the cases under [Use it](#use-it).

The proofs are about the values in an outcome, and not the text that it prints. They put no useful limit on time, on memory or on the size of an open gap, and they don't rule out a panic. Instead, every call checks that the lower bound is between 0 and the score, that no index is out of range and that no number overflows, and it panics if a check fails.

## What's only tested
- The printed text of both cards is only tested, and so is which reason a refusal gives.
- Tests check that every line catches a record, and that the first of several best lists is kept. They also check that the list doesn't depend on the order of the records, or on how a finished search was split into calls of `advance`.
- Tests check how tries are counted, and that a search stops after the step that uses them up.
- Time and memory are only measured. [test/work.sh](test/work.sh) limits the work and memory of a try, with no costs, and the work of a start, with and without them. [test/starts.stet](test/starts.stet) times three large starts.

As a check on what the proofs say, the tests also compare bounds, scores and short cards with the slow, plain models in [model.tests](model.tests), with and without costs.

## Working on the package
Run `stet prove --thorough` for the proofs, and `stet test --thorough --scripts` for the tests, which also run each program on this page. [NOTES.md](NOTES.md) numbers the rules that must always hold. The claims on `find`, in [rulelist.stet](rulelist.stet), and the files in [tests/](tests) cite those numbers. To learn how the search works, start with the comments at the top of [weights.stet](weights.stet) and [engine.stet](engine.stet).
