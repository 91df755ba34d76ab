# rulelist
A Stet package that finds a short if-then-else list to classify labeled records: a decision procedure that fits on an index card. A list's **score** is the cost of its mistakes, which is 1 each unless you [give costs](#when-some-mistakes-cost-more), plus a penalty for each rule. You get the best list that was found, the records that each rule catches, its mistakes, and its **gap**, the most that any other list could improve on its score.

## Use it
Add it to your project with `stet add PATH/TO/THIS/FOLDER local/rulelist`.

```stet
import local/rulelist { Dataset, Record }

fn main() {
  data = Dataset.new(["no receipt", "over $500"], [
    Record { label: "return", answers: [true, false] },
    Record { label: "return", answers: [true, true] },
    Record { label: "review", answers: [false, true] },
    Record { label: "pay", answers: [false, false] },
    Record { label: "pay", answers: [false, false] },
  ])

  outcome = rulelist.find(data, penalty: 0.5)
  Console.print("{outcome}")
  Console.print(outcome.list.predict([false, true]))
}
```
```
if no receipt then return (2 records, 0 mistakes)
else if over $500 then review (1 record, 0 mistakes)
else pay (2 records, 0 mistakes)
0 mistakes, score 1, optimal
review
```
[demo/main.stet](demo/main.stet) is a longer example to start from. `stet build demo/main.stet` builds it as tmp/main.

- **`Dataset.new(conditions, records)`** fails if there are no records, if two conditions share a name, if a record doesn't have one answer for each condition, or if the costs add up to more than 1,000,000,000,000. There can be any number of labels. A rule asks whether one of these conditions holds, so to allow "not A" or "A and B", add it as a condition.
- **`find(data, penalty, tries)`** returns an `Outcome`. The penalty is one number, which every rule pays. It's an exact decimal with up to six places, and is 0 or more: a rule is kept only if it saves more than that. For a number from outside, `Score.read(text)` returns none if it isn't such a decimal, and `Penalty.of(score)` if it's negative.
- **`Outcome`** has `list`, `lower_bound`, `gap()`, `is_optimal()` and [`short_card()`](#a-shorter-card).
- **`RuleList`** has `rules`, `otherwise` (the final "else"), `mistakes`, their `cost`, `score`, `breakdown` and `predict(answers)`, which fails on the wrong number of answers. A rule has its condition's `name` and position (`condition`), and a branch, `then`. A branch has its `label`, its `mistakes`, their `cost()`, and `caught`, the positions of its records in the dataset.

## When some mistakes cost more
A record's `cost` is what you lose if the list gives it any label but its own. Here a missed claim loses its amount, and a needless review costs $25. **The penalty should be the least that a rule must save, in the costs' unit.**

```stet
import local/rulelist { Dataset, Record }

fn main() {
  var records = List<Record>()
  records.grow_by(2, Record { label: "review", answers: [true], cost: 900 })
  records.grow_by(8, Record { label: "pay", answers: [true], cost: 25 })
  records.grow_by(1, Record { label: "review", answers: [false], cost: 60 })
  records.grow_by(89, Record { label: "pay", answers: [false], cost: 25 })

  outcome = rulelist.find(Dataset.new(["over $500"], records), penalty: 50)
  Console.print("{outcome}")
  for entry in outcome.list.breakdown {
    Console.print("{entry.label}: {entry.mistakes} of {entry.records} wrong, for ${entry.cost}")
  }

  Console.print("The else loses ${outcome.list.otherwise.cost()}")
}
```
```
if over $500 then review (10 records, 8 mistakes, cost 200)
else pay (90 records, 1 mistake, cost 60)
9 mistakes, cost 260, score 310, optimal
pay: 8 of 97 wrong, for $200
review: 1 of 3 wrong, for $60
The else loses $60
```

- **A cost** is a whole number, 0 or more, in a unit that you choose, such as dollars or cents. It's 1 if you leave it out. For a number from outside, `Cost.of(number)` returns none if it's negative.
- **Each line predicts** the label whose records there cost the most in total. On a tie, the label with more records there wins, and then the one that sorts first.
- **`breakdown`** tells misses from false alarms, with or without costs. It has a `LabelEntry` for every label in the dataset, in sorted order: the `label`, how many `records` have it, how many of those are `mistakes`, and their `cost`.
- **The card** shows costs only if some record's cost isn't 1.

## A shorter card
`outcome.short_card()` is a second text, to hand out in place of the long one. Rules that predict exactly the same label share a line, where the first of them stood.

```stet
import local/rulelist { Dataset, Record }

fn main() {
  var records = List<Record>()
  records.grow_by(9, Record { label: "review", answers: [true, false, false] })
  records.grow_by(7, Record { label: "return", answers: [false, true, false] })
  records.grow_by(5, Record { label: "review", answers: [false, false, true] })
  records.grow_by(2, Record { label: "pay", answers: [false, false, true] })
  records.grow_by(30, Record { label: "pay", answers: [false, false, false] })

  outcome = rulelist.find(Dataset.new(["Acme", "Bolt", "Crane"], records), penalty: 1)
  Console.print("{outcome}\n")
  Console.print(outcome.short_card())
}
```
```
if Acme then review (9 records, 0 mistakes)
else if Bolt then return (7 records, 0 mistakes)
else if Crane then review (7 records, 2 mistakes)
else pay (30 records, 0 mistakes)
2 mistakes, score 5, optimal

if Acme, or Crane then review (16 records, 2 mistakes)
else if Bolt then return (7 records, 0 mistakes)
else pay (30 records, 0 mistakes)
2 mistakes, score 5, optimal
```

- **A shared line** shows the sums of its rules' records, mistakes and costs. Each of its rules still pays the penalty, and the "else" always keeps its own line.
- **A label can have more than one line.** A rule never moves above a line that has a record which it matches, since the card wouldn't then give the numbers that it shows. If one of Bolt's records also answered yes to Crane, Crane would stay below Bolt.
- **A new record can get another label than `predict` gives,** but only if it answers yes to two rules, and none of the dataset's records has the same answers. Here the list would return a claim from both Bolt and Crane, and the short card would review it.

## How good the list is
The *list made by hand* is a yardstick. Start with no rules. Add, just above the "else", the rule that lowers the score most, taking the earliest condition on a tie. Repeat until no rule lowers the score. Every outcome scores no worse than that list, however early the search is stopped.

A *field* is a stretch of neighboring conditions where no record answers yes to two, such as a condition for each supplier. So list a field's conditions together. These hold for every outcome too, even with 0 tries:
- **It scores no worse than the best list that uses just one field.**
- **Moving any one rule to another place above the "else" doesn't lower its score.**
- Where all the conditions are one field, it's optimal, and the search is finished from the start.

**A list with an open gap may still be the best one.** An open gap only means that the search hasn't ruled out a better list. No other problem is promised a closed gap, whatever its size, and a field with many values often leaves it open once there's a condition outside that field. **A list with an open gap can still depend on the order of the conditions,** and so can its score.

## How long it searches
Showing that a list is the best can take exponential time. So `find` stops after it has tried a rule on the records about `tries` times, ten million by default, and returns its best list with the gap still open. More tries, a higher penalty or fewer conditions help to close it. To show progress or to stop at a deadline, run the search a little at a time:

```stet
var search = rulelist.Search.new(data, penalty: 0.5)
for _ in 0..10 {
  search.advance(tries: 100_000)
  Console.print("gap: {search.outcome().gap()}")
  if search.is_finished() { break }
}
```

A try takes longer with more distinct records, more labels and larger costs, and can leave a prefix waiting in memory. These were measured on one core, with made-up records and the default tries. The memory includes the records.

| Records | Conditions | Costs | Gap | Time | Memory |
|-|-|-|-|-|-|
| 10,000 | 200 | none | open | 1 s | 200 MB |
| 10,000 | 200 | 1 to 10,000,000 | open | 5 s | 210 MB |
| 1,000,000 | 30 | none | closed | 1 s | 220 MB |
| 1,000,000 | 200 | none | open | 50 s | 580 MB |

The run with costs has 3 labels. It takes 8 s with 10 labels, 30 s with 50 and 50 s with 100.

**`tries` isn't a hard limit, and a list has no longest length.** A search starts by building four whole lists, including the one made by hand. It builds others as it goes, and moves and drops the rules of each new best one until that stops helping. It doesn't stop partway through any of that. So fewer tries can't shorten a start, which takes longer with more answers, more labels and larger costs:

| Records | Conditions | Labels | Costs | Rules | Time to start |
|-|-|-|-|-|-|
| 10,000 | 4,000 rare ones | 3 | none | 3,491 | 2 s |
| 20,000 | 2,000 suppliers, with or without a flag | 100 | 1 to 100,000 | 1,980 | 1 s |
| 200,000 | 5,000 suppliers and 21 flags | 2 | 25 or 100 | 1 | 4 s |
| 200,000 | 5,000 suppliers and 21 flags | 4 | 25 or 100 | 3,347 | 14 s |
| 20,000 | two fields of 2,000 | 100 | 1 to 100,000 | 3,559 | 10 s |
| 50,000 | two fields of 5,000 | 100 | 1 to 100,000 | 8,872 | 85 s |

## What's proved
For every outcome, with any number of records, conditions and labels, and however early the search stopped:
- Each record is counted once, under the first rule that it matches, or else under the "else".
- Each rule, and the "else", predicts the label whose records there cost the most. On a tie, the label with more records there wins, and then the one that sorts first.
- The mistakes and the score are the ones that you'd get by applying the list by hand.
- **Every cost, for a line, a label or the whole list, is the sum of the costs of just the records that the list gets wrong there.**
- The breakdown has each of the dataset's labels once, in sorted order, with the right counts.
- The score is no worse than always guessing any one label, than any list of one rule, or than the list made by hand.
- It's no worse than any list that uses just one field.
- Moving one rule to another place never lowers the score, and dropping one always raises it, whether the lines keep their labels or get others.
- Where no record answers yes to more than one condition, no list has a lower score, and the gap is zero.
- **No list scores below `lower_bound`.** That covers lists of any length, with the dataset's conditions in any order and with any labels. [by_hand.stet](by_hand.stet) says how they're scored, and shares no code with the search.
- `gap()` is the score minus `lower_bound`, and `is_optimal()` is true exactly when that's zero. So no list beats yours by more than the gap, and none beats an optimal one.

For the lines of every outcome's short card, before they're turned into text:
- They have each of the list's rules exactly once, with that rule's label, and each line keeps the list's order.
- Each has the sums of its rules' records, mistakes and costs. With the "else", they add up to those of the whole list.
- **They give each of the dataset's records the label that the list does,** at the line that has its rule, or at the "else". That doesn't cover new records, which [can get another label](#a-shorter-card).
- A rule stays off an earlier line with its label only if joining it would take a record from another rule.

For the search:
- `find` and `advance` always end. They leave the gap open only when the search's own count says that its tries are used up.
- As a search goes on, its score never rises and its lower bound never falls.
- `is_finished()` is true exactly when the outcome is optimal, which it is from the start where no record answers yes twice. Calling `advance` again and again, with at least one try, gets there in the end, though that may take longer than anyone can wait.

And around it:
- `predict` gives the label of the first rule that a record matches, or else that of the "else". It fails exactly when the number of answers is wrong.
- `Dataset.new` keeps what it's given, and fails exactly in the four cases under [Use it](#use-it).

**Where the proofs stop.** They don't rule out a panic, and they put no useful limit on time or memory. An open gap can be far larger than what any other list would save. The proofs are about the values in an outcome, and not the text that it prints.

**Only tested:**
- The printed text, including turning the short card's lines into text, the number in "within … of the best possible", and which reason a refusal gives.
- That the search counts each rule that it tries, and stops after the step that uses up its tries.
- That its work and memory stay in proportion to the tries that it counts. [test/work.sh](test/work.sh) measures those on five shapes of data, with no costs.
- That the work of starting stays within a fixed amount for each answer. The same script measures that at one size, with and without costs and many labels, and [test/starts.stet](test/starts.stet) times three large starts.
- That every line catches a record, and that the first of several best lists is kept.
- That the list doesn't depend on the order of the records, or on how a finished search was split into calls.

As a check on what the claims say, the tests also compare the bounds after every step with models that try every list, on problems of up to 320 conditions. They compare scores with models of the list made by hand, of the best list of one field, and of the best list for up to 200 suppliers and 10 labels, and they try every move of a rule by hand. Each of those checks is made with costs too. Another test reads the short card's text, and applies it to the records by hand.

**Checked on every call:** that the lower bound is between 0 and the score, and that no index is out of range and no number overflows. If a check fails, the call panics.
