# rulelist
A Stet package that finds a short if-then-else list to classify labeled records: a decision procedure that fits on an index card. A list's **score** is its mistakes plus a penalty for each rule. You get the best list that was found, the records that each rule catches, its mistakes, and its **gap**, the most that any other list could improve on its score.

## Use it
Add it to your project with `stet add PATH/TO/THIS/FOLDER local/rulelist`.

```stet
import local/rulelist { Dataset, Record }

fn main() {
  data = Dataset.new(["no receipt", "over $500"], [
    Record { label: "return", answers: [true, false] },
    Record { label: "return", answers: [true, true] },
    Record { label: "review", answers: [false, true] },
    Record { label: "pay", answers: [false, false] },
    Record { label: "pay", answers: [false, false] },
  ])

  outcome = rulelist.find(data, penalty: 0.5)
  Console.print("{outcome}")
  Console.print(outcome.list.predict([false, true]))
}
```
```
if no receipt then return (2 records, 0 mistakes)
else if over $500 then review (1 record, 0 mistakes)
else pay (2 records, 0 mistakes)
0 mistakes, score 1, optimal
review
```
[demo/main.stet](demo/main.stet) is a longer example to start from. `stet build demo/main.stet` builds it as tmp/main.

- **`Dataset.new(conditions, records)`** fails if there are no records, if two conditions share a name, or if a record doesn't have one answer for each condition. There can be any number of labels. A rule asks whether one of these conditions holds, so to allow "not A" or "A and B", add it as a condition.
- **`find(data, penalty, tries)`** returns an `Outcome`. The penalty is one number, which every rule pays. It's an exact decimal with up to six places, and is 0 or more: a rule is kept only if it saves more mistakes than that. For a number from outside, `Score.read(text)` returns none if it isn't such a decimal, and `Penalty.of(score)` if it's negative.
- **`Outcome`** has `list`, `lower_bound`, `gap()` and `is_optimal()`.
- **`RuleList`** has `rules`, `otherwise` (the final "else"), `mistakes`, `score` and `predict(answers)`, which fails on the wrong number of answers. A rule has its condition's `name` and position (`condition`), and a branch, `then`. A branch has its `label`, its `mistakes`, and `caught`, the positions of its records in the dataset.

## How good the list is
The *list made by hand* is a yardstick. Start with no rules. Add, just above the "else", the rule that lowers the score most, taking the earliest condition on a tie. Repeat until no rule lowers the score. Every outcome scores no worse than that list, however early the search is stopped.

Where no record answers yes to more than one condition, as with just a condition for each supplier, every outcome has the best possible score, even with 0 tries.

**A list with an open gap may still be the best one.** An open gap only means that the search hasn't ruled out a better list. No size of problem is promised a closed gap, and a field with many values, such as the supplier, often leaves it open.

## How long it searches
Showing that a list is the best can take exponential time. So `find` stops after it has tried a rule on the records about `tries` times, ten million by default, and returns its best list with the gap still open. More tries, a higher penalty or fewer conditions help to close it. To show progress or to stop at a deadline, run the search a little at a time:

```stet
var search = rulelist.Search.new(data, penalty: 0.5)
for _ in 0..10 {
  search.advance(tries: 100_000)
  Console.print("gap: {search.outcome().gap()}")
  if search.is_finished() { break }
}
```

A try takes longer with more distinct records and more labels, and can leave a prefix waiting in memory. These were measured on one core, with made-up records and the default tries. The memory includes the records.

| Records | Conditions | Gap | Time | Memory |
|-|-|-|-|-|
| 10,000 | 200 | open | 1 s | 200 MB |
| 1,000,000 | 30 | closed | 1 s | 220 MB |
| 1,000,000 | 200 | open | 50 s | 580 MB |

**`tries` isn't a hard limit, and a list has no longest length.** A search starts by building three whole lists, including the one made by hand. It builds others as it goes, and it doesn't stop partway through one. That matters when a low penalty allows hundreds of rules. With 10,000 records, 4,000 rare conditions and a penalty of 0.5, just starting takes 70 million tries and 16 s.

## What's proved
For every outcome, with any number of records, conditions and labels, and however early the search stopped:
- Each record is counted once, under the first rule that it matches, or else under the "else".
- Each rule, and the "else", predicts a most common label among its own records.
- The mistakes and the score are the ones that you'd get by applying the list by hand.
- The score is no worse than always guessing any one label, than any list of one rule, or than the list made by hand.
- Where no record answers yes to more than one condition, no list has a lower score.
- **No list scores below `lower_bound`.** That covers lists of any length, with the dataset's conditions in any order and with any labels. [by_hand.stet](by_hand.stet) says how they're scored, and shares no code with the search.
- `gap()` is the score minus `lower_bound`, and `is_optimal()` is true exactly when that's zero. So no list beats yours by more than the gap, and none beats an optimal one.

For the search:
- `find` and `advance` end, and only leave the gap open once the search has counted off its tries.
- As a search goes on, its score never rises and its lower bound never falls.
- `is_finished()` is true exactly when the outcome is optimal. Calling `advance` again and again, with at least one try, gets there in the end, though that may take longer than anyone can wait.

And around it:
- `predict` gives the label of the first rule that a record matches, or else that of the "else". It fails exactly when the number of answers is wrong.
- `Dataset.new` keeps what it's given, and fails exactly in the three cases above.

**Where the proofs stop.** They're about calls that return, so they don't rule out a panic, and they put no useful limit on time or memory, or on how far an open gap overstates what another list could save. They're about the values in an outcome, and not the text that it prints.

**Only tested:**
- The printed text, including the number in "within … of the best possible", and which reason a refusal gives.
- That the search stops with the step that spends its tries, and that its work and memory stay in proportion to them. [test/work.sh](test/work.sh) measures those on five shapes of data.
- The choices in NOTES.md about ties, spare rules, the order of the records and splitting a search into calls.

As a check on what the claims say, the tests also compare the bounds after every step with models that try every list, on problems of up to 320 conditions. They compare scores with models of the list made by hand, and of the best list for up to 200 suppliers and 10 labels.

**Checked on every call:** that the lower bound is between 0 and the score, and that no index is out of range and no number overflows.
