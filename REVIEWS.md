# Reviews

## 2027-01-08, at ee09eb0
I found no wrong answer and no panic, and one input that takes minutes where a second would do.

### What I tried
All of it went through a separate project that imports the package.
- 10,000 random problems against a model written apart from the package, with up to 9 conditions, 90 records and 5 labels. They had many ties, free records, costs near the trillion, penalties from 0 to the largest, and tries from 0 to the most. Scores, bounds, labels, caught records, predictions, the breakdown and both printed cards were right, and no list had a spare rule. Shuffling the records, or splitting a finished search, changed nothing.
- Odd penalties as text, empty names and labels, line separators and direction marks, and names that contain ", or ". Building an `Outcome` or editing a `Dataset` from outside doesn't compile.
- Large inputs: up to 10,000 suppliers, 2,000 thresholds, 200 labels and 200,000 records, with and without costs and flags, and test/large.stet.

### Bug: many suppliers, many labels and costs take over two minutes, even with 0 tries
- **Input:** 20,000 invoices, to be given one of 100 account codes. There's a condition for each of 2,000 suppliers. For `s` in `0..2000` and `k` in `0..10`, a record answers yes to just condition `s`, has the label `"L{s % 100}"`, and costs `1 + (10 * s + k) * 7919 % 100_000`. Call `find(data, penalty: 1000, tries: 0)`.
- **Right answer:** 1,980 rules and a score of 1,980,000, within seconds. No record answers yes twice, so the best list follows from each supplier's totals. A few lines of Python got that score in 0.13 s.
- **What it did:** it gave that answer after 130 s. With 1,000 suppliers it took 32 s, and with 500 it took 5 s. The 2,000 took 16 s with no costs and a penalty of 1, and 5 s with 3 labels.
- **Why I count it:** README.md warns that starting can take 16 s, and that 100 labels with costs take 50 s at the default tries, and the owner accepted each. Here the two multiply. Fewer tries don't help, and a caller can't stop at a deadline, since the time is spent before `advance` can be called.

### For the owner to decide
README.md or NOTES.md names each of the first three, so they aren't bugs.
1. **Is it all right that the short card can give a new record another label than the list does?** With README.md's Acme, Bolt and Crane, a claim from both Bolt and Crane is returned by the list and reviewed by the short card. It also happens with ordinary flags. I fitted a list to 2,000 made-up claims with 200 suppliers and 3 rare flags, and the two disagreed on 89 of 20,000 new claims. Fitted to 10,000, they disagreed on none. Whoever is handed the card sees no warning.
2. **Is it all right that a label can have several lines?** The ticket asks for one, and this is the open question in NOTES.md. That run of 10,000 claims had 3 labels and 84 rules, and its short card had 8 lines before the "else". With no flags it had 2.
3. **Should a list that's known to be the best be called optimal?** Where no record answers yes twice, the best score is proved, but the search goes on and the gap stays open. The list above makes no mistakes, and prints "score 1,980,000, within 1,978,000 of the best possible". With 10,000 records, 30 suppliers, 200 labels and costs, 0 tries gave the best list in 0.05 s, and the default tries gave the same score in about a minute.
4. **Should a name that contains ", or " be set apart on the short card?** Rules named "Acme, or Bolt", "Acme" and "Bolt" print as `if Acme, or Bolt, or Acme, or Bolt then …`, so a reader can't tell where each name ends. That's what the ticket asks for.
