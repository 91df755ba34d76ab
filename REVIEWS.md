# Reviews

## 2027-01-08, at ee09eb0
I found no wrong answer and no panic, and one input that takes minutes where a second would do.

### What I tried
All of it went through a separate project that imports the package.
- 10,000 random problems against a model written apart from the package, with up to 9 conditions, 90 records and 5 labels. They had many ties, free records, costs near the trillion, penalties from 0 to the largest, and tries from 0 to the most. Scores, bounds, labels, caught records, predictions, the breakdown and both printed cards were right, and no list had a spare rule. Shuffling the records, or splitting a finished search, changed nothing.
- Odd penalties as text, empty names and labels, line separators and direction marks, and names that contain ", or ". Building an `Outcome` or editing a `Dataset` from outside doesn't compile.
- Large inputs: up to 10,000 suppliers, 2,000 thresholds, 200 labels and 200,000 records, with and without costs and flags, and test/large.stet.

### Bug: many suppliers, many labels and costs take over two minutes, even with 0 tries
- **Input:** 20,000 invoices, to be given one of 100 account codes. There's a condition for each of 2,000 suppliers. For `s` in `0..2000` and `k` in `0..10`, a record answers yes to just condition `s`, has the label `"L{s % 100}"`, and costs `1 + (10 * s + k) * 7919 % 100_000`. Call `find(data, penalty: 1000, tries: 0)`.
- **Right answer:** 1,980 rules and a score of 1,980,000, within seconds. No record answers yes twice, so the best list follows from each supplier's totals. A few lines of Python got that score in 0.13 s.
- **What it did:** it gave that answer after 130 s. With 1,000 suppliers it took 32 s, and with 500 it took 5 s. The 2,000 took 16 s with no costs and a penalty of 1, and 5 s with 3 labels.
- **Why I count it:** README.md warns that starting can take 16 s, and that 100 labels with costs take 50 s at the default tries, and the owner accepted each. Here the two multiply. Fewer tries don't help, and a caller can't stop at a deadline, since the time is spent before `advance` can be called.

### For the owner to decide
README.md or NOTES.md names each of the first three, so they aren't bugs.
1. **Is it all right that the short card can give a new record another label than the list does?** With README.md's Acme, Bolt and Crane, a claim from both Bolt and Crane is returned by the list and reviewed by the short card. It also happens with ordinary flags. I fitted a list to 2,000 made-up claims with 200 suppliers and 3 rare flags, and the two disagreed on 89 of 20,000 new claims. Fitted to 10,000, they disagreed on none. Whoever is handed the card sees no warning.
2. **Is it all right that a label can have several lines?** The ticket asks for one, and this is the open question in NOTES.md. That run of 10,000 claims had 3 labels and 84 rules, and its short card had 8 lines before the "else". With no flags it had 2.
3. **Should a list that's known to be the best be called optimal?** Where no record answers yes twice, the best score is proved, but the search goes on and the gap stays open. The list above makes no mistakes, and prints "score 1,980,000, within 1,978,000 of the best possible". With 10,000 records, 30 suppliers, 200 labels and costs, 0 tries gave the best list in 0.05 s, and the default tries gave the same score in about a minute.
4. **Should a name that contains ", or " be set apart on the short card?** Rules named "Acme, or Bolt", "Acme" and "Bolt" print as `if Acme, or Bolt, or Acme, or Bolt then …`, so a reader can't tell where each name ends. That's what the ticket asks for.

## 2027-01-08, at 70b903d
A second look at the same code, where the review above didn't go. I found no wrong answer and no panic, and one more input that takes two minutes where seconds would do.

### What I tried
All of it went through separate projects that import the package.
- Data built from a known list: planted lists of 5 to 40 rules, bands of amounts, tic-tac-toe endings, and the supplier ticket's case 6 with more conditions. The known score was reached or beaten, except as in question 1.
- 3,000 random problems of up to 70 conditions, with negations, thresholds and suppliers within regions. About 2,000 were stopped with the gap open. Each score was right by hand, and no list had a spare rule. The same rules came back after shuffling the records, writing a record that costs 3 as three records, or scaling the costs or the records along with the penalty.
- Other ways to call it. Builds for JavaScript and WebAssembly printed the same cards as a native one on 150 problems, with costs that add up to about 750 billion. I also released a program that reads records and penalties from JSON, prints refusals, copies a running search, advances a finished one, and calls `find` from four tasks.
- Times, with 20,000 words or 20,100 "A and B" as conditions, thousands of labels, and up to a million claims with suppliers and flags.

### Bug: a list of one rule takes two minutes, with two labels and 0 tries
- **Input:** 200,000 claims. The conditions are one for each of 5,000 suppliers, then "no receipt", and then 20 flags that have nothing to do with the label. For `s` in `0..5000` and `k` in `0..40`, a record answers yes to supplier `s`, to "no receipt" if `k < 2`, and to each flag if `rng.below(2) == 0`, with one `rng = random.new(1)` for them all. It's "review" with a cost of 100 if `k < 4`, and otherwise "pay" with a cost of 25. Call `find(data, penalty: 50, tries: 0)`.
- **Right answer:** "if no receipt then review, else pay", with a score of 1,000,050, within seconds. That's the list made by hand, which is done after one rule. With a penalty of 1,000, the same call returns that list in 6 s.
- **What it did:** it gave that answer after 116 s. With 2,000 suppliers it took 9 s, against 0.6 s at the higher penalty. Similar data with random amounts took 183 s for 9 rules, and with no costs and a penalty of 1, 47 s for one rule. Those two shared the machine with other runs.
- **Why I count it:** README.md says that a slow start "matters when a low penalty allows hundreds of rules", but here no second rule pays its penalty. Unlike the bug above, it needs neither many labels nor a long answer, so try a fix for that one on this input too. Again, fewer tries can't help, and a deadline can't stop it.

### For the owner to decide
README.md or NOTES.md allows each of these, so they aren't bugs.
1. **Is it all right that where a condition is listed can double the score?** Take the supplier ticket's case 6, with a penalty of 5 and the default tries. Of 60 suppliers, the first 10 have 300 "pay" claims each, the next 40 have 50 "review", and the last 10 have 20 "pay". It gets 20 rules and a score of 100. Each result below shows an open gap, but so does the good list, so a user can't tell them apart. They're close to the fault that you reported in that ticket.
   - Add "weekend", which holds for every second claim and says nothing about the label. Listed last, it changes nothing. Listed first, it gives **40 rules and a score of 200**, though no rule uses it. Ten times the tries gives 175, with a list that reviews five suppliers whose claims are all "pay".
   - Or add "no receipt", with 4 more "return" claims at each supplier, as in that ticket's case 5. Listed first, it gives no mistakes and a score of 105. Listed last, as in case 5, it gives the same rules in a worse order, which **pay 80 claims that have no receipt** and score 185. Ten times the tries doesn't help.
   - Or add "not S" for each supplier, as README.md suggests for negations. That gives 120 mistakes and a score of 190.
   - It isn't only suppliers that fall short. A planted list of 40 rules, with 10,000 noisy records and 200 conditions, scores 1,080, and the search got 1,182.
2. **Should README.md's table show that costs, or labels alone, can take a minute or more?** With 200,000 records, 200 conditions and 3 labels, the default tries took 11 s with no costs, and 101 s with costs from 1 to 10,000. With 0 tries, the same score took 0.4 s. Just 5,000 records and 30 conditions, with 1,000 labels and no costs, took 53 s. Here fewer tries do help.
3. **Is it all right that two different names can print alike?** "A", a tab and "1" prints as `A�1`, and so does "A", a line break and "1". So a card read `if A�1 then x`, and next `else if A�1 then y`, although `Dataset.new` refuses a repeated name. The right-to-left mark that can come with a Hebrew or Arabic name also prints as `�`.
