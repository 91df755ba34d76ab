# Notes

## What must always hold
1. Each record is counted once, under the first rule that it matches, or under the final "else" if it matches none. It's at most one mistake, whatever it costs.
2. Each rule, and the "else", predicts the label, of those that its own records have, whose records there cost the most in total.
3. The mistakes and the score that I'm shown are the ones I'd get by applying the list by hand. The score is the cost of the mistakes, plus the penalty for each rule.
4. The list never scores worse than always guessing any one label.
5. No list beats the one that I got by more than the gap, counting costs.
6. A list is called optimal only when the gap is zero.
7. The list never scores worse than the list made by hand, which README.md describes, however early the search is stopped.
8. Where no record answers yes to more than one condition, the list has the best possible score, and from the start the gap is zero and the search is finished.
9. Every cost that I'm shown, for a line, a label or the whole list, is the sum of the costs of just those records that the list gets wrong there.
10. The short card has each of the list's rules exactly once, with that rule's label.
11. The records, mistakes and costs on the short card's lines add up to those of the whole list.
12. I can't lower my list's score by moving one of its rules, with the labels as they are, however early the search is stopped.
13. My list never scores worse than the best list that uses just one field, which README.md describes, however early the search is stopped.

## Other rules that a user would notice
- Of labels whose records under a line cost the same, the one with more records there is predicted, and then the one that sorts first.
- A cost is a whole number, 0 or more, and is 1 if it isn't given. A dataset whose costs add up to more than 1,000,000,000,000 is refused.
- The breakdown has an entry for every label in the dataset, in sorted order, with or without costs. It isn't printed.
- Costs are printed on every line if any record's cost isn't 1, and otherwise on none.
- On the short card, each rule in turn joins the first line with exactly its label where it would take no record from a line below. If there's none, it starts a line under the others, so a label can have several lines. The "else" never shares its line. Only the dataset's records are looked at.
- Every line of a list catches a record, and dropping any one rule would raise the score, even with a penalty of 0. Of several lists with the best score, the first that's found is returned, which may not be the shortest.
- The list doesn't depend on the order of the records, or on how a finished search was split into calls of `advance`. It may depend on the order of the conditions, and while the gap is open, so may its score.
- As a search goes on, its score never rises and its lower bound never falls.
- In printed text, each control character in a name or a label, such as a line break or a tab, is shown as U+FFFD, and so is each mark that changes the text's direction. The fields and `predict` give names and labels unchanged.
- `tries` is approximate. Every search tries each one-rule list and builds a few whole lists, even with 0 tries, and `find` doesn't count that against its tries. A search also finishes the step that it's in.
