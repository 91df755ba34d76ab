# Notes

## What must always hold
1. Each record is counted once, under the first rule that it matches, or under the final "else" if it matches none.
2. Each rule, and the "else", predicts the most common label among its own records.
3. The mistakes and the score that I'm shown are the ones I'd get by applying the list by hand.
4. The list never scores worse than always guessing the most common label.
5. No list beats the one that I got by more than the gap.
6. A list is called optimal only when the gap is zero.
7. The list never scores worse than the list made by hand, which README.md describes, however early the search is stopped.
8. Where no record answers yes to more than one condition, the list has the best possible score.

## Other rules that a user would notice
- Of labels that are equally common under a rule, the one that sorts first is predicted.
- Every line of a list catches a record, and dropping any one rule would raise the score, even with a penalty of 0. Of several lists with the best score, the first that's found is returned, which may not be the shortest.
- The list doesn't depend on the order of the records, or on how a finished search was split into calls of `advance`. It may depend on the order of the conditions.
- As a search goes on, its score never rises and its lower bound never falls.
- In printed text, each control character in a name or a label, such as a line break or a tab, is shown as U+FFFD, and so is each mark that changes the text's direction. The fields and `predict` give names and labels unchanged.
- `tries` is approximate. Every search tries each one-rule list and builds a few whole lists, even with 0 tries, and `find` doesn't count that against its tries. A search also finishes the step that it's in.
