# Notes

## What must always hold
These hold however early the search is stopped. The claims on `find` and `Search.outcome` cite them by number.

1. Each record is counted once, under the first rule that it matches, or under the final "else" if it matches none. It's at most one mistake, whatever it costs.
2. Each rule, and the "else", predicts the label, of those that its own records have, whose records there cost the most in total.
3. The mistakes, the costs and the score that I'm shown are the ones I'd get by applying the list by hand. A cost, for a line, a label or the whole list, is the sum of the costs of just those records that the list gets wrong there. The score is the whole list's cost, plus the penalty for each rule.
4. The list never scores worse than always guessing any one label, than the list made by hand, or than the best list that uses just one field. README.md describes the last two.
5. I can't lower the list's score by moving one of its rules, with the labels as they are.
6. No list beats the one that I got by more than the gap, and a list is called optimal only when the gap is zero.
7. Where no record answers yes to more than one condition, the gap is zero and the search is finished from the start.
8. The short card has each of the list's rules exactly once, with that rule's label. The records, mistakes and costs on its lines add up to those of the whole list.

## Other rules that a user would notice
- The breakdown isn't printed on either card.
- On the short card, each rule in turn joins the first line with its label where it would take no record from a line below, even a record that costs 0. If there's no such line, it starts one under the others.
- In printed text, each control character in a name or a label, such as a line break or a tab, is shown as U+FFFD, and so is each mark that changes the text's direction. Nothing else is changed, even in a name that contains ", or ". An outcome's values and `predict` give names and labels as they were given.
