# Notes

## Open questions
- The spec doesn't say where validation rows come from. They're a second file, or a share of the training file that the user asks to hold out. No row is held out unasked.
- The spec doesn't say what a question about a category looks like. Each names one value (`Is region "north"?`), and never a set, so that it fits on a line of a checklist.

## Rules that must always hold
1. Every training row lands in exactly one leaf, even if it has missing values, and a parent's count is the sum of its children's.
2. No leaf holds fewer training rows than the minimum.
3. Each question is the one that best separates the labels, and the earlier column wins a tie.
4. Shuffling the rows never changes the tree.
5. Pruning never adds mistakes on the validation rows, and every question that's left saves at least one.
6. A backup is asked only when the question and every better backup can't be answered.
7. The path that's printed for a row is the one that gave its prediction.
