# Notes

## Rules that must always hold
1. Every training row lands in exactly one leaf, even if it has missing values, and a parent's count is the sum of its children's, for each label too. Every count that training prints is true of its rows, each counted once. A held-out row isn't a training row.
2. No leaf holds fewer training rows than the minimum.
3. No other label would cost less on a leaf's training rows than the one that it predicts.
4. Each question is the one that best separates the labels, with each row weighed by its label's cost, and the earlier column wins a tie.
5. Shuffling the training or validation rows never changes the tree, or whether the file is refused.
6. Pruning never adds cost on the validation rows, so a newly trained model's "Pruned on" never rises. Every question that's left saves some, even under a cap.
7. The tree never has more questions than `--max-questions`, and the questions that stay keep their limits, counts and backups.
8. A backup is asked only when the question and every backup above it can't be answered. No backup is learned ahead of one that agrees on a greater share of its rows.
9. The path that's printed for a row is the one that gave its prediction.
10. `score` counts each row once, under the label that `predict` gives it. On a model's own validation rows, it gives the cost or the mistakes that "Capped at" ends with, or else "Pruned on".
11. An ignored column, a cost of 1 and a cap that the tree already fits leave no trace in the printed or the saved model.
12. Training never destroys a file that holds anything but a model.
13. A model that this or any earlier version saved reads back as the same model. One that contradicts itself is refused, so a saved model has to satisfy all of these:
    - **Its tree** has counts that add up from children to parent for each label, and keeps the limits and the cap that the model states. No two columns have the same name.
    - **Its costs** are in range, and name each label once. That label needn't be in the tree, as all of its rows may have been held out.
    - **Each backup** has a column of its own, and agrees on over half of its rows, which number from twice the minimum leaf up to its node's rows. It needn't pass training's bars against luck, and backups are asked in their saved order, whatever their shares.
    - **Its pruning** has at least one row. It can't add questions, cost more than its rows would at the highest cost, keep a question while costing that much, or change the cost without cutting a question. In the current form, which is marked `"excludes_cap": true`, it can't add cost either. The earlier form has no mark, and may have a cap's cuts in it, so its cost may rise.
    - **Its cap** is below the number of questions that it started from. With validation rows it has to add cost, within the same bounds as a pruning, and the pruning has to be in the current form.

## Other rules that a user would notice

### Reading rows
- Spaces around a cell or a column's name are dropped, but a no-break space isn't. Otherwise names, labels and categories are compared and sorted byte by byte, so `Red` isn't `red`.
- Every column needs a name of its own, and every row a cell for each. Blank lines are skipped, except in a file with one column, where they're missing values.
- A row to train on, validate or score is refused, with its line, if its label is missing. So are fewer training rows than `--min-leaf`, and an empty set of rows to validate or score.
- Numbers are 64-bit floats, so those that differ only after about 15 digits are equal. `inf` and `nan` are words.
- A real category that's spelled `NA` is read as missing, unless `--missing` gives other words. There's no warning, and the summary doesn't count missing values.
- A column with a word in it holds categories, so its missing values match by spelling. With `--missing -999`, a `-999.0` there counts as a number for the warning.
- For the `looks like numbers` warning, spaces that are left around a value without its signs are dropped, so `12 €` counts. A sign alone doesn't.
- Rows to validate, score, predict or explain need every column that the tree or its backups ask about, in any order. For a validation file, that's the tree before it's pruned on that file or capped. Other columns are ignored. A word in a numeric column that's needed refuses the whole file.
- A category that training never saw isn't missing. It answers no to `Is region "north"?`, with no warning, even if it's a known one that's spelled another way, such as `1.0` for `1`.

### Options
- If an option that takes one value is given twice, the last one counts, with no warning. So a second `--validation` replaces the first.
- An `--ignore` that names the label changes nothing, as the label is never asked about.
- A `--cost` label is matched exactly as it's typed, spaces included, and may start with a dash. An empty one is a bad form. A cost of 1 is checked like any other.
- `--hold-out` picks the same rows every time. It goes by how cells are spelled, so rewriting `-999` as `-999.0`, or `1` as `1.0`, can change its pick.
- A `--max-questions` or a `--max-depth` above 2^56 is a wrong option.

### Printing and saving
- A limit is a short number near the middle of the gap between two training values. It's printed exactly as it's used.
- Rows are numbered from 1, below the header. `predict` writes labels as they are, while the tree, explanations and scores replace control characters.
- `score` always prints both the mistakes and the cost, even for a model without costs, where they're equal.
- `--out` replaces a file all at once. An input, or a file with exactly the bytes of one, is refused as an input, and not for being no model. A file that can't be read is kept, with exit code 2.
- `--out` is checked once the rows are read, and again just before the save. What another program writes there during the save itself can still be lost. `/dev/stdout` and `/dev/stderr` count as devices, even if the shell has sent them to a file.
- An `--out` in a folder that doesn't exist is found only after training. The exit code is 2, and no tree is printed.
- A saved pruning's fields `mistakes_before` and `mistakes_after` hold costs, which are the mistakes if every cost is 1.
