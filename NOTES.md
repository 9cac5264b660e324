# Notes

## Open questions
None.

## Rules that must always hold
1. Every training row lands in exactly one leaf, even if it has missing values, and a parent's count is the sum of its children's, for each label too. A held-out row isn't a training row.
2. No leaf holds fewer training rows than the minimum.
3. Each question is the one that best separates the labels, with each row weighed by its label's cost, and the earlier column wins a tie.
4. Shuffling the training or validation rows never changes the tree, or whether the file is refused.
5. Pruning never adds cost on the validation rows, so a newly trained model's "Pruned on" never rises. Every question that's left saves some, even under a cap.
6. A backup is asked only when the question and every backup above it can't be answered. No backup is learned ahead of one that agrees on a greater share of its rows.
7. The path that's printed for a row is the one that gave its prediction.
8. No other label would cost less on a leaf's training rows than the one that it predicts, and every count that training prints is true of its rows, each counted once.
9. A model that training saved reads back the same. One whose counts don't add up, or whose tree exceeds its saved cap, is refused. So is a newly saved one that's edited so that its pruning adds cost.
10. Training never destroys a file that holds anything but a model.
11. An ignored column has no effect on the model, whatever its values and wherever it stands.
12. `score` counts each row once, under the label that `predict` gives it. On a model's own validation rows, it gives the cost or the mistakes that "Capped at" ends with, or else "Pruned on".
13. If every cost is 1, the printed tree and the saved model are those of training without `--cost`.
14. The tree never has more questions than `--max-questions`, and the questions that stay keep their limits, counts and backups.
15. A tree that already fits the cap is left as it is, with the same summary and the same saved model.
16. Models that were saved earlier, capped ones too, still show, predict, explain and score as they did.

## Other rules that a user would notice
- Spaces around a cell or a column's name are dropped. Otherwise names, labels and categories are compared and sorted byte by byte, so `Red` isn't `red`.
- Every column needs a name of its own, and every row a cell for each. Blank lines are skipped, except in a file with one column, where they're missing values.
- A row to train on, validate or score is refused, with its line, if its label is missing. So are fewer training rows than `--min-leaf`, and an empty set of rows to validate or score.
- Numbers are 64-bit floats, so those that differ only after about 15 digits are equal. `inf` and `nan` are words.
- A column with a word in it holds categories, so its missing values match by spelling. With `--missing -999`, a `-999.0` there counts as a number for the warning.
- For the `looks like numbers` warning, spaces that are left around a value without its signs are dropped, so `12 €` counts. A sign alone doesn't.
- A limit is a short number near the middle of the gap between two training values. It's printed exactly as it's used.
- Rows to validate, score, predict or explain need every column that the tree or its backups ask about, in any order. Other columns are ignored. A word in a numeric column that's needed refuses the whole file.
- A category that training never saw isn't missing. It answers no to `Is region "north"?`.
- Rows are numbered from 1, below the header. `predict` writes labels as they are, while the tree, explanations and scores replace control characters.
- An `--ignore` that names the label changes nothing, as the label is never asked about.
- A `--cost` label is matched exactly as it's typed, spaces included, and may start with a dash. An empty one is a bad form. A cost of 1 is checked like any other, but isn't printed or saved.
- `score` always prints both the mistakes and the cost, even for a model without costs, where they're equal.
- `--hold-out` rounds down, and picks the same rows every time. It goes by how cells are spelled, so rewriting `-999` as `-999.0`, or `1` as `1.0`, can change its pick.
- `--max-questions` reads its number as `--max-depth` does, so one above 2^56 is a wrong option. A validation file needs the columns of the tree before it's capped.
- `--out` replaces a file all at once. An input, or a file with exactly the bytes of one, is refused as an input, and not for being no model. A file that can't be read is kept, with exit code 2.
- `--out` is checked once the rows are read, and again just before the save. What another program writes there during the save itself can still be lost. `/dev/stdout` and `/dev/stderr` count as devices, even if the shell has sent them to a file.
- A saved model is refused if a label's counts don't add up from children to parent, if a backup or a name repeats a column, if the tree breaks the limits that it states, or if a cost is out of range or its label is given twice. A cost's label needn't be in the tree, as all of its rows may have been held out.
- A saved model's backups are asked in the order that they're saved in, whatever their shares, and needn't pass training's bars against luck.
- A saved backup has to agree on over half of its rows, which number from twice the minimum leaf up to its node's rows.
- A saved pruning needs a row, and can't add questions, cost more than its rows would at the highest cost, keep a question while costing that much, or change the cost without cutting a question. Its fields `mistakes_before` and `mistakes_after` hold costs, which are the mistakes if every cost is 1.
- A pruning is saved with `"excludes_cap": true`. One without that is from before caps were saved, and may have a cap's cuts in it, so its cost may rise.
- A cap is saved just if it cut something, even if there are no validation rows and it isn't printed. One that the tree already fit isn't (rule 15), so it doesn't limit later edits. A saved cap has to be below the questions that it started from. With validation rows it has to add cost, within the same bounds as a pruning.
