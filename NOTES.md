# Notes

## Open questions
None.

## Rules that must always hold
1. Every training row lands in exactly one leaf, even if it has missing values, and a parent's count is the sum of its children's, for each label too. A held-out row isn't a training row.
2. No leaf holds fewer training rows than the minimum.
3. Each question is the one that best separates the labels, and the earlier column wins a tie.
4. Shuffling the training or validation rows never changes the tree, or whether the file is refused.
5. Pruning never adds mistakes on the validation rows, and every question that's left saves at least one.
6. A backup is asked only when the question and every better backup can't be answered.
7. The path that's printed for a row is the one that gave its prediction.
8. A leaf predicts its commonest label, and every count that training prints is true of its rows.
9. A model that training saved reads back the same, and one whose counts don't add up is refused.
10. Training never destroys a file that holds anything but a model.
11. An ignored column has no effect on the model, whatever its values and wherever it stands.

## Other rules that a user would notice
- Spaces around a cell or a column's name are dropped. Otherwise names, labels and categories are compared and sorted byte by byte, so `Red` isn't `red`.
- Every column needs a name of its own, and every row a cell for each. Blank lines are skipped, except in a file with one column, where they're missing values.
- A training or validation row whose label is missing is refused, with its line. So are fewer training rows than `--min-leaf`, and an empty set of validation rows.
- Numbers are 64-bit floats, so those that differ only after about 15 digits are equal. `inf` and `nan` are words.
- A column with a word in it holds categories, so its missing values match by spelling. With `--missing -999`, a `-999.0` there counts as a number for the warning.
- A limit is a short number near the middle of the gap between two training values. It's printed exactly as it's used.
- Rows to validate, predict or explain need every column that the tree or its backups ask about, in any order. Other columns are ignored. A word in a numeric column that's needed refuses the whole file.
- A category that training never saw isn't missing. It answers no to `Is region "north"?`.
- Rows are numbered from 1, below the header. `predict` writes labels as they are, while the tree and explanations replace control characters.
- An `--ignore` that names the label changes nothing, as the label is never asked about.
- `--hold-out` rounds down, and picks the same rows every time. It goes by how cells are spelled, so rewriting `-999` as `-999.0`, or `1` as `1.0`, can change its pick.
- `--out` replaces a file all at once. An input, or a file with exactly the bytes of one, is refused as an input, and not for being no model. A file that can't be read is kept, with exit code 2.
- `--out` is checked once the rows are read, and again just before the save. What another program writes there during the save itself can still be lost. `/dev/stdout` and `/dev/stderr` count as devices, even if the shell has sent them to a file.
- A saved model is refused if a label's counts don't add up from children to parent, if a backup or a name repeats a column, or if the tree breaks the limits that it states.
- A saved backup has to agree on over half of its rows, which number from twice the minimum leaf up to its node's rows.
- A saved pruning needs a row, and can't add questions or mistakes, make more mistakes than it has rows, change the mistakes without cutting a question, or keep a question while getting every row wrong.
