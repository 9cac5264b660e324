# Reviews

## 2027-01-07, at 48cf404 (after `--max-questions`)

**No bug found.**

### What was tried, on the built program
- 4,000 random tables of up to 130 rows, against a separate version written from README.md. They had ties, missing values, odd text, costs, caps and validation files. Trees, limits, backups, predictions and score totals all agreed, `explain` gave the same labels, and `show` gave back each tree. With `--hold-out`, each label gave its share, and shuffling changed nothing.
- The edges of the numeric options, the largest and smallest floats, line endings, stray quotes, a byte-order mark, control characters, and a file joined to itself.
- 2,500 edited or cut-short models, through `show`, `explain` and `score`. None crashed, and every cut-short one was refused.
- `--out` through links, onto a pipe, onto a file written during training, and from six runs at once. Printing to a full disk, and piping the program into itself. No file was lost.
- A million rows of ten columns (25 s and 724 MB, and no slower with a cap), about 95,000 labels, a 209 MB model, and a tree 70,000 questions deep (3 minutes, with no crash).

### For the owner to decide
These follow README.md or NOTES.md, but could hurt a user. The worst is first.

1. **With validation rows, a cap often leaves fewer questions than the ticket's steps would.** This is the first open question in NOTES.md, and it isn't a rare case. On 100 made-up sets of 5,000 loans, with `--cost default=10 --hold-out 30 --max-questions 8`, it happened in 59. In two, the ticket's steps leave 8 questions and the program left 1.
   To see it, train on `x,y` with `1,A` nine times, `2,B` four times and `3,C` twice, validate on the one row `3,C`, and give `--min-leaf 1 --max-questions 1`. The ticket's steps keep "Is x at most 1.5?". The program prints the single leaf "predict A". Should the ticket or rule 5 win?
2. **Validation labels that training never saw prune the tree away, with no warning.** Train on examples/loans.csv, and validate on a copy with `Approve`, `Review` and `Deny`. The program exits with 0 and saves the single leaf "predict approve". The only sign is "questions 2 → 0, mistakes 160 → 160". Should it warn?
3. **A category that's spelled another way answers no, with no warning.** Train on `zone,y` with `1,a` and `2,b` twice each, with `--category zone --min-leaf 1`. `predict` gives `a` for the zone `1`, but `b` for `1.0`, which is how some exports write it. Should it warn about categories that training never saw?
4. **A real category named `NA` is read as missing, with no warning.** Train on `region,y` with `NA,a` and `EU,b` three times each, with `--min-leaf 1`. The tree is the single leaf "predict a", though region decides the label, and nothing printed says that half of the cells were missing. Should the summary count missing values?
5. **An `--out` in a folder that doesn't exist is found only after training.** The program exits with 2 and prints no tree, so the run is lost (9 s on 400,000 rows). Should that be checked first, like a file that isn't a model?
6. **A cap can make "Pruned on" rise,** which is the second open question in NOTES.md. examples/loans.csv, with `--hold-out 25 --min-leaf 3 --max-questions 1`, prints "mistakes 3 → 14". The numbers are true, but `show` doesn't say that a cap caused the rise.
