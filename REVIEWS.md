# Reviews

Items 1, 2 and 6 to 10 below have since been settled by the owner. README.md and NOTES.md have today's rules.

## 2027-01-07, at 48cf404 (after `--max-questions`)

**No bug found.**

### What was tried, on the built program
- 4,000 random tables of up to 130 rows, against a separate version written from README.md. They had ties, missing values, odd text, costs, caps and validation files. Trees, limits, backups, predictions and score totals all agreed, `explain` gave the same labels, and `show` gave back each tree. With `--hold-out`, each label gave its share, and shuffling changed nothing.
- The edges of the numeric options, the largest and smallest floats, line endings, stray quotes, a byte-order mark, control characters, and a file joined to itself.
- 2,500 edited or cut-short models, through `show`, `explain` and `score`. None crashed, and every cut-short one was refused.
- `--out` through links, onto a pipe, onto a file written during training, and from six runs at once. Printing to a full disk, and piping the program into itself. No file was lost.
- A million rows of ten columns (25 s and 724 MB, and no slower with a cap), about 95,000 labels, a 209 MB model, and a tree 70,000 questions deep (3 minutes, with no crash).

### For the owner to decide
These follow README.md or NOTES.md, but could hurt a user. The worst is first.

1. **With validation rows, a cap often leaves fewer questions than the ticket's steps would.** This is the first open question in NOTES.md, and it isn't a rare case. On 100 made-up sets of 5,000 loans, with `--cost default=10 --hold-out 30 --max-questions 8`, it happened in 59. In two, the ticket's steps leave 8 questions and the program left 1.
   To see it, train on `x,y` with `1,A` nine times, `2,B` four times and `3,C` twice, validate on the one row `3,C`, and give `--min-leaf 1 --max-questions 1`. The ticket's steps keep "Is x at most 1.5?". The program prints the single leaf "predict A". Should the ticket or rule 5 win?
2. **Validation labels that training never saw prune the tree away, with no warning.** Train on examples/loans.csv, and validate on a copy with `Approve`, `Review` and `Deny`. The program exits with 0 and saves the single leaf "predict approve". The only sign is "questions 2 → 0, mistakes 160 → 160". Should it warn?
3. **A category that's spelled another way answers no, with no warning.** Train on `zone,y` with `1,a` and `2,b` twice each, with `--category zone --min-leaf 1`. `predict` gives `a` for the zone `1`, but `b` for `1.0`, which is how some exports write it. Should it warn about categories that training never saw?
4. **A real category named `NA` is read as missing, with no warning.** Train on `region,y` with `NA,a` and `EU,b` three times each, with `--min-leaf 1`. The tree is the single leaf "predict a", though region decides the label, and nothing printed says that half of the cells were missing. Should the summary count missing values?
5. **An `--out` in a folder that doesn't exist is found only after training.** The program exits with 2 and prints no tree, so the run is lost (9 s on 400,000 rows). Should that be checked first, like a file that isn't a model?
6. **A cap can make "Pruned on" rise,** which is the second open question in NOTES.md. examples/loans.csv, with `--hold-out 25 --min-leaf 3 --max-questions 1`, prints "mistakes 3 → 14". The numbers are true, but `show` doesn't say that a cap caused the rise.

## 2027-01-07, at a8b1470 (where the review above didn't look)

**No bug found.**

### What was tried, on the built program
- 600 random tables of up to 3,000 rows, with numbers from 1e-300 to 1e300, against builds from before each of the five tickets. Every old model gave the same `show`, `predict` and `explain`. Training matched the last three builds, and differed from the first two, which predate the shorter limits of 1277535. A cap that fits gave the bytes of the build before caps.
- On those tables, with costs and a cap, following the printed tree gave the labels of `predict`, and shuffling the rows and adding an ignored column changed nothing. README.md's examples print what it shows.
- Pipes that stall for 150 s on either side, named and non-blocking pipes, closed streams, signals during training, a save that runs out of room, and a model and rows replaced during 1,000 predictions. Twenty odd file names, odd `--missing` words, and odd CSV. No file was lost, and no output was cut short.
- A 4.5 GB file (4 s and 8.7 GB), cells of 30 MB, 500 columns of 0 and 1 (27 s), 20,000 columns of measurements, 300,000 distinct categories, columns that are 97% missing, 10,000 `--cost` options and 20,000 `--ignore` options. Nothing crashed or took over a minute.

### For the owner to decide
None of these breaks a rule in README.md or NOTES.md, but each could hurt a user. The worst is first, and the six above are still open.

7. **`--hold-out` can take none of a rare label's rows, and pruning then drops that label, despite its cost.** Train on `x,y` with 1,000 `ok` rows (x from 0 to 999) and 9 `fraud` rows (x from 2000 to 2008), with `--cost fraud=50`. The tree finds all 9, and does with `--hold-out 20` too. With `--hold-out 10` it's the single leaf "predict ok", and the summary says "questions 1 → 0, cost 0 → 0", which reads as a perfect result. Should it warn when a label has no validation row?
8. **A weak backup that's always filled in outranks a perfect one that's often blank.** Take 1,000 rows with an income `i` from 0 to 999, denied below 500. Give every tenth a payslip of `i`, and all a zone that agrees with the label in three rows of five. The tree asks zone first (agrees on 600 of 1,000), and then payslip (100 of 100). So an applicant with no income and a payslip of 900 is denied for their zone. Should backups be ranked by the share that they get right?
9. **Numbers written as `"52,000"` or `$52000` become categories, with no warning, if the whole column is written so.** Train on the 80 incomes from `"10,000"` to `"89,000"`, denied below 50,000. The tree is the single leaf "predict approve", and the only sign is that income is listed under Categories. Should it warn?
10. **Where a question splits its rows evenly, a column of random numbers usually becomes its backup.** README.md says that the square root rules out most luck. With 5,000 rows split in half by income, a random `shoe` column got through in 133 of 200 tries, as in "Is shoe above 489.5? (agrees on 2,572 of 5,000 rows)". `explain` would then give that as the reason. At a split of 45 to 55, none did. Should the bar be higher?
11. **A second `--validation` replaces the first, with no warning.** Train on examples/loans.csv, and give it and then a file of its first three rows as `--validation`. It exits with 0, and prunes on just the three ("questions 2 → 1"). Should a repeat be refused?
12. **A no-break space isn't dropped like other spaces,** which is another way into item 3. For `north` followed by U+00A0, as text pasted from a web page may have, `explain` prints `Is x "north"?  no (x is "north ")`. Should it be dropped?
