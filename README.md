# dtree

dtree is a command for people who have to explain every prediction that they make, such as why a loan was denied. You give it a CSV file of past cases, and it learns a decision tree that reads like a checklist. It can then label new cases, and show the questions and answers behind each label. If a case lacks a value, the tree asks a backup question about another column.

## Getting started

Run these commands in the project's folder. First build the program:

    stet build -o dtree

### Train a tree

The file examples/loans.csv has 160 past loan applications. This command learns to predict their `decision` column, and saves the tree as model.json. It holds out a quarter of the rows, and uses them to prune the questions that don't help. Every leaf has to hold at least three rows.

    ./dtree train examples/loans.csv --label decision --hold-out 25 --min-leaf 3 --out model.json

```
Predicts:    decision
Numbers:     income, rent, age, years_employed
Categories:  region
Grown on:    120 rows, at least 3 rows in a leaf, at most 30 questions deep
Pruned on:   40 validation rows (questions 4 → 2, mistakes 3 → 3)

Is income at most 39?  [120 rows: approve ×55, review ×37, deny ×28]
│  if missing: Is rent at most 685?  (agrees on 92 of 100 rows)
│   otherwise: take no
├─ yes: predict deny  [27 rows: deny ×27]
└─ no: Is years_employed at most 2.5?  [93 rows: approve ×55, review ×37, deny ×1]
   │  if missing: Is age at most 27.5?  (agrees on 69 of 80 rows)
   │    then try: Is rent above 1125?  (agrees on 57 of 77 rows)
   │    then try: Is income above 58.5?  (agrees on 56 of 77 rows)
   │   otherwise: take no
   ├─ yes: predict review  [32 rows: review ×31, deny ×1]
   └─ no: predict approve  [61 rows: approve ×55, review ×6]
```

Start at the first question, and follow yes or no until you reach a prediction. The brackets count the training rows that got that far. The "if missing" lines are the backups, which are tried in order when a row can't answer. `./dtree show model.json` prints the tree again, and `--brief` leaves out the backups.

### Predict

The file examples/applicants.csv has three new applicants, and `predict` gives each a label:

    ./dtree predict model.json examples/applicants.csv

```
row,prediction
1,approve
2,review
3,deny
```

### Explain

The second applicant gave neither an income nor their years of employment. `explain` shows how the backups decided the case:

    ./dtree explain model.json examples/applicants.csv --row 2

```
Row 2: decision = review
  1. Is income at most 39?  unknown (income is missing)
     Backup: Is rent at most 685?  no (rent is 1050)
  2. Is years_employed at most 2.5?  unknown (years_employed is missing)
     Backup: Is age at most 27.5?  yes (age is 23)
  Predict review, from this leaf  [32 rows: review ×31, deny ×1]
```

Without `--row`, every row is explained.

## What's proved, and what's only tested

A proved rule holds for every input, and Stet's prover checks it against the code. The proofs start from a file's names and cells, and end before anything is printed or saved.

**These rules are proved of training:**

- Each row of the training file is either held out or lands in exactly one leaf. Every node's counts are true, so a parent's are the sums of its children's.
- No leaf holds fewer rows than `--min-leaf` or is deeper than `--max-depth`, and the tree has no more questions than `--max-questions`.
- Each question is the best that's allowed for its rows, and a tie goes to the earlier column.
- Each leaf predicts the label that costs the least on its training rows.
- Each backup's "agrees on" figures are true, and none comes before one that agrees on a greater share of its rows.
- Pruning never adds cost on the validation rows, though a cap may. Every question that's left saves some cost on them, and the model's figures for both steps are true.
- A cap leaves a tree that fits as it is, and only removes questions from any other.
- Shuffling the training or the validation rows gives the same model, or else both orders are refused.
- Ignoring columns other than the label gives the same model as a training file without them, if both files are accepted.
- Once a file has passed the checks on its CSV and `--out`, training refuses it only for too few rows, a row without a label, a column or `--cost` label that isn't there, or a word for a number in the validation file.

**These rules are proved for any model, including one that you've edited:**

- A row's path follows the tree from its first question to a leaf.
- A backup is used only if the question and every backup above it can't be answered.
- A score counts each row once, and its mistakes and cost are the true totals.

Whenever a model is read, it's also checked against the rules for saved models in NOTES.md.

**The rest is only tested,** apart from some finer claims that `stet prove --list-claims` lists. In particular, no proof covers:

- reading CSV and options, or deciding whether a column holds numbers or categories;
- that each label gives its share of the held-out rows;
- ties within one column, or where a limit falls between two values;
- that a question gets the best backups, or any at all;
- which questions a cap keeps;
- warnings and all other printing, including that an explanation shows the path that was found;
- that a saved model reads back the same, or which files `--out` replaces;
- time and memory, or that the program never crashes.

The tests compare the program with a slow, plain version on random tables of up to 60 rows, though not with `--hold-out`. Scripts run the built program on up to six million rows and 450,000 columns.

## Options for training

| Option | What it does |
|-|-|
| `-l`, `--label COLUMN` | The column to predict. |
| `-o`, `--out MODEL` | Save the model, as JSON. An ordinary file is replaced only if it's empty, or is a model that `show` accepts. Any other is refused before training starts. |
| `--validation FILE` | Prune on these labeled rows. |
| `--hold-out PERCENT` | Or prune on this share of each label's rows, and grow on the rest. The number held out is rounded down. It may take a label's only row, and the tree then never predicts that label. Without it, no row is held out. |
| `--min-leaf N` | The fewest training rows in a leaf (5). |
| `--max-depth N` | The most questions on the way to a leaf (30). |
| `--max-questions N` | The most questions in the whole tree, 0 or more. Backups don't count. Without it, there's no cap. |
| `--backups N` | The most backups for each question (3). |
| `--category COLUMN` | Treat a column of numbers, such as postal codes, as categories. |
| `--ignore COLUMN` | Train as if the file didn't have this column, such as an id. |
| `--missing WORD` | A word that means "missing", in place of `?` and `NA`. An empty cell always does. |
| `--cost LABEL=N` | Getting a row with this true label wrong costs N, a whole number from 1 to 1000. Every other label costs 1. |

The last four options can be repeated.

For every command, the exit code is 1 for a mistake in the data or the model, and 2 for a wrong option or a file that can't be read or written.

## Columns and missing values

Rows are UTF-8 CSV with a header, and `-` in place of their file reads standard input. A column holds numbers if all of its known values are numbers, and otherwise it holds categories.

A cell is missing if it's empty or is one of the missing words. In a column of numbers, a missing word that's a number matches every cell of equal value, so `--missing -999` covers `-999.0` and `-9.99e2`. Labels and categories match by spelling, so `--missing 0` leaves the zone `00` alone. A model keeps its missing words, for `predict`, `explain` and `score`.

## Warnings

Training gives three kinds of warning. They go to standard error, and change neither the tree nor the exit code.

- **A column has both a number and a word,** and so holds categories. The warning names the first word's line.
- **A column holds only amounts,** which means that each known value would be a number without its commas and its `$`, `€`, `£` and `%` signs. The warning says `income looks like numbers`, and names the first one's line. The column still holds categories. Other spellings, such as `¥500`, `12kg`, `52 000` or `($20)`, go unnoticed if the column has no plain number.
- **A label has no validation row.** Pruning can't see the use of such a label, and may drop it however much it costs. So with `--validation` or `--hold-out`, each one that the tree was grown on gets a warning, such as `no validation row has the label "fraud"`. They're in sorted order, and after ten the rest are only counted.

The first two aren't given for the label, or for a column that's named by `--category` or `--ignore`.

## Capping the questions

To fit the checklist on a page, cap its questions. These rows would give four:

    ./dtree train examples/loans.csv --label decision --min-leaf 3 --max-questions 2

```
Predicts:    decision
Numbers:     income, rent, age, years_employed
Categories:  region
Grown on:    160 rows, at least 3 rows in a leaf, at most 30 questions deep
Pruned on:   no validation rows

Is income at most 39.5?  [160 rows: approve ×73, review ×50, deny ×37]
│  if missing: Is rent at most 685?  (agrees on 125 of 136 rows)
│   otherwise: take no
├─ yes: predict deny  [35 rows: deny ×35]
└─ no: Is years_employed at most 2.5?  [125 rows: approve ×73, review ×50, deny ×2]
   │  if missing: Is age at most 31.5?  (agrees on 93 of 106 rows)
   │   otherwise: take no
   ├─ yes: predict review  [46 rows: review ×44, approve ×1, deny ×1]
   └─ no: predict approve  [79 rows: approve ×72, review ×6, deny ×1]
```

With validation rows, "Pruned on" reads as it would without the cap. If the cap cut anything, the next line says what that cost on those rows:

    ./dtree train examples/loans.csv --label decision --hold-out 25 --min-leaf 3 --max-questions 1

```
Pruned on:   40 validation rows (questions 4 → 2, mistakes 3 → 3)
Capped at:   1 question (questions 2 → 1, mistakes 3 → 14)
```

## Costs and scores

The label that matters most is often rare. Only 10 of the 200 loans in examples/repayments.csv default, so the tree with the fewest mistakes is one leaf, "predict repaid". `score` judges a model on labeled rows, and shows that this one finds no default among some later loans:

    ./dtree train examples/repayments.csv --label outcome --hold-out 30 --min-leaf 15 --out model.json
    ./dtree score model.json examples/later_repayments.csv

```
Scored on:   100 rows (mistakes 6, cost 6)
default: 0 of 6 right, 6 taken for repaid
repaid: 94 of 94 right
```

Say that missing a default costs as much as five false alarms:

    ./dtree train examples/repayments.csv --label outcome --hold-out 30 --min-leaf 15 --cost default=5 --out model.json

```
Predicts:    outcome
Numbers:     credit_score, income
Categories:  (none)
Costs:       default=5
Grown on:    140 rows, at least 15 rows in a leaf, at most 30 questions deep
Pruned on:   60 validation rows (questions 1 → 1, cost 12 → 12)

Is credit_score at most 575?  [140 rows: repaid ×133, default ×7]
│  if missing: take no
├─ yes: predict default  [26 rows: repaid ×19, default ×7]
└─ no: predict repaid  [114 rows: repaid ×114]
```

    ./dtree score model.json examples/later_repayments.csv

```
Scored on:   100 rows (mistakes 14, cost 18)
default: 5 of 6 right, 1 taken for repaid
repaid: 81 of 94 right, 13 taken for default
```

That's more mistakes, but they cost 18, where the six missed defaults would cost 30. A model keeps its costs and is scored at them, so compare the totals of two models only if their costs are the same. Where a leaf doesn't predict the first label in its counts, `explain` says why:

    ./dtree explain model.json examples/later_repayments.csv --row 7

```
Row 7: outcome = default
  1. Is credit_score at most 575?  yes (credit_score is 550)
  Predict default, from this leaf  [26 rows: repaid ×19, default ×7]
  On these rows, predicting default costs 19, and repaid would cost 35
```

A cost's label is everything before the last `=`. It can be given only once, and some row of the training file has to have it, held out or not. `score` reads and refuses rows as `--validation` does, and `-` reads standard input.

## Saved models

A model is a JSON file with no checksum, so that you can adjust a tree by hand. One that contradicts itself is refused, but being accepted doesn't show that training made it. The rows aren't saved, so an edit such as a moved limit, a reversed backup, another cost or another "agrees on" can go unnoticed.

A cap that cut anything is saved with the model, even if there were no validation rows and so it isn't printed. A cap that the tree already fit isn't saved, and doesn't limit later edits. Models from before caps were saved count a cap's cuts under "Pruned on", which may then rise. A newer model passes for one of those if its `excludes_cap` mark is deleted and it has no cap.

## How the tree is made

- **Questions** ask whether a number is at most a limit, or whether a category is one value. The best lowers Gini impurity the most, times the number of rows that can answer it, as if each row stood there as many times as its label costs. Each answer has to come from at least `--min-leaf` rows. A tie goes to the earlier column, and then to the lower limit or the category that sorts first. Growth stops where no question lowers the impurity.
- **Backups** imitate a question with another column, one from each at most. They're judged on the rows that can answer both, and need `--min-leaf` of those for each answer too. They're chosen by how many more of those rows they send the right way than the commoner answer would, and then by column. Those that are chosen are listed and asked by the share of their rows that they agree on, highest first, and equal shares stay in the order that they were chosen in. A row that can answer no backup goes the way that most training rows answered, or to yes if they were even.
- **Luck** is mostly ruled out by two bars, and a backup that fails one takes none of the `--backups` places. The rows that it saves have to be at least the square root of the number that the commoner answer gets wrong. And if it gets any row wrong, it has to agree on more rows than it disagrees on, by at least three times the square root of the rows compared. So 27 of 36 passes, and 26 of 36 doesn't. On an even split of many rows, a column of random numbers still gets through 2 or 3 times in 100. A backup that gets no row wrong needs only the first bar, so one that's seldom filled in can be perfect by chance, and is then asked first.
- **Leaves** predict the label whose count times cost is greatest, or in a tie the one that sorts first.
- **Pruning** works up from the leaves, and keeps a question only if the mistakes that it and those below it make cost less than one leaf's would. So it may add mistakes, but never cost. That's always done on the training rows, which just removes clutter, and then on the validation rows, if there are any. Since those rows chose the tree, its cost on them flatters it a little.
- **A cap** comes last, and leaves a tree that fits as it is. Any other is cut one question at a time. Of those with a leaf on each side, the one that saves the least cost on the training rows becomes a leaf, or in a tie the one that's printed last. That stops once the tree fits and each that could be cut saves something, so there may be fewer questions than the cap. If there are validation rows, any question that no longer saves cost on them goes too, and so does any that could then be cut and saves nothing on the training rows. That can leave far fewer questions than the cap allows, or none.

Everything else counts each row once, whatever it costs: `--min-leaf`, `--hold-out`, backups, the last resort, and the printed counts and their order.

A million rows of ten columns take about 20 to 90 seconds to train, depending on the data, and about 1 GB of memory to train or predict.

## Finding your way in the code

src/main.stet is the command line, and src/train.stet has the steps of training in order. A claim stands at the top of the function that it's about, and the longer proofs are in src/proofs/. Tests are kept by subject, as in src/warnings.tests, src/cap.tests and src/model_file.tests, and src/plain.tests is the slow version that they compare with. To check a change, run `stet prove --thorough` and then `stet test --thorough --scripts`.
