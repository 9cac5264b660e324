# dtree

Grows a classification tree that reads like a checklist, prunes it on validation rows, and prints the path behind any prediction. Each question has backups, for rows that can't answer it.

    stet build -o dtree

## Train

    ./dtree train examples/loans.csv --label decision --hold-out 25 --min-leaf 3 --out model.json

```
Predicts:    decision
Numbers:     income, rent, age, years_employed
Categories:  region
Grown on:    120 rows, at least 3 rows in a leaf, at most 30 questions deep
Pruned on:   40 validation rows (questions 4 → 2, mistakes 3 → 3)

Is income at most 39?  [120 rows: approve ×55, review ×37, deny ×28]
│  if missing: Is rent at most 685?  (agrees on 92 of 100 rows)
│   otherwise: take no
├─ yes: predict deny  [27 rows: deny ×27]
└─ no: Is years_employed at most 2.5?  [93 rows: approve ×55, review ×37, deny ×1]
   │  if missing: Is age at most 27.5?  (agrees on 69 of 80 rows)
   │    then try: Is rent above 1125?  (agrees on 57 of 77 rows)
   │    then try: Is income above 58.5?  (agrees on 56 of 77 rows)
   │   otherwise: take no
   ├─ yes: predict review  [32 rows: review ×31, deny ×1]
   └─ no: predict approve  [61 rows: approve ×55, review ×6]
```

`./dtree show model.json` prints it again, and `--brief` leaves out the backups.

| Option | |
|-|-|
| `-l`, `--label COLUMN` | The column to predict. |
| `-o`, `--out MODEL` | Save the model, as JSON. An ordinary file is replaced only if it's empty, or is a model that `show` accepts. Any other is refused before training starts. |
| `--validation FILE` | Prune on these labeled rows. |
| `--hold-out PERCENT` | Or prune on this share of each label's rows, and grow on the rest. It may take a label's only row, and the tree then never predicts that label. Without it, no row is held out. |
| `--min-leaf N` | The fewest training rows in a leaf (5). |
| `--max-depth N` | The most questions on the way to a leaf (30). |
| `--max-questions N` | The most questions in the whole tree, 0 or more. Backups don't count. Without it, there's no cap. |
| `--backups N` | The most backups for each question (3). |
| `--category COLUMN` | Treat a column of numbers, such as postal codes, as categories. |
| `--ignore COLUMN` | Train as if the file didn't have this column, such as an id. |
| `--missing WORD` | A word that means "missing", in place of `?` and `NA`. An empty cell always does. |
| `--cost LABEL=N` | Getting a row with this true label wrong costs N, a whole number from 1 to 1000. Every other label costs 1. |

The last four can be repeated. Rows are UTF-8 CSV with a header, and `-` in place of their file reads standard input. A column holds numbers if all of its known values are numbers, and otherwise categories. One that has both a number and a word gets a warning with the first word's line, unless it's the label or is named by `--category` or `--ignore`. With the same exceptions, a column of categories gets the warning `income looks like numbers` if each known value would be a number without its commas and its `$`, `€`, `£` and `%` signs. It names the first one's line, and the column still holds categories. Other spellings, such as `¥500`, `12kg`, `52 000` or `($20)`, go unnoticed if the column has no plain number.

Pruning can't see the use of a label that no validation row has, and may drop it however much it costs. So with `--validation` or `--hold-out`, each such label that the tree was grown on gets a warning, such as `no validation row has the label "fraud"`. They're in sorted order, and after ten the rest are only counted. Warnings go to standard error, and change neither the tree nor the exit code.

In a column of numbers, a missing word that's a number matches every cell of equal value, so `--missing -999` covers `-999.0` and `-9.99e2`. Labels and categories match by spelling, so `--missing 0` leaves the zone `00` alone. A model keeps its missing words, for `predict`, `explain` and `score`.

To fit the checklist on a page, cap its questions. These rows would give four:

    ./dtree train examples/loans.csv --label decision --min-leaf 3 --max-questions 2

```
Predicts:    decision
Numbers:     income, rent, age, years_employed
Categories:  region
Grown on:    160 rows, at least 3 rows in a leaf, at most 30 questions deep
Pruned on:   no validation rows

Is income at most 39.5?  [160 rows: approve ×73, review ×50, deny ×37]
│  if missing: Is rent at most 685?  (agrees on 125 of 136 rows)
│   otherwise: take no
├─ yes: predict deny  [35 rows: deny ×35]
└─ no: Is years_employed at most 2.5?  [125 rows: approve ×73, review ×50, deny ×2]
   │  if missing: Is age at most 31.5?  (agrees on 93 of 106 rows)
   │   otherwise: take no
   ├─ yes: predict review  [46 rows: review ×44, approve ×1, deny ×1]
   └─ no: predict approve  [79 rows: approve ×72, review ×6, deny ×1]
```

With validation rows, "Pruned on" reads as it would without the cap. If the cap cut anything, the next line says what that cost on those rows:

    ./dtree train examples/loans.csv --label decision --hold-out 25 --min-leaf 3 --max-questions 1

```
Pruned on:   40 validation rows (questions 4 → 2, mistakes 3 → 3)
Capped at:   1 question (questions 2 → 1, mistakes 3 → 14)
```

A cap that cut anything is saved with the model. Models from before caps were saved count a cap's cuts under "Pruned on", which may then rise.

## Predict and explain

    ./dtree predict model.json examples/applicants.csv

```
row,prediction
1,approve
2,review
3,deny
```

    ./dtree explain model.json examples/applicants.csv --row 2

```
Row 2: decision = review
  1. Is income at most 39?  unknown (income is missing)
     Backup: Is rent at most 685?  no (rent is 1050)
  2. Is years_employed at most 2.5?  unknown (years_employed is missing)
     Backup: Is age at most 27.5?  yes (age is 23)
  Predict review, from this leaf  [32 rows: review ×31, deny ×1]
```

Without `--row`, every row is explained. The exit code is 1 for a mistake in the data or the model, and 2 for a wrong option or a file that can't be read or written.

## Costs and scores

The label that matters most is often rare. Only 10 of the 200 loans in examples/repayments.csv default, so the tree with the fewest mistakes is one leaf, "predict repaid". `score` judges a model on labeled rows, and shows that this one finds no default among some later loans:

    ./dtree train examples/repayments.csv --label outcome --hold-out 30 --min-leaf 15 --out model.json
    ./dtree score model.json examples/later_repayments.csv

```
Scored on:   100 rows (mistakes 6, cost 6)
default: 0 of 6 right, 6 taken for repaid
repaid: 94 of 94 right
```

Say that missing a default costs as much as five false alarms:

    ./dtree train examples/repayments.csv --label outcome --hold-out 30 --min-leaf 15 --cost default=5 --out model.json

```
Predicts:    outcome
Numbers:     credit_score, income
Categories:  (none)
Costs:       default=5
Grown on:    140 rows, at least 15 rows in a leaf, at most 30 questions deep
Pruned on:   60 validation rows (questions 1 → 1, cost 12 → 12)

Is credit_score at most 575?  [140 rows: repaid ×133, default ×7]
│  if missing: take no
├─ yes: predict default  [26 rows: repaid ×19, default ×7]
└─ no: predict repaid  [114 rows: repaid ×114]
```

    ./dtree score model.json examples/later_repayments.csv

```
Scored on:   100 rows (mistakes 14, cost 18)
default: 5 of 6 right, 1 taken for repaid
repaid: 81 of 94 right, 13 taken for default
```

That's more mistakes, but they cost 18, where the six missed defaults would cost 30. A model keeps its costs and is scored at them, so compare the totals of two models only if their costs are the same. Where a leaf doesn't predict the first label in its counts, `explain` says why:

    ./dtree explain model.json examples/later_repayments.csv --row 7

```
Row 7: outcome = default
  1. Is credit_score at most 575?  yes (credit_score is 550)
  Predict default, from this leaf  [26 rows: repaid ×19, default ×7]
  On these rows, predicting default costs 19, and repaid would cost 35
```

A cost's label is everything before the last `=`. It can be given only once, and some row of the training file has to have it, held out or not. `score` reads and refuses rows as `--validation` does, and `-` reads standard input.

## How the tree is made

- **Questions** ask whether a number is at most a limit, or whether a category is one value. The best lowers Gini impurity the most, times the number of rows that can answer it, as if each row stood there as many times as its label costs. Each answer has to come from at least `--min-leaf` rows. A tie goes to the earlier column, and then to the lower limit or the category that sorts first. Growth stops where no question lowers the impurity.
- **Backups** imitate a question with another column, one from each at most. They're judged on the rows that can answer both, and need `--min-leaf` of those for each answer too. They're chosen by how many more of those rows they send the right way than the commoner answer would, and then by column. Those that are chosen are listed and asked by the share of their rows that they agree on, highest first, and equal shares stay in the order that they were chosen in. A row that can answer no backup goes the way that most training rows answered, or to yes if they were even.
- **Luck** is mostly ruled out by two bars, and a backup that fails one takes none of the `--backups` places. The rows that it saves have to be at least the square root of the number that the commoner answer gets wrong. And if it gets any row wrong, it has to agree on more rows than it disagrees on, by at least three times the square root of the rows compared. So 27 of 36 passes, and 26 of 36 doesn't. On an even split of many rows, a column of random numbers still gets through 2 or 3 times in 100. A backup that gets no row wrong needs only the first bar, so one that's seldom filled in can be perfect by chance, and is then asked first.
- **Leaves** predict the label whose count times cost is greatest, or in a tie the one that sorts first.
- **Pruning** works up from the leaves, and keeps a question only if the mistakes that it and those below it make cost less than one leaf's would. So it may add mistakes, but never cost. That's always done on the training rows, which just removes clutter, and then on the validation rows, if there are any. Since those rows chose the tree, its cost on them flatters it a little.
- **A cap** comes last, and leaves a tree that fits as it is. Any other is cut one question at a time. Of those with a leaf on each side, the one that saves the least cost on the training rows becomes a leaf, or in a tie the one that's printed last. That stops once the tree fits and each that could be cut saves something, so there may be fewer questions than the cap. If there are validation rows, any question that no longer saves cost on them goes too, and so does any that could then be cut and saves nothing on the training rows.

Everything else counts each row once, whatever it costs: `--min-leaf`, `--hold-out`, backups, the last resort, and the printed counts and their order.

A million rows of ten columns take about 20 to 90 seconds to train, depending on the data, and about 1 GB of memory to train or predict.

## What's proved, and what's tested

The proofs start from a file's names and cells, and end at the model, a row's path through it, or a score's counts. It's only tested that nothing crashes or runs forever. So is the choice of whether a column holds numbers or categories, with or without `--category`: the rules below take that choice as given.

Proved, for every tree that training returns, with or without `--hold-out`, `--validation` or `--max-questions`:
- **Rows.** Each row of the file is either grown on or held out, and never both. The number held out is the share, rounded down. That each label gives its share is only tested.
- **Counts.** Every node counts exactly the training rows that its questions and backups send to it, in all and for each label. So each row lands in one leaf, and a parent's counts are the sums of its children's.
- **Leaves.** No other label would cost less on a leaf's training rows than the one that it predicts, and none that ties sorts before it. The model has the costs that training was given.
- **Limits.** No leaf holds fewer rows than `--min-leaf`, or is deeper than `--max-depth`.
- **Questions.** Each is the best for its node's rows, by the measure in "How the tree is made", of all the questions that get each answer from at least `--min-leaf` rows. A tie goes to the earlier column of the file. Before pruning, a branch ends only at the maximum depth or where no such question would help. Ties within one column, and where a limit falls between two training values, are only tested.
- **Backups.** Each "agrees on X of Y rows" is true of the node's training rows, and the last resort is the answer that most of them gave. No backup comes before one that agrees on a greater share of its rows, and each that gets a row wrong passes the second bar against luck. The first bar, the order of equal shares, and that a question gets the best backups, or any at all, are only tested.
- **Pruning** cuts just the questions that save no cost, working up from the leaves, first on the training rows and then on any validation rows. That second pass never adds cost on the validation rows, though a cap may. Every question that's left saves some cost on them, even under a cap.
- **"Pruned on"** has the true numbers of validation rows, questions, and mistakes or cost. Before each arrow is the tree as pruned on its training rows, and after it is the tree as pruned on the validation rows, before any cap. So its cost never rises.
- **"Capped at"** is there just if there are validation rows and the pruned tree didn't fit. It has the cap, and the true numbers for the pruned tree and the final one.
- **The cap.** The tree never has more questions than the cap. If the pruned tree fits, it's left as it is, and so is its summary. Otherwise it only loses questions. Those that stay keep their limits, counts and backups, and each with a leaf on both sides saves some cost on the training rows. Which questions stay, and how many, is only tested. There may be far fewer than the cap allows, or none, especially with validation rows.
- **Shuffling** the rows of the training file or the validation file gives an identical model, or else both orders are refused. The line that a message names may differ.
- **Missing values.** A cell is read as missing if it's empty, is a missing word, or is in a column of numbers and equals a missing word that's a number. No other cell is.
- **Ignoring** columns gives the same model as a training file without them, if both are accepted. That ignored columns of a validation file change nothing is only tested.
- **Refusals.** Once a file has passed the checks on its CSV, its header and `--out`, training refuses it only if it lacks a column or a label that an option names, or a row's label, or has too few rows. A validation file is refused only if it has no rows, lacks a label or a needed column, or has a word for a needed number.

Proved, for any model, including one that's read from a file:
- A parent's counts are the sums of its children's, for each label, or else the file is refused.
- Each leaf predicts the label whose count times cost is greatest, at the model's costs.
- Each cell that the tree asks about comes from the column of that name, and is missing by the same rule as in training.
- A backup is used only if the values for the question and for every backup above it are missing, and the last resort only if all of them are.
- The steps found for a row follow the tree's rules from the root to a leaf, and each names the question, backup or last resort that decided it. Printing those steps and that leaf's label, under the right row's number, is only tested.
- A score counts each row once, under its own label and the one that's predicted for it, and its mistakes and cost are the true totals. It refuses a file for the same reasons as a validation file, and no others. Scoring a model on its own validation file gives the cost that "Capped at" ends with, or else "Pruned on". Sorting and printing a score's lines is only tested.

Checked whenever a model is read: its counts add up, its costs are in range and name each label once, its backups', its pruning's and its cap's counts are within the bounds in NOTES.md, and it keeps the limits and the cap that it states. Its pruning can't add cost, unless it lacks the mark that training now saves, and so passes for an earlier model. That doesn't show that training made it. A model has no checksum, so that you can adjust a tree by hand. The rows aren't saved either, so an edit such as a moved limit, a reversed backup, another cost or another "agrees on" can go unnoticed.

Only tested: reading CSV and options, passing them on to training, saving and loading models, that costs of 1 leave no trace, the two costs that `explain` compares, which files `--out` replaces, warnings, time and memory, and all printing. Trees, counts, backups, pruning, caps and predictions are compared with a slow, plain version on random tables of up to 60 rows, with and without costs, and so are the printed tree, predictions, explanations and scores. That comparison leaves out `--hold-out`. Scripts run the built program on half a million rows, on six million at the highest costs, on 450,000 columns, and with caps that cut thousands of questions.
