# dtree

Grows a classification tree that reads like a checklist, prunes it on validation rows, and prints the path behind any prediction. Each question has backups, for rows that can't answer it.

    stet build -o dtree

## Train

    ./dtree train examples/loans.csv --label decision --hold-out 25 --min-leaf 3 --out model.json

```
Predicts:    decision
Numbers:     income, rent, age, years_employed
Categories:  region
Grown on:    120 rows, at least 3 rows in a leaf, at most 30 questions deep
Pruned on:   40 validation rows (questions 4 → 2, mistakes 3 → 3)

Is income at most 39?  [120 rows: approve ×55, review ×37, deny ×28]
│  if missing: Is rent at most 685?  (agrees on 92 of 100 rows)
│   otherwise: take no
├─ yes: predict deny  [27 rows: deny ×27]
└─ no: Is years_employed at most 2.5?  [93 rows: approve ×55, review ×37, deny ×1]
   │  if missing: Is age at most 27.5?  (agrees on 69 of 80 rows)
   │    then try: Is rent above 1125?  (agrees on 57 of 77 rows)
   │    then try: Is income above 58.5?  (agrees on 56 of 77 rows)
   │   otherwise: take no
   ├─ yes: predict review  [32 rows: review ×31, deny ×1]
   └─ no: predict approve  [61 rows: approve ×55, review ×6]
```

`./dtree show model.json` prints it again, and `--brief` leaves out the backups.

| Option | |
|-|-|
| `-l`, `--label COLUMN` | The column to predict. |
| `-o`, `--out MODEL` | Save the model, as JSON. |
| `--validation FILE` | Prune on these labeled rows. |
| `--hold-out PERCENT` | Or prune on this share of each label's rows, and grow on the rest. |
| `--min-leaf N` | The fewest training rows in a leaf (5). |
| `--max-depth N` | The most questions on the way to a leaf (30). |
| `--backups N` | The most backups for each question (3). |
| `--category COLUMN` | Treat a column of numbers, such as postal codes, as categories. |
| `--ignore COLUMN` | Never ask about a column, such as an id. |
| `--missing WORD` | A word that means "missing", in place of `?` and `NA`. An empty cell always does. |

The last three can be repeated. Rows are UTF-8 CSV with a header, and `-` in place of their file reads standard input. A column holds numbers if all of its known values are numbers, and otherwise categories.

## Predict and explain

    ./dtree predict model.json examples/applicants.csv

```
row,prediction
1,approve
2,review
3,deny
```

    ./dtree explain model.json examples/applicants.csv --row 2

```
Row 2: decision = review
  1. Is income at most 39?  unknown (income is missing)
     Backup: Is rent at most 685?  no (rent is 1050)
  2. Is years_employed at most 2.5?  unknown (years_employed is missing)
     Backup: Is age at most 27.5?  yes (age is 23)
  Predict review, from this leaf  [32 rows: review ×31, deny ×1]
```

Without `--row`, every row is explained. The exit code is 1 for a mistake in the data or the model, and 2 for a wrong option or a file that can't be read or written.

## How the tree is made

- **Questions** ask whether a number is at most a limit, or whether a category is one value. The best lowers Gini impurity the most, times the number of rows that can answer it. Each answer has to come from at least `--min-leaf` rows. A tie goes to the earlier column, and then to the lower limit or the category that sorts first. Growth stops where no question lowers the impurity.
- **Backups** imitate a question with another column, one from each at most. They're judged on the rows that can answer both, and need `--min-leaf` of those for each answer too. They're ranked by how many more of those rows they send the right way than the commoner answer would, and then by column. To rule out most luck, that has to be at least the square root of the number that the commoner answer gets wrong. A row that can answer no backup goes the way that most training rows answered, or to yes if they were even.
- **Leaves** predict their commonest label, or in a tie the one that sorts first.
- **Pruning** works up from the leaves, and keeps a question only if it and those below it make fewer mistakes than one leaf would. That's always done on the training rows, which just removes clutter, and then on the validation rows, if there are any. Since those rows chose the tree, its mistakes on them flatter it a little.

A million rows of ten columns take about 25 seconds to train, and about 1 GB of memory to train or predict.

## What's proved, and what's tested

Proved, for every tree that training returns:
- Every node, pruned or not, counts exactly the training rows that its questions and backups send to it. So each lands in one leaf, and a parent's count is the sum of its children's. The rows trained on and held out add up to the file's. That they don't overlap, and the counts by label, are only tested.
- Shuffling the training rows gives an identical model, with `--hold-out` too. Shuffling a `--validation` file is only tested.
- Of the questions that the columns offer, the one with the highest score is chosen, and the first in a tie. Scores are compared exactly. Working out the scores and each column's offer is only tested.
- Pruning never adds mistakes on the validation rows, and cutting any question that's left would add some.
- A backup is used only if the values for the question and for every backup above it are missing, and the last resort only if all of them are. Choosing and ranking the backups is only tested.
- The steps found for a row follow the tree's rules from the root to the leaf that gives its prediction. Their wording is only tested.

Checked on every split: no leaf holds fewer rows than the minimum. It's proved that no tree gets past that check, and only tested that the search never trips it. A saved model's counts and minimum are checked again when it's read.

Growing, backups, pruning and predictions are also compared with a slow, plain version, on random tables. Reading CSV, saving models and all printing are only tested.
