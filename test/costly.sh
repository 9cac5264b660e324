#!/bin/sh
# Runs the built program on rows that weigh so much that the square of their weight needs over 64
# bits, and its fourth power over 128.
set -e

# One row in ten has the label of the other half.
awk 'BEGIN {
  print "x,y"
  for (i = 0; i < 6000000; i++) print i % 1000 "," ((i % 1000 < 500) != (i < 600000) ? "a" : "b")
}' > rows.csv

"$PROGRAM" train rows.csv --label y --max-depth 1 --cost a=1000 --cost b=999 --out model.json > tree
grep -qF 'Is x at most 499.5?  [6,000,000 rows: a ×3,000,000, b ×3,000,000]' tree

"$PROGRAM" score model.json - < rows.csv > scored
diff - scored <<'END'
Scored on:   6,000,000 rows (mistakes 600,000, cost 599,700,000)
a: 2,700,000 of 3,000,000 right, 300,000 taken for b
b: 2,700,000 of 3,000,000 right, 300,000 taken for a
END
