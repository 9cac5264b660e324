#!/bin/sh
# Runs the built program on many rows, and on a very deep tree.
set -e

# The label follows x and color, a twentieth of the labels are wrong, and echo is a backup for x.
awk 'BEGIN {
  srand(1)
  for (i = 0; i < 500000; i++) {
    x = int(rand() * 1000); color = "c" int(rand() * 3)
    is_high = (x >= 500 && color != "c0") != (rand() < 0.05)
    print (rand() < 0.1 ? "" : x) "," (x + int(rand() * 20)) "," color "," (is_high ? "high" : "low")
  }
}' > body
{ echo x,echo,color,y; cat body; } > rows.csv
{ echo x,echo,color,y; sort body; } > reordered.csv

"$PROGRAM" train rows.csv --label y --hold-out 20 --out model.json > tree
"$PROGRAM" train reordered.csv --label y --hold-out 20 --out reordered.json > /dev/null
cmp model.json reordered.json
grep -qF 'Grown on:    400,000 rows' tree

"$PROGRAM" predict model.json rows.csv > predicted
right=$(paste -d, rows.csv predicted | awk -F, '$4 == $6' | wc -l)
test "$right" -gt 470000
test "$("$PROGRAM" explain model.json rows.csv | grep -c '^Row ')" = 500000
"$PROGRAM" score model.json rows.csv | tr -d , > scored
grep -qF "500000 rows (mistakes $((500000 - right)) " scored

# High costs make the Gini gains too large to compare in 128 bits. Equal ones change no question.
"$PROGRAM" train rows.csv --label y --hold-out 20 --cost high=1000 --cost low=1000 > costly
sed '1,/^$/d' tree > questions
sed '1,/^$/d' costly | cmp questions -

# Labels that alternate give a chain with a question for each row.
awk 'BEGIN { print "x,y"; for (i = 0; i < 3000; i++) print i "," i % 2 }' > chain.csv
"$PROGRAM" train chain.csv --label y --min-leaf 1 --max-depth 3000 --out chain.json > /dev/null
"$PROGRAM" explain chain.json chain.csv --row 3000 > path
grep -qF '  2999. Is x at most 2998.5?  no' path
