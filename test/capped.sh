#!/bin/sh
# Runs the built program with caps that cut thousands of questions, from a wide and a deep tree.
set -e

questions() { grep -c '?  \[' "$1"; }

# Half of the labels follow a. The rest are random, and give a question for every few rows.
awk 'BEGIN {
  srand(1); print "a,b,y"
  for (i = 0; i < 100000; i++) {
    a = int(rand() * 90000)
    print a "," int(rand() * 90000) "," int(rand() < 0.5 ? a / 30000 : rand() * 3)
  }
}' > noise.csv

train="train noise.csv --label y --min-leaf 1 --max-depth 60 --cost 0=2"
"$PROGRAM" $train --out full.json > full
all=$(questions full)
test "$all" -gt 10000
"$PROGRAM" $train --max-questions "$all" --out fits.json | cmp full -
cmp full.json fits.json

"$PROGRAM" $train --max-questions 200 --hold-out 30 --out cut.json > cut
test "$(questions cut)" -gt 0
test "$(questions cut)" -le 200
"$PROGRAM" show cut.json | cmp cut -

# Labels that alternate give a chain, in which every other question saves nothing by itself.
awk 'BEGIN { print "x,y"; for (i = 0; i < 3000; i++) print i "," i % 2 }' > chain.csv
train="train chain.csv --label y --min-leaf 1 --max-depth 3000 --max-questions 8"
"$PROGRAM" $train > cut
test "$(questions cut)" = 7
"$PROGRAM" $train --validation chain.csv > cut
grep -qF '3,000 validation rows (questions 2,999 → 2,999, mistakes 0 → 0)' cut
grep -qFx 'Capped at:   8 questions (questions 2,999 → 7, mistakes 0 → 1,496)' cut
