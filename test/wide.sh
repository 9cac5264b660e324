#!/bin/sh
# Runs the built program on a few rows of very many columns, as a genetic study has.
set -e

awk 'BEGIN {
  for (c = 0; c < 450000; c++) printf "site%08d,", c
  print "y"
  for (r = 0; r < 10; r++) {
    for (c = 0; c < 450000; c++) printf "%d,", c == 449999 ? r % 2 : c % 7
    print r % 2 ? "ill" : "well"
  }
}' > rows.csv

timeout 60 "$PROGRAM" train rows.csv --label y --out model.json > tree
grep -qF 'Is site00449999 at most 0.5?' tree
timeout 60 "$PROGRAM" predict model.json rows.csv > predicted
grep -qx '10,ill' predicted
timeout 60 "$PROGRAM" score model.json rows.csv > scored
grep -qx 'ill: 5 of 5 right' scored
