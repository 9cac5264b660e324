#!/bin/sh
# Runs the built program, $PROGRAM, in an empty folder.
set -e

printf 'size,kind\n1,small\n2,small\n8,large\n9,large\n' > rows.csv
"$PROGRAM" train rows.csv --label kind --min-leaf 2 > tree
grep -qF 'Is size at most 5?' tree
