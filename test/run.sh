#!/bin/sh
# Runs each command of the built program, $PROGRAM, in an empty folder.
set -e

printf 'size,color,kind\n1,red,small\n2,red,small\n8,tan,large\n9,tan,large\n' > rows.csv
"$PROGRAM" train rows.csv --label kind --min-leaf 2 --validation rows.csv --out model.json > tree
grep -qF 'Is size at most 5?' tree
"$PROGRAM" show model.json | diff tree -

printf 'size,color\n,tan\n3,\n' > new.csv
"$PROGRAM" predict model.json new.csv > predicted
printf 'row,prediction\n1,large\n2,small\n' | diff - predicted
"$PROGRAM" explain model.json - --row 1 < new.csv > path
grep -qF 'Backup: Is color "red"?  no (color is "tan")' path

code=0
"$PROGRAM" train rows.csv --label shape 2> error || code=$?
test "$code" = 1
grep -qF 'no column named "shape"' error

# Rows that come through standard input aren't overwritten either.
cp rows.csv only.csv
code=0
"$PROGRAM" train - --label kind --min-leaf 2 --out only.csv < only.csv > tree 2> error || code=$?
cmp rows.csv only.csv
test "$code" = 1
grep -qF 'only.csv: --out would overwrite this input' error
