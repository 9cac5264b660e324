#!/bin/sh
# Runs each command of the built program, $PROGRAM, in an empty folder.
set -e

printf 'size,color,kind\n1,red,small\n2,red,small\n8,tan,large\n9,tan,large\n' > rows.csv
"$PROGRAM" train rows.csv --label kind --min-leaf 2 --validation rows.csv --out model.json > tree
grep -qF 'Is size at most 5?' tree
"$PROGRAM" show model.json | diff tree -

printf 'size,color\n,tan\n3,\n' > new.csv
"$PROGRAM" predict model.json new.csv > predicted
printf 'row,prediction\n1,large\n2,small\n' | diff - predicted
"$PROGRAM" explain model.json - --row 1 < new.csv > path
grep -qF 'Backup: Is color "red"?  no (color is "tan")' path

code=0
"$PROGRAM" train rows.csv --label shape 2> error || code=$?
test "$code" = 1
grep -qF 'no column named "shape"' error

# Rows that come through standard input aren't overwritten either.
cp rows.csv only.csv
code=0
"$PROGRAM" train - --label kind --min-leaf 2 --out only.csv < only.csv > tree 2> error || code=$?
cmp rows.csv only.csv
test "$code" = 1
grep -qF 'only.csv: --out would overwrite this input' error

# Trains with --out $1, and expects the exit code $2 and the message $3.
refuses() {
  code=0
  "$PROGRAM" train rows.csv --label kind --min-leaf 2 --out "$1" > tree 2> error || code=$?
  test "$code" = "$2"
  test ! -s tree
  grep -qF "$3" error
}

# A file that isn't a model is kept, by whatever name it's reached, and however large it is.
echo mine > notes
ln -s notes link
refuses link 1 "isn't a model"
refuses /dev/fd/3 1 "isn't a model" 3>> notes
test "$(cat notes)" = mine
truncate -s 100G notes  # This takes no room on the disk.
refuses notes 1 "isn't a model"
rm notes

# A folder can't be written, and a device can, even if the shell has sent it to a file.
mkdir folder
refuses folder 2 "it's a folder"
"$PROGRAM" train rows.csv --label kind --min-leaf 2 --validation rows.csv --out /dev/null > tree
echo earlier > log
"$PROGRAM" train rows.csv --label kind --min-leaf 2 --validation rows.csv --out /dev/stdout >> log
echo earlier | cat - model.json tree | diff - log
