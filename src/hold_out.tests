import ./samples { examples }

test "each row goes to one side, and each label gives its share" (
  is_rare: List<Bool>,
  percent: Percent,
) {
  rows = examples(List.filled_by(is_rare.size, at => "{at} {if is_rare[at] { "B" } else { "A" }}"))
  (growing, held) = divide(rows, percent)
  expect held.size == rows.size * percent / 100
  for row in rows { expect (growing + held).count(each => each == row) == 1 }
  for label in ["A", "B"] {
    share = rows.count(row => row.label == label) * percent
    expect (100 * held.count(row => row.label == label) - share).abs() < 100
  }
}

test "a value that recurs in step with the share isn't held out entirely" {
  rows = examples(List.filled_by(400, at => "{at % 4} A"))
  (_, held) = divide(rows, 25)
  for value in 0..4 {
    expect 10 < held.count(row => row.cells[0] == :number(F64(value))) < 40
  }
}
