import ./columns { borrowed }
import ./samples { examples }

fn best(lines: [Text], min_rows: MinRows = 1) -> Question? {
  rows = examples(lines)
  best_question(borrowed(rows), rows[0].cells.size, min_rows)
}

test "the question that separates the labels best is chosen" {
  expect best(["1 1 A", "3 2 A", "2 3 B", "4 4 B"]) == Question { column: 1, test: :at_most(2.5) }
  expect best(["1 red A", "2 tan B", "3 red A", "4 blue B"])
    == Question { column: 1, test: :equals("red") }
  expect best(["-2 A", "3 B", "-7 A", "-1 B"]) == Question { column: 0, test: :at_most(-1.5) }
}

test "a tie goes to the first column, the lowest limit and the first category" {
  expect best(["x 1 A", "y 2 B"]) == Question { column: 0, test: :equals("x") }
  expect best(["1 x A", "2 y B"]) == Question { column: 0, test: :at_most(1.5) }
  expect best(["3 A", "2 B", "1 A"]) == Question { column: 0, test: :at_most(1.5) }
  expect best(["z A", "y B", "x C"]) == Question { column: 0, test: :equals("x") }
}

test "a column that's mostly missing loses to a complete one that's nearly as good" {
  rows: List<Text> = ["1 1 A", "? 2 A", "? 3 A", "? 4 B", "? 5 A", "? 6 B", "? 7 B", "2 8 B"]
  expect best(rows)?.column == 1
}

test "each answer needs the minimum number of rows" {
  expect best(["1 A", "2 B", "3 B", "4 B"], 2) == Question { column: 0, test: :at_most(2.5) }
  expect best(["1 A", "2 B", "3 B", "? B"], 2) is none
  expect best(["x A", "y B", "y B", "y B"], 2) is none
}

test "there's no question if none separates anything" {
  expect best(["1 A", "2 A"]) is none
  expect best(["1 A", "1 B"]) is none
  expect best(["? A", "? B"]) is none
  expect best(["1 A", "1 B", "2 A", "2 B"]) is none
}
