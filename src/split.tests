import ./columns { borrowed }
import ./plain
import ./samples { costing, examples }
import ./tables { Case }

fn best(lines: [Text], min_rows: MinRows = 1, costs: Costs = Costs()) -> Question? {
  rows = examples(lines)
  best_question(borrowed(rows), rows[0].cells.size, min_rows, costs)
}

test "the question that separates the labels best is chosen" {
  expect best(["1 1 A", "3 2 A", "2 3 B", "4 4 B"]) == Question { column: 1, test: :at_most(2.5) }
  expect best(["1 red A", "2 tan B", "3 red A", "4 blue B"])
    == Question { column: 1, test: :equals("red") }
  expect best(["-2 A", "3 B", "-7 A", "-1 B"]) == Question { column: 0, test: :at_most(-1.5) }
}

test "a tie goes to the first column, the lowest limit and the first category" {
  expect best(["x 1 A", "y 2 B"]) == Question { column: 0, test: :equals("x") }
  expect best(["1 x A", "2 y B"]) == Question { column: 0, test: :at_most(1.5) }
  expect best(["3 A", "2 B", "1 A"]) == Question { column: 0, test: :at_most(1.5) }
  expect best(["z A", "y B", "x C"]) == Question { column: 0, test: :equals("x") }
}

test "a column that's mostly missing loses to a complete one that's nearly as good" {
  rows: List<Text> = ["1 1 A", "? 2 A", "? 3 A", "? 4 B", "? 5 A", "? 6 B", "? 7 B", "2 8 B"]
  expect best(rows)?.column == 1
}

test "each answer needs the minimum number of rows" {
  expect best(["1 A", "2 B", "3 B", "4 B"], 2) == Question { column: 0, test: :at_most(2.5) }
  expect best(["1 A", "2 B", "3 B", "? B"], 2) is none
  expect best(["x A", "y B", "y B", "y B"], 2) is none
}

test "there's no question if none separates anything" {
  expect best(["1 A", "2 A"]) is none
  expect best(["1 A", "1 B"]) is none
  expect best(["? A", "? B"]) is none
  expect best(["1 A", "1 B", "2 A", "2 B"]) is none
}

test "a costly label sways the question, but its rows count once toward the minimum" {
  rows: List<Text> = ["1 A", "2 A", "3 B", "4 B", "5 C"]
  costs = costing([("C", 1000)])
  expect best(rows) == Question { column: 0, test: :at_most(2.5) }
  expect best(rows, 1, costs) == Question { column: 0, test: :at_most(4.5) }
  expect best(rows, 2, costs) == Question { column: 0, test: :at_most(3.5) }
}

type Times = Int where 1 <= it <= 9

test "costs pick the question that repeating the rows would" (case: Case, times: [Times; 3]) {
  costs = costing([("A", times[0]), ("B", times[1]), ("C", times[2])])
  lines = case.rows().0.map(row => {
    "{row.values.map(value => value.map(plain.value_text) else "?").join(" ")} {row.label}"
  })

  repeated = lines.flat_map(line => List.filled(costs.of(line.cut_last(' ').1 else ""), copy line))
  expect best(lines, 1, costs) == best(repeated)
}

test "gains are exact for billions of the costliest rows" {
  weights: List<Cost> = [1000, 999]
  var all = division.Counts(2)
  for class in 0..2 { all.change(class, 2_000_000_000) }
  scores = [1_000_000_000, 1_000_000_001].map(moved => {
    var divided = Division.all_no(all, weights)
    divided.move_to_yes(0, moved)
    divided.move_to_yes(1, 1_000_000_000)
    (GiniGain {}).score(divided)
  })

  expect not scores[0].exceeds(Fraction.whole(0)) and not Fraction.whole(0).exceeds(scores[0])
  expect scores[1].exceeds(scores[0]) and Fraction.whole(1).exceeds(scores[1])
}
