import ./samples { costing, grown, shape }

// Each line stands for that many rows.
fn tree_of(lines: [(Size, Text)], costs: Costs = Costs()) -> Node {
  grown(lines.flat_map(((count, line)) => List.filled(count, copy line)), costs: costs)
}

// The shapes that a tree is cut down to, by caps of 0 and up.
fn shapes(root: Node, costs: Costs = Costs()) -> List<Text> {
  List.filled_by(root.question_count() + 1, cap => shape(cut_down(root, cap, costs)))
}

test "the question that saves the least goes first" {
  expect shapes(tree_of([(2, "1 A"), (9, "2 B"), (9, "3 C"), (3, "4 D")]))
    == ["B23", "(B11 C12)", "(B11 (C9 D3))", "((A2 B9) (C9 D3))"]
}

test "in a tie, the question that's printed last goes first" {
  expect shapes(tree_of([(2, "1 A"), (9, "2 B"), (9, "3 C"), (2, "4 D")]))[2] == "((A2 B9) C11)"
}

test "savings are weighed by cost" {
  costs = costing([("A", 2)])
  root = tree_of([(2, "1 A"), (9, "2 B"), (9, "3 C"), (3, "4 D")], costs)
  expect shapes(root, costs)[2] == "((A2 B9) C12)"
}

test "a question that saves nothing stays only as long as one below it" {
  expect shapes(tree_of([(5, "1 A"), (3, "2 B"), (4, "3 A")])) == ["A12", "A12", "(A5 (B3 A4))"]
}
