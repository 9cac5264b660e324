import ./columns { borrowed }
import ./prune { LeafCosts, prune }
import ./samples { costing, examples, grown, shape }

// Each line stands for that many rows.
fn tree_of(lines: [(Size, Text)], costs: Costs = Costs()) -> Node {
  grown(lines.flat_map(((count, line)) => List.filled(count, copy line)), costs: costs)
}

// The shapes that a tree is cut down to, by caps of 0 and up.
fn shapes(root: Node, costs: Costs = Costs()) -> List<Text> {
  List.filled_by(root.question_count() + 1, cap => shape(cut_down(root, cap, costs)))
}

test "the question that saves the least goes first" {
  expect shapes(tree_of([(2, "1 A"), (9, "2 B"), (9, "3 C"), (3, "4 D")]))
    == ["B23", "(B11 C12)", "(B11 (C9 D3))", "((A2 B9) (C9 D3))"]
}

test "in a tie, the question that's printed last goes first" {
  expect shapes(tree_of([(2, "1 A"), (9, "2 B"), (9, "3 C"), (2, "4 D")]))[2] == "((A2 B9) C11)"
}

test "savings are weighed by cost" {
  costs = costing([("A", 2)])
  root = tree_of([(2, "1 A"), (9, "2 B"), (9, "3 C"), (3, "4 D")], costs)
  expect shapes(root, costs)[2] == "((A2 B9) C12)"
}

test "a question that saves nothing stays only as long as one below it" {
  expect shapes(tree_of([(5, "1 A"), (3, "2 B"), (4, "3 A")])) == ["A12", "A12", "(A5 (B3 A4))"]
}

// Gives the shape that's left, and its cost on the validation rows.
fn pruned_again_on(validation: [Text], root: Node) -> (Text, Size) {
  rows = examples(validation)
  leaf_costs = LeafCosts.on(root, borrowed(rows), Costs())
  left = prune(root, :unhelpful_or_idle, leaf_costs, Costs(), proof_only(borrowed(rows)))
  (shape(left.root), left.cost_after)
}

test "a question goes if it only helped on the validation rows through one that was cut" {
  root = tree_of([(9, "1 A"), (4, "2 B"), (2, "3 C")])
  cut = cut_down(root, 1, Costs())
  expect shape(cut) == "(A9 B6)"
  expect pruned_again_on(["3 C"], root) == ("(A9 (B4 C2))", 0)
  expect pruned_again_on(["3 C"], cut) == ("A15", 1)
  expect pruned_again_on(["3 C", "2 B"], cut) == ("(A9 B6)", 1)
}

test "a question goes too if that leaves it saving nothing on the training rows" {
  // As a leaf, the no branch has a tie, and so predicts A. That helps only on the validation rows.
  root = tree_of([(9, "1 B"), (3, "2 A"), (3, "3 B")])
  expect shape(root) == "(B9 (A3 B3))"
  expect pruned_again_on(["2 A"], root) == ("B15", 1)
}
