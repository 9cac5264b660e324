import ./columns { borrowed }
import ./samples { costing, examples, grown, shape }

// Prunes the tree (A3 (B2 C1)), and gives its shape and its cost before and after.
fn pruned(validation: [Text], costs: Costs = Costs()) -> (Text, Size, Size) {
  rows = examples(validation)
  root = grown(["1 A", "2 A", "3 A", "4 B", "5 B", "6 C"])
  leaf_costs = LeafCosts.on(root, borrowed(rows), costs)
  result = prune(root, :unhelpful, leaf_costs, costs, proof_only(borrowed(rows)))
  (shape(result.root), result.cost_before, result.cost_after)
}

test "a question that saves a mistake stays" {
  expect pruned(["1 A", "4 B", "9 C"]) == ("(A3 (B2 C1))", 0, 0)
  expect pruned(["9 C"]) == ("(A3 (B2 C1))", 0, 0)
}

test "a question that adds mistakes goes" {
  expect pruned(["4 B", "9 B"]) == ("(A3 B3)", 1, 0)
  expect pruned(["4 A", "9 A"]) == ("A6", 2, 0)
}

test "a question that makes no difference goes" {
  expect pruned(["4 B", "9 B", "9 C"]) == ("(A3 B3)", 1, 1)
  expect pruned(["1 A"]) == ("A6", 0, 0)
  expect pruned(["9 unseen"]) == ("A6", 1, 1)
}

test "a question stays if it saves cost, even by making more mistakes" {
  rows: List<Text> = ["4 B", "9 B", "9 B", "9 C"]
  expect pruned(rows, costing([("C", 2)])) == ("(A3 B3)", 2, 2)
  expect pruned(rows, costing([("C", 3)])) == ("(A3 (B2 C1))", 2, 2)
}

test "a question goes if it adds cost, even though it saves mistakes" {
  expect pruned(["4 B", "4 B", "4 A"], costing([("A", 3)])) == ("A6", 3, 2)
}
