import ./columns { borrowed }
import ./samples { examples, grown, shape }

// Prunes the tree (A3 (B2 C1)), and gives its shape and its mistakes before and after.
fn pruned(validation: [Text]) -> (Text, Size, Size) {
  rows = examples(validation)
  root = grown(["1 A", "2 A", "3 A", "4 B", "5 B", "6 C"])
  result = prune(root, Mistakes.on(root, borrowed(rows)), proof_only(borrowed(rows)))
  (shape(result.root), result.mistakes_before, result.mistakes_after)
}

test "a question that saves a mistake stays" {
  expect pruned(["1 A", "4 B", "9 C"]) == ("(A3 (B2 C1))", 0, 0)
  expect pruned(["9 C"]) == ("(A3 (B2 C1))", 0, 0)
}

test "a question that adds mistakes goes" {
  expect pruned(["4 B", "9 B"]) == ("(A3 B3)", 1, 0)
  expect pruned(["4 A", "9 A"]) == ("A6", 2, 0)
}

test "a question that makes no difference goes" {
  expect pruned(["4 B", "9 B", "9 C"]) == ("(A3 B3)", 1, 1)
  expect pruned(["1 A"]) == ("A6", 0, 0)
  expect pruned(["9 unseen"]) == ("A6", 1, 1)
}
