import ./samples { costing, grown, shape }
import ./tally { LabelCount }

const three_groups: List<Text> = ["1 A", "2 A", "3 A", "4 B", "5 B", "6 C"]

test "a tree grows until its leaves are pure" {
  expect shape(grown(three_groups)) == "(A3 (B2 C1))"
}

test "growth stops at the minimum leaf and the maximum depth" {
  expect shape(grown(three_groups, min_leaf: 2)) == "(A3 B3)"
  expect shape(grown(three_groups, min_leaf: 4)) == "A6"
  expect shape(grown(three_groups, max_depth: 1)) == "(A3 B3)"
  expect shape(grown(three_groups, max_depth: 0)) == "A6"
}

test "a row that can't answer goes with most of the others, or to yes if they're even" {
  expect shape(grown(["1 A", "2 B", "3 B", "? A"])) == "(A1 B3)"
  expect shape(grown(["1 A", "2 B", "? A"])) == "(A2 B1)"
}

test "a training row that can't answer follows a backup" {
  expect shape(grown(["1 x A", "2 y B", "3 y B", "? x B", "4 ? B"], max_depth: 1)) == "(A2 B3)"
}

test "the commonest label is predicted, and a tie goes to the one that sorts first" {
  expect grown(["1 C", "1 B", "1 A", "1 C", "1 B"]).tally.counts == [
    LabelCount { label: "B", count: 2 },
    LabelCount { label: "C", count: 2 },
    LabelCount { label: "A", count: 1 },
  ]
}

test "a leaf predicts the greatest count times cost, and a tie goes to the label that sorts first" {
  rows: List<Text> = ["1 A", "1 B", "1 B", "1 B", "1 C"]
  expect shape(grown(rows, costs: costing([("A", 2), ("C", 2)]))) == "B5"
  expect shape(grown(rows, costs: costing([("A", 3), ("C", 3)]))) == "A5"
  expect shape(grown(rows, costs: costing([("C", 3)]))) == "B5"
  expect shape(grown(rows, costs: costing([("C", 4), ("unseen", 1000)]))) == "C5"
}

test "costs change neither the counts nor their order" {
  costs = costing([("B", 7), ("C", 1000)])
  expect grown(three_groups, costs: costs).tally.counts == grown(three_groups).tally.counts
}
