// Grows a tree by asking the best question of each group of rows, until none is left to ask.
import ./backups { learn_rule }
import ./columns { Example, have_width }
import ./split
import ./sweep { MinRows }
import ./tally { Tally }
import ./tree { Fork, Node, counts_rows, has_no_node_below, partition }

pub data Limits {
  min_leaf: MinRows,
  max_depth: Size,    // The most questions on the way to any leaf.
  max_backups: Size,  // For each question.
}

pub fn grow(take rows: List<read Example>, limits: Limits) -> Node {
  proved require rows.size >= limits.min_leaf, have_width(rows, rows[0].cells.size)
  claim counts_rows(result, old rows)
  claim has_no_node_below(result, limits.min_leaf)

  tally = Tally.of(rows)
  if limits.max_depth == 0 { return Node.leaf(tally) }
  question =
    split.best_question(rows, rows[0].cells.size, limits.min_leaf) else return Node.leaf(tally)

  rule = learn_rule(question, rows, limits.min_leaf, limits.max_backups)
  (yes_rows, no_rows) = partition(rule, rows)
  rows = []  // Otherwise a deep tree would keep a list of its rows for every level.
  below = Limits { ..limits, max_depth: limits.max_depth - 1 }
  Node.branch(tally, Fork { rule, yes: grow(yes_rows, below), no: grow(no_rows, below) })
}
