// Grows a tree by asking the best question of each group of rows, until none is left to ask.
import ./backups { is_beyond_luck, is_surest_first, is_true_of, learn_rule }
import ./columns { Example, have_width }
import ./costs { Costs }
import ./question { Question }
import ./split { is_best, is_useful }
import ./sweep { MinRows }
import ./tally { Tally }
import ./tree {
  Fork, Node, counts_rows, has_no_node_below, no_rows_of, partition, predicts_by, yes_rows_of,
}

pub data Limits {
  min_leaf: MinRows,
  max_depth: Size,    // The most questions on the way to any leaf.
  max_backups: Size,  // For each question.
}

// Each question is the best for the rows that reach it, and its backups were measured on them, are
// in order and are better than luck.
pub spec fn has_rules_from(node: Node, rows: [read Example], min_leaf: Int, costs: Costs) -> Bool {
  fork = node.fork else return true
  is_best(fork.rule.question, rows, min_leaf, costs)
    and is_true_of(fork.rule, rows)
    and is_surest_first(fork.rule.backups)
    and (every backup in fork.rule.backups { is_beyond_luck(backup) })
    and has_rules_from(fork.yes, yes_rows_of(fork.rule, rows), min_leaf, costs)
    and has_rules_from(fork.no, no_rows_of(fork.rule, rows), min_leaf, costs)
}

// A branch ends only at the maximum depth, or where no question would help.
spec fn is_fully_grown(
  node: Node,
  rows: [read Example],
  min_leaf: Int,
  max_depth: Int,
  costs: Costs,
) -> Bool {
  fork = node.fork
    else return max_depth == 0
      or every other: Question { not is_useful(other, rows, min_leaf, costs) }
  is_fully_grown(fork.yes, yes_rows_of(fork.rule, rows), min_leaf, max_depth - 1, costs)
    and is_fully_grown(fork.no, no_rows_of(fork.rule, rows), min_leaf, max_depth - 1, costs)
}

pub fn grow(take rows: List<read Example>, limits: Limits, costs: Costs) -> Node {
  proved require rows.size >= limits.min_leaf, have_width(rows, rows[0].cells.size)
  claim counts_rows(result, old rows)
  claim predicts_by(result, costs)
  claim has_no_node_below(result, limits.min_leaf)
  claim has_rules_from(result, old rows, limits.min_leaf, costs)
  claim result.depth() <= limits.max_depth
  claim is_fully_grown(result, old rows, limits.min_leaf, limits.max_depth, costs)

  tally = Tally.of(rows, costs)
  if limits.max_depth == 0 { return Node.leaf(tally) }
  question = split.best_question(rows, rows[0].cells.size, limits.min_leaf, costs)
    else return Node.leaf(tally)

  rule = learn_rule(question, rows, limits.min_leaf, limits.max_backups)
  (yes_rows, no_rows) = partition(rule, rows)
  rows = []  // Otherwise a deep tree would keep a list of its rows for every level.
  below = Limits { ..limits, max_depth: limits.max_depth - 1 }
  Node.branch(tally, Fork {
    rule,
    yes: grow(yes_rows, below, costs),
    no: grow(no_rows, below, costs),
  })
}
