// Why a score, which goes row by row, has the cost that pruning works out leaf by leaf.
part of score

proof fn rows_add_up_to_cost(node: Node, rows: [read Example], costs: Costs) {
  claim cost_by_row(node, rows, costs) == cost_of(node, rows, costs)

  if node.fork is some(fork) {
    rows_add_up_to_cost(fork.yes, yes_rows_of(fork.rule, rows), costs)
    rows_add_up_to_cost(fork.no, no_rows_of(fork.rule, rows), costs)
  }
}

proof fn pruning_asks_nothing_new(node: Node, rows: [read Example], costs: Costs) {
  claim every column: Int {
    if pruned(node, rows, costs).asks_about(column) { node.asks_about(column) }
  }

  if node.fork is some(fork) {
    pruning_asks_nothing_new(fork.yes, yes_rows_of(fork.rule, rows), costs)
    pruning_asks_nothing_new(fork.no, no_rows_of(fork.rule, rows), costs)
  }
}

proof fn only_asked_cells_matter(node: Node, a: [Cell], b: [Cell]) {
  require a.size == b.size
  require every column, cell in a { not node.asks_about(column) or identical(cell, b[column]) }
  claim identical(leaf_for(node, a), leaf_for(node, b))

  if node.fork is some(fork) {
    only_asked_cells_matter(fork.yes, a, b)
    only_asked_cells_matter(fork.no, a, b)
  }
}
