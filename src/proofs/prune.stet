// Why a tree that has only lost questions keeps all that was true of it, and why the order of the
// rows can't change what pruning cuts.
part of prune

pub proof fn cutting_keeps_the_rules(after: Node, before: Node, costs: Costs) {
  require is_cut_from(after, before)
  claim every rows: [read Example] {
    if counts_rows(before, rows) { counts_rows(after, rows) }
  }

  claim if predicts_by(before, costs) { predicts_by(after, costs) }
  claim every min_rows: Int {
    if has_no_node_below(before, min_rows) { has_no_node_below(after, min_rows) }
  }

  claim every rows: [read Example], min_rows: Int {
    if has_rules_from(before, rows, min_rows, costs) {
      has_rules_from(after, rows, min_rows, costs)
    }
  }

  claim every column: Int {
    if after.asks_about(column) { before.asks_about(column) }
  }

  claim after.depth() <= before.depth() and after.questions() <= before.questions()

  if after.fork is some(fork) and before.fork is some(was) {
    cutting_keeps_the_rules(fork.yes, was.yes, costs)
    cutting_keeps_the_rules(fork.no, was.no, costs)
  }
}

pub proof fn cutting_keeps_the_leaf_costs(
  after: Node,
  before: Node,
  leaf_costs: LeafCosts,
  rows: [read Example],
  costs: Costs,
) {
  require is_cut_from(after, before), leaf_costs.are_for(before, rows, costs)
  claim leaf_costs.are_for(after, rows, costs)

  if after.fork is some(fork) and before.fork is some(was) and leaf_costs.below is some(below) {
    cutting_keeps_the_leaf_costs(fork.yes, was.yes, below.yes, yes_rows_of(fork.rule, rows), costs)
    cutting_keeps_the_leaf_costs(fork.no, was.no, below.no, no_rows_of(fork.rule, rows), costs)
  }
}

pub proof fn is_cut_from_itself(node: Node) {
  claim is_cut_from(node, node)

  if node.fork is some(fork) {
    is_cut_from_itself(fork.yes)
    is_cut_from_itself(fork.no)
  }
}

pub proof fn cuts_add_up(last: Node, middle: Node, first: Node) {
  require is_cut_from(last, middle), is_cut_from(middle, first)
  claim is_cut_from(last, first)

  if last.fork is some(c) and middle.fork is some(b) and first.fork is some(a) {
    cuts_add_up(c.yes, b.yes, a.yes)
    cuts_add_up(c.no, b.no, a.no)
  }
}

pub proof fn cost_ignores_order(node: Node, a: [read Example], b: [read Example], costs: Costs) {
  require is_permutation(a, b)
  claim cost_of(node, a, costs) == cost_of(node, b, costs)

  if node.fork is some(fork) {
    cost_ignores_order(fork.yes, yes_rows_of(fork.rule, a), yes_rows_of(fork.rule, b), costs)
    cost_ignores_order(fork.no, no_rows_of(fork.rule, a), no_rows_of(fork.rule, b), costs)
  }
}

pub proof fn pruning_ignores_order(node: Node, a: [read Example], b: [read Example], costs: Costs) {
  require is_permutation(a, b)
  claim identical(pruned(node, a, costs), pruned(node, b, costs))

  if node.fork is some(fork) {
    pruning_ignores_order(fork.yes, yes_rows_of(fork.rule, a), yes_rows_of(fork.rule, b), costs)
    pruning_ignores_order(fork.no, no_rows_of(fork.rule, a), no_rows_of(fork.rule, b), costs)
    yes = pruned(fork.yes, yes_rows_of(fork.rule, a), costs)
    no = pruned(fork.no, no_rows_of(fork.rule, a), costs)
    cost_ignores_order(node.with_branches(yes, no), a, b, costs)
  }
}

pub proof fn pruning_again_ignores_order(
  node: Node,
  a: [read Example],
  b: [read Example],
  costs: Costs,
) {
  require is_permutation(a, b)
  claim identical(pruned_again(node, a, costs), pruned_again(node, b, costs))

  if node.fork is some(fork) {
    pruning_again_ignores_order(
      fork.yes,
      yes_rows_of(fork.rule, a),
      yes_rows_of(fork.rule, b),
      costs,
    )
    pruning_again_ignores_order(fork.no, no_rows_of(fork.rule, a), no_rows_of(fork.rule, b), costs)
    yes = pruned_again(fork.yes, yes_rows_of(fork.rule, a), costs)
    no = pruned_again(fork.no, no_rows_of(fork.rule, a), costs)
    cost_ignores_order(node.with_branches(yes, no), a, b, costs)
  }
}
