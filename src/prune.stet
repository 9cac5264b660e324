// Reduced-error pruning: a question stays only if its mistakes cost less than a leaf's would.
import ./columns { Cell, Example }
import ./costs { Cost, Costs }
import ./grow { has_rules_from }
import ./tree {
  Fork, Node, counts_rows, has_no_node_below, is_cut_from, no_rows_of, predicts_by, yes_rows_of,
}

pub data Pruned { root: Node, cost_before: Size, cost_after: Size }

pub spec fn cost_as_leaf(node: Node, rows: [read Example], costs: Costs) -> Int {
  rows.sum(row => if node.tally.predicts(row.label) { 0 } else { costs.of(row.label) })
}

pub spec fn cost_of(node: Node, rows: [read Example], costs: Costs) -> Int {
  fork = node.fork else return cost_as_leaf(node, rows, costs)
  cost_of(fork.yes, yes_rows_of(fork.rule, rows), costs)
    + cost_of(fork.no, no_rows_of(fork.rule, rows), costs)
}

// Cutting any one question back to a leaf would add cost.
pub spec fn earns_its_keep(node: Node, rows: [read Example], costs: Costs) -> Bool {
  fork = node.fork else return true
  cost_of(node, rows, costs) < cost_as_leaf(node, rows, costs)
    and earns_its_keep(fork.yes, yes_rows_of(fork.rule, rows), costs)
    and earns_its_keep(fork.no, no_rows_of(fork.rule, rows), costs)
}

// Works up from the leaves, and cuts just the questions that save nothing.
pub spec fn pruned(node: Node, rows: [read Example], costs: Costs) -> Node {
  claim identical(result.tally, node.tally)

  fork = node.fork else return node
  yes = pruned(fork.yes, yes_rows_of(fork.rule, rows), costs)
  no = pruned(fork.no, no_rows_of(fork.rule, rows), costs)
  kept = node.with_branches(yes, no)
  if cost_of(kept, rows, costs) < cost_as_leaf(node, rows, costs) { kept } else { node.as_leaf() }
}

// For each node of a tree, what its mistakes would cost if it were a leaf. That's all that pruning
// needs to know of its rows, so they can be counted one at a time.
pub data LeafCosts { as_leaf: Size, below: Branches? }
pub data Branches { yes: LeafCosts, no: LeafCosts }

pub spec fn LeafCosts.are_for(self, node: Node, rows: [read Example], costs: Costs) -> Bool {
  if @as_leaf != cost_as_leaf(node, rows, costs) { return false }
  fork = node.fork else return true
  @below is some(below)
    and below.yes.are_for(fork.yes, yes_rows_of(fork.rule, rows), costs)
    and below.no.are_for(fork.no, no_rows_of(fork.rule, rows), costs)
}

pub fn LeafCosts.new(node: Node) -> LeafCosts {
  claim every costs: Costs { result.are_for(node, [], costs) }

  fork = node.fork else return LeafCosts { as_leaf: 0, below: none }
  LeafCosts {
    as_leaf: 0,
    below: Branches { yes: LeafCosts.new(fork.yes), no: LeafCosts.new(fork.no) },
  }
}

pub fn LeafCosts.add_row(edit self, node: Node, cells: [Cell], label: Str, cost: Cost) {
  claim every before: [read Example], row: read Example, costs: Costs {
    if (old self).are_for(node, before, costs)
        and identical(row.cells[..], cells)
        and row.label == label
        and costs.of(label) == cost {
      @are_for(node, before + [row], costs)
    }
  }

  if label != node.tally.label() { @as_leaf += cost }
  fork = node.fork else return
  edit below = @below else panic("the costs have the tree's shape")
  if fork.rule.decide(cells).is_yes {
    below.yes.add_row(fork.yes, cells, label, cost)
  } else {
    below.no.add_row(fork.no, cells, label, cost)
  }
}

pub fn LeafCosts.on(node: Node, rows: [read Example], costs: Costs) -> LeafCosts {
  claim result.are_for(node, rows, costs)

  var leaf_costs = LeafCosts.new(node)
  for row in rows {
    leaf_costs.add_row(node, row.cells, row.label, costs.of(row.label))
  }

  leaf_costs
}

pub fn prune(
  node: Node,
  leaf_costs: LeafCosts,
  rows: ProofOnly<List<read Example>>,
  costs: ProofOnly<Costs>,
) -> Pruned {
  proved require leaf_costs.are_for(node, rows, costs)
  claim identical(result.root, pruned(node, rows, costs))
  claim result.cost_before == cost_of(node, rows, costs)
  claim result.cost_after == cost_of(result.root, rows, costs)
  claim result.cost_after <= result.cost_before
  claim earns_its_keep(result.root, rows, costs)

  // Pruning keeps what growing guarantees.
  claim result.root.tally == node.tally and is_cut_from(result.root, node)
  claim every training: [read Example] {
    if counts_rows(node, training) { counts_rows(result.root, training) }
  }

  claim if predicts_by(node, costs) { predicts_by(result.root, costs) }

  claim every min_rows: Int {
    if has_no_node_below(node, min_rows) { has_no_node_below(result.root, min_rows) }
  }

  claim every training: [read Example], min_rows: Int {
    if has_rules_from(node, training, min_rows, costs) {
      has_rules_from(result.root, training, min_rows, costs)
    }
  }

  claim result.root.depth() <= node.depth()

  as_leaf = leaf_costs.as_leaf
  fork = node.fork else return Pruned { root: node, cost_before: as_leaf, cost_after: as_leaf }

  below = leaf_costs.below else panic("the costs have the tree's shape")
  var yes = prune(fork.yes, below.yes, proof_only(yes_rows_of(fork.rule, rows)), costs)
  var no = prune(fork.no, below.no, proof_only(no_rows_of(fork.rule, rows)), costs)
  cost_before = yes.cost_before + no.cost_before
  as_question = yes.cost_after + no.cost_after
  if as_leaf <= as_question {
    return Pruned { root: Node.leaf(node.tally), cost_before, cost_after: as_leaf }
  }

  root = Node.branch(node.tally, Fork { rule: fork.rule, yes: take yes.root, no: take no.root })
  Pruned { root, cost_before, cost_after: as_question }
}

pub proof fn cost_ignores_order(node: Node, a: [read Example], b: [read Example], costs: Costs) {
  require is_permutation(a, b)
  claim cost_of(node, a, costs) == cost_of(node, b, costs)

  if node.fork is some(fork) {
    cost_ignores_order(fork.yes, yes_rows_of(fork.rule, a), yes_rows_of(fork.rule, b), costs)
    cost_ignores_order(fork.no, no_rows_of(fork.rule, a), no_rows_of(fork.rule, b), costs)
  }
}

pub proof fn pruning_ignores_order(node: Node, a: [read Example], b: [read Example], costs: Costs) {
  require is_permutation(a, b)
  claim identical(pruned(node, a, costs), pruned(node, b, costs))

  if node.fork is some(fork) {
    pruning_ignores_order(fork.yes, yes_rows_of(fork.rule, a), yes_rows_of(fork.rule, b), costs)
    pruning_ignores_order(fork.no, no_rows_of(fork.rule, a), no_rows_of(fork.rule, b), costs)
    yes = pruned(fork.yes, yes_rows_of(fork.rule, a), costs)
    no = pruned(fork.no, no_rows_of(fork.rule, a), costs)
    cost_ignores_order(node.with_branches(yes, no), a, b, costs)
  }
}
