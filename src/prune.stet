// Reduced-error pruning: a question stays only if its mistakes cost less than a leaf's would.
part proofs/prune

import ./columns { Cell, Example }
import ./costs { Cost, Costs }
import ./grow { has_rules_from }
import ./tally { Tally }
import ./tree {
  Fork, Node, counts_rows, has_no_node_below, is_cut_from, no_rows_of, predicts_by, yes_rows_of,
}

pub data Pruned { root: Node, cost_before: Size, cost_after: Size }

pub spec fn cost_as_leaf(node: Node, rows: [read Example], costs: Costs) -> Int {
  rows.sum(row => if node.tally.predicts(row.label) { 0 } else { costs.of(row.label) })
}

pub spec fn cost_of(node: Node, rows: [read Example], costs: Costs) -> Int {
  fork = node.fork else return cost_as_leaf(node, rows, costs)
  cost_of(fork.yes, yes_rows_of(fork.rule, rows), costs)
    + cost_of(fork.no, no_rows_of(fork.rule, rows), costs)
}

// Cutting any one question back to a leaf would add cost.
pub spec fn earns_its_keep(node: Node, rows: [read Example], costs: Costs) -> Bool {
  fork = node.fork else return true
  cost_of(node, rows, costs) < cost_as_leaf(node, rows, costs)
    and earns_its_keep(fork.yes, yes_rows_of(fork.rule, rows), costs)
    and earns_its_keep(fork.no, no_rows_of(fork.rule, rows), costs)
}

// Works up from the leaves, and cuts just the questions that save nothing.
pub spec fn pruned(node: Node, rows: [read Example], costs: Costs) -> Node {
  claim identical(result.tally, node.tally)

  fork = node.fork else return node
  yes = pruned(fork.yes, yes_rows_of(fork.rule, rows), costs)
  no = pruned(fork.no, no_rows_of(fork.rule, rows), costs)
  kept = node.with_branches(yes, no)
  if cost_of(kept, rows, costs) < cost_as_leaf(node, rows, costs) { kept } else { node.as_leaf() }
}

// It's a question with a leaf on each side, and they cost no less on their training rows than one.
spec fn saves_nothing(node: Node, costs: Costs) -> Bool {
  node.fork is some(fork)
    and fork.yes.fork is none
    and fork.no.fork is none
    and node.tally.cost(costs) <= fork.yes.tally.cost(costs) + fork.no.tally.cost(costs)
}

// Each question that could be cut saves something on the training rows.
pub spec fn has_none_idle(node: Node, costs: Costs) -> Bool {
  fork = node.fork else return true
  not saves_nothing(node, costs)
    and has_none_idle(fork.yes, costs)
    and has_none_idle(fork.no, costs)
}

// Works up from the leaves, and cuts just the questions that save nothing on these rows or are
// idle.
pub spec fn pruned_again(node: Node, rows: [read Example], costs: Costs) -> Node {
  claim identical(result.tally, node.tally)

  fork = node.fork else return node
  yes = pruned_again(fork.yes, yes_rows_of(fork.rule, rows), costs)
  no = pruned_again(fork.no, no_rows_of(fork.rule, rows), costs)
  kept = node.with_branches(yes, no)
  helps = cost_of(kept, rows, costs) < cost_as_leaf(node, rows, costs)
  if helps and not saves_nothing(kept, costs) { kept } else { node.as_leaf() }
}

// For each node of a tree, what its mistakes would cost if it were a leaf. That's all that pruning
// needs to know of its rows, so they can be counted one at a time.
pub data LeafCosts { as_leaf: Size, below: Branches? }
pub data Branches { yes: LeafCosts, no: LeafCosts }

pub spec fn LeafCosts.are_for(self, node: Node, rows: [read Example], costs: Costs) -> Bool {
  if @as_leaf != cost_as_leaf(node, rows, costs) { return false }
  fork = node.fork else return true
  @below is some(below)
    and below.yes.are_for(fork.yes, yes_rows_of(fork.rule, rows), costs)
    and below.no.are_for(fork.no, no_rows_of(fork.rule, rows), costs)
}

pub fn LeafCosts.new(node: Node) -> LeafCosts {
  claim every costs: Costs { result.are_for(node, [], costs) }

  fork = node.fork else return LeafCosts { as_leaf: 0, below: none }
  LeafCosts {
    as_leaf: 0,
    below: Branches { yes: LeafCosts.new(fork.yes), no: LeafCosts.new(fork.no) },
  }
}

pub fn LeafCosts.add_row(edit self, node: Node, cells: [Cell], label: Str, cost: Cost) {
  claim every before: [read Example], row: read Example, costs: Costs {
    if (old self).are_for(node, before, costs)
        and identical(row.cells[..], cells)
        and row.label == label
        and costs.of(label) == cost {
      @are_for(node, before + [row], costs)
    }
  }

  if label != node.tally.label() { @as_leaf += cost }
  fork = node.fork else return
  edit below = @below else panic("the costs have the tree's shape")
  if fork.rule.decide(cells).is_yes {
    below.yes.add_row(fork.yes, cells, label, cost)
  } else {
    below.no.add_row(fork.no, cells, label, cost)
  }
}

pub fn LeafCosts.on(node: Node, rows: [read Example], costs: Costs) -> LeafCosts {
  claim result.are_for(node, rows, costs)

  var leaf_costs = LeafCosts.new(node)
  for row in rows {
    leaf_costs.add_row(node, row.cells, row.label, costs.of(row.label))
  }

  leaf_costs
}

// Which questions to cut. An unhelpful one saves nothing on the rows that the tree is pruned on. An
// idle one has a leaf on each side, and saves nothing on the training rows.
pub type Cuts = unhelpful | unhelpful_or_idle

// `leaf_costs` has to be for `rows`. For what a cut tree keeps, see `cutting_keeps_the_rules`.
pub fn prune(
  node: Node,
  cuts: Cuts,
  leaf_costs: LeafCosts,
  costs: Costs,
  rows: ProofOnly<List<read Example>>,
) -> Pruned {
  proved require leaf_costs.are_for(node, rows, costs)
  claim match cuts {
    :unhelpful =>
      identical(result.root, pruned(node, rows, costs)) and result.cost_after <= result.cost_before
    :unhelpful_or_idle =>
      identical(result.root, pruned_again(node, rows, costs)) and has_none_idle(result.root, costs)
  }

  claim result.cost_before == cost_of(node, rows, costs)
  claim result.cost_after == cost_of(result.root, rows, costs)
  claim earns_its_keep(result.root, rows, costs)
  claim is_cut_from(result.root, node)

  as_leaf = leaf_costs.as_leaf
  fork = node.fork else return Pruned { root: node, cost_before: as_leaf, cost_after: as_leaf }

  below = leaf_costs.below else panic("the costs have the tree's shape")
  var yes = prune(fork.yes, cuts, below.yes, costs, proof_only(yes_rows_of(fork.rule, rows)))
  var no = prune(fork.no, cuts, below.no, costs, proof_only(no_rows_of(fork.rule, rows)))
  cost_before = yes.cost_before + no.cost_before
  as_question = yes.cost_after + no.cost_after
  if as_leaf <= as_question
      or (cuts is :unhelpful_or_idle and is_idle(node.tally, yes.root, no.root, costs)) {
    return Pruned { root: Node.leaf(node.tally), cost_before, cost_after: as_leaf }
  }

  root = Node.branch(node.tally, Fork { rule: fork.rule, yes: take yes.root, no: take no.root })
  Pruned { root, cost_before, cost_after: as_question }
}

// Returns true if a question with these branches could be cut, and saves nothing.
pub fn is_idle(whole: Tally, yes: Node, no: Node, costs: Costs) -> Bool {
  yes.fork is none and no.fork is none and saving(whole, yes.tally, no.tally, costs) <= 0
}

// How much less two leaves cost on their training rows than one.
pub fn saving(whole: Tally, yes: Tally, no: Tally, costs: Costs) -> i128 {
  claim result == whole.cost(costs) - yes.cost(costs) - no.cost(costs)

  whole.cost_if(whole.label(), costs)
    - yes.cost_if(yes.label(), costs)
    - no.cost_if(no.label(), costs)
}
