// Reduced-error pruning: a question stays only if it makes fewer mistakes than a leaf would.
import ./columns { Cell, Example }
import ./costs { Costs }
import ./grow { has_rules_from }
import ./tree { Fork, Node, counts_rows, has_no_node_below, no_rows_of, predicts_by, yes_rows_of }

pub data Pruned { root: Node, mistakes_before: Size, mistakes_after: Size }

spec fn mistakes_as_leaf(node: Node, rows: [read Example]) -> Int {
  rows.count(row => not node.tally.predicts(row.label))
}

pub spec fn mistakes(node: Node, rows: [read Example]) -> Int {
  fork = node.fork else return mistakes_as_leaf(node, rows)
  mistakes(fork.yes, yes_rows_of(fork.rule, rows)) + mistakes(fork.no, no_rows_of(fork.rule, rows))
}

// Cutting any one question back to a leaf would add mistakes.
pub spec fn earns_its_keep(node: Node, rows: [read Example]) -> Bool {
  fork = node.fork else return true
  mistakes(node, rows) < mistakes_as_leaf(node, rows)
    and earns_its_keep(fork.yes, yes_rows_of(fork.rule, rows))
    and earns_its_keep(fork.no, no_rows_of(fork.rule, rows))
}

// Works up from the leaves, and cuts just the questions that save no mistake.
pub spec fn pruned(node: Node, rows: [read Example]) -> Node {
  claim identical(result.tally, node.tally)

  fork = node.fork else return node
  yes = pruned(fork.yes, yes_rows_of(fork.rule, rows))
  no = pruned(fork.no, no_rows_of(fork.rule, rows))
  kept = node.with_branches(yes, no)
  if mistakes(kept, rows) < mistakes_as_leaf(node, rows) { kept } else { node.as_leaf() }
}

// For each node of a tree, the mistakes that it would make as a leaf. That's all that pruning needs
// to know of its rows, so they can be counted one at a time.
pub data Mistakes { as_leaf: Size, below: Branches? }
pub data Branches { yes: Mistakes, no: Mistakes }

pub spec fn Mistakes.are_for(self, node: Node, rows: [read Example]) -> Bool {
  if @as_leaf != mistakes_as_leaf(node, rows) { return false }
  fork = node.fork else return true
  @below is some(below)
    and below.yes.are_for(fork.yes, yes_rows_of(fork.rule, rows))
    and below.no.are_for(fork.no, no_rows_of(fork.rule, rows))
}

pub fn Mistakes.new(node: Node) -> Mistakes {
  claim result.are_for(node, [])

  fork = node.fork else return Mistakes { as_leaf: 0, below: none }
  Mistakes {
    as_leaf: 0,
    below: Branches { yes: Mistakes.new(fork.yes), no: Mistakes.new(fork.no) },
  }
}

pub fn Mistakes.add_row(edit self, node: Node, cells: [Cell], label: Str) {
  claim every before: [read Example], row: read Example {
    if (old self).are_for(node, before) and identical(row.cells[..], cells) and row.label == label {
      @are_for(node, before + [row])
    }
  }

  if label != node.tally.label() { @as_leaf += 1 }
  fork = node.fork else return
  edit below = @below else panic("the counts have the tree's shape")
  if fork.rule.decide(cells).is_yes {
    below.yes.add_row(fork.yes, cells, label)
  } else {
    below.no.add_row(fork.no, cells, label)
  }
}

pub fn Mistakes.on(node: Node, rows: [read Example]) -> Mistakes {
  claim result.are_for(node, rows)

  var counted = Mistakes.new(node)
  for row in rows { counted.add_row(node, row.cells, row.label) }

  counted
}

pub fn prune(node: Node, counted: Mistakes, rows: ProofOnly<List<read Example>>) -> Pruned {
  proved require counted.are_for(node, rows)
  claim identical(result.root, pruned(node, rows))
  claim result.mistakes_before == mistakes(node, rows)
  claim result.mistakes_after == mistakes(result.root, rows)
  claim result.mistakes_after <= result.mistakes_before
  claim earns_its_keep(result.root, rows)

  // Pruning keeps what growing guarantees.
  claim result.root.tally == node.tally
  claim every training: [read Example] {
    if counts_rows(node, training) { counts_rows(result.root, training) }
  }

  claim every costs: Costs {
    if predicts_by(node, costs) { predicts_by(result.root, costs) }
  }

  claim every min_rows: Int {
    if has_no_node_below(node, min_rows) { has_no_node_below(result.root, min_rows) }
  }

  claim every training: [read Example], min_rows: Int {
    if has_rules_from(node, training, min_rows) { has_rules_from(result.root, training, min_rows) }
  }

  claim result.root.depth() <= node.depth()

  as_leaf = counted.as_leaf
  fork = node.fork
    else return Pruned { root: node, mistakes_before: as_leaf, mistakes_after: as_leaf }

  below = counted.below else panic("the counts have the tree's shape")
  var yes = prune(fork.yes, below.yes, proof_only(yes_rows_of(fork.rule, rows)))
  var no = prune(fork.no, below.no, proof_only(no_rows_of(fork.rule, rows)))
  mistakes_before = yes.mistakes_before + no.mistakes_before
  as_question = yes.mistakes_after + no.mistakes_after
  if as_leaf <= as_question {
    return Pruned { root: Node.leaf(node.tally), mistakes_before, mistakes_after: as_leaf }
  }

  root = Node.branch(node.tally, Fork { rule: fork.rule, yes: take yes.root, no: take no.root })
  Pruned { root, mistakes_before, mistakes_after: as_question }
}

pub proof fn mistakes_ignore_order(node: Node, a: [read Example], b: [read Example]) {
  require is_permutation(a, b)
  claim mistakes(node, a) == mistakes(node, b)

  if node.fork is some(fork) {
    mistakes_ignore_order(fork.yes, yes_rows_of(fork.rule, a), yes_rows_of(fork.rule, b))
    mistakes_ignore_order(fork.no, no_rows_of(fork.rule, a), no_rows_of(fork.rule, b))
  }
}

pub proof fn pruning_ignores_order(node: Node, a: [read Example], b: [read Example]) {
  require is_permutation(a, b)
  claim identical(pruned(node, a), pruned(node, b))

  if node.fork is some(fork) {
    pruning_ignores_order(fork.yes, yes_rows_of(fork.rule, a), yes_rows_of(fork.rule, b))
    pruning_ignores_order(fork.no, no_rows_of(fork.rule, a), no_rows_of(fork.rule, b))
    yes = pruned(fork.yes, yes_rows_of(fork.rule, a))
    no = pruned(fork.no, no_rows_of(fork.rule, a))
    mistakes_ignore_order(node.with_branches(yes, no), a, b)
  }
}
