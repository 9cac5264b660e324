// Reduced-error pruning: a question stays only if it makes fewer mistakes than a leaf would.
import ./columns { Example }
import ./grow { has_rules_from }
import ./tree { Fork, Node, counts_rows, has_no_node_below, no_rows_of, partition, yes_rows_of }

pub data Pruned { root: Node, mistakes_before: Size, mistakes_after: Size }

spec fn mistakes_as_leaf(node: Node, rows: [read Example]) -> Int {
  rows.count(row => not node.tally.predicts(row.label))
}

pub spec fn mistakes(node: Node, rows: [read Example]) -> Int {
  fork = node.fork else return mistakes_as_leaf(node, rows)
  mistakes(fork.yes, yes_rows_of(fork.rule, rows)) + mistakes(fork.no, no_rows_of(fork.rule, rows))
}

// Cutting any one question back to a leaf would add mistakes.
pub spec fn earns_its_keep(node: Node, rows: [read Example]) -> Bool {
  fork = node.fork else return true
  mistakes(node, rows) < mistakes_as_leaf(node, rows)
    and earns_its_keep(fork.yes, yes_rows_of(fork.rule, rows))
    and earns_its_keep(fork.no, no_rows_of(fork.rule, rows))
}

// Works up from the leaves, and cuts just the questions that save no mistake.
pub spec fn pruned(node: Node, rows: [read Example]) -> Node {
  claim identical(result.tally, node.tally)

  fork = node.fork else return node
  yes = pruned(fork.yes, yes_rows_of(fork.rule, rows))
  no = pruned(fork.no, no_rows_of(fork.rule, rows))
  kept = node.with_branches(yes, no)
  if mistakes(kept, rows) < mistakes_as_leaf(node, rows) { kept } else { node.as_leaf() }
}

pub fn prune(node: Node, take rows: List<read Example>) -> Pruned {
  claim identical(result.root, pruned(node, old rows))
  claim result.mistakes_before == mistakes(node, old rows)
  claim result.mistakes_after == mistakes(result.root, old rows)
  claim result.mistakes_after <= result.mistakes_before
  claim earns_its_keep(result.root, old rows)

  // Pruning keeps what growing guarantees.
  claim result.root.tally == node.tally
  claim every training: [read Example] {
    if counts_rows(node, training) { counts_rows(result.root, training) }
  }

  claim every min_rows: Int {
    if has_no_node_below(node, min_rows) { has_no_node_below(result.root, min_rows) }
  }

  claim every training: [read Example], min_rows: Int {
    if has_rules_from(node, training, min_rows) { has_rules_from(result.root, training, min_rows) }
  }

  claim result.root.depth() <= node.depth()

  as_leaf = rows.count(row => row.label != node.tally.label())
  fork = node.fork
    else return Pruned { root: node, mistakes_before: as_leaf, mistakes_after: as_leaf }

  (yes_rows, no_rows) = partition(fork.rule, rows)
  rows = []  // Otherwise a deep tree would keep a list of its rows for every level.
  var yes = prune(fork.yes, yes_rows), no = prune(fork.no, no_rows)
  mistakes_before = yes.mistakes_before + no.mistakes_before
  as_question = yes.mistakes_after + no.mistakes_after
  if as_leaf <= as_question {
    return Pruned { root: Node.leaf(node.tally), mistakes_before, mistakes_after: as_leaf }
  }

  root = Node.branch(node.tally, Fork { rule: fork.rule, yes: take yes.root, no: take no.root })
  Pruned { root, mistakes_before, mistakes_after: as_question }
}

pub proof fn mistakes_ignore_order(node: Node, a: [read Example], b: [read Example]) {
  require is_permutation(a, b)
  claim mistakes(node, a) == mistakes(node, b)

  if node.fork is some(fork) {
    mistakes_ignore_order(fork.yes, yes_rows_of(fork.rule, a), yes_rows_of(fork.rule, b))
    mistakes_ignore_order(fork.no, no_rows_of(fork.rule, a), no_rows_of(fork.rule, b))
  }
}

pub proof fn pruning_ignores_order(node: Node, a: [read Example], b: [read Example]) {
  require is_permutation(a, b)
  claim identical(pruned(node, a), pruned(node, b))

  if node.fork is some(fork) {
    pruning_ignores_order(fork.yes, yes_rows_of(fork.rule, a), yes_rows_of(fork.rule, b))
    pruning_ignores_order(fork.no, no_rows_of(fork.rule, a), no_rows_of(fork.rule, b))
    yes = pruned(fork.yes, yes_rows_of(fork.rule, a))
    no = pruned(fork.no, no_rows_of(fork.rule, a))
    mistakes_ignore_order(node.with_branches(yes, no), a, b)
  }
}
