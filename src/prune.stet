// Reduced-error pruning: a question stays only if it makes fewer mistakes than a leaf would.
import ./columns { Example }
import ./tree { Fork, Node, partition }

pub data Pruned { root: Node, mistakes_before: Size, mistakes_after: Size }

pub fn prune(node: Node, take rows: List<read Example>) -> Pruned {
  claim result.root.tally.size == node.tally.size

  as_leaf = rows.count(row => row.label != node.tally.label())
  fork = node.fork
    else return Pruned { root: node, mistakes_before: as_leaf, mistakes_after: as_leaf }

  (yes_rows, no_rows) = partition(fork.rule, rows)
  rows = []  // Otherwise a deep tree would keep a list of its rows for every level.
  var yes = prune(fork.yes, yes_rows), no = prune(fork.no, no_rows)
  mistakes_before = yes.mistakes_before + no.mistakes_before
  as_question = yes.mistakes_after + no.mistakes_after
  if as_leaf <= as_question {
    return Pruned { root: Node.leaf(node.tally), mistakes_before, mistakes_after: as_leaf }
  }

  root = Node.branch(node.tally, Fork { rule: fork.rule, yes: take yes.root, no: take no.root })
  Pruned { root, mistakes_before, mistakes_after: as_question }
}
