// Takes rows through a tree. Predictions and their explanations both come from `walk`.
import csv
import ./columns { Cell }
import ./model { Model, Rows }
import ./rule { Decision, Rule, goes_yes, is_decided_by }
import ./tally { Tally }
import ./tree { Node }

pub data Step { rule: read Rule, decision: Decision }
pub data Walk { steps: List<Step>, leaf: read Tally }

// Returns the node that these steps lead to, or none if one isn't what that node's rule says.
spec fn follow(root: Node, steps: [Step], cells: [Cell]) -> read Node? {
  step = steps.last() else return root
  node = try follow(root, steps[..steps.size - 1], cells)
  fork = try node.fork
  if not identical(step.rule, fork.rule) or step.decision.is_yes != goes_yes(fork.rule, cells) {
    return none
  }

  if not is_decided_by(fork.rule, cells, step.decision.source) { return none }
  if step.decision.is_yes { fork.yes } else { fork.no }
}

// The leaf that a row lands in.
pub spec fn leaf_for(node: Node, cells: [Cell]) -> Tally {
  fork = node.fork else return node.tally
  if goes_yes(fork.rule, cells) { leaf_for(fork.yes, cells) } else { leaf_for(fork.no, cells) }
}

pub fn walk(root: Node, cells: [Cell]) -> Walk {
  from root
  claim follow(root, result.steps, cells) is some(end)
    and end.fork is none
    and end.tally == result.leaf
  claim identical(result.leaf, leaf_for(root, cells))

  var steps = List<Step>()
  var node: read Node = root
  while node.fork is some(fork) {
    invariant follow(root, steps, cells) is some(reached) and identical(reached, node)
    invariant identical(leaf_for(node, cells), leaf_for(root, cells))

    decision = fork.rule.decide(cells)
    steps.push(Step { rule: fork.rule, decision })
    node = if decision.is_yes { fork.yes } else { fork.no }
  }

  Walk { steps, leaf: node.tally }
}

pub fn predictions_csv(model: Model, take rows: Rows) -> Text {
  var out = csv.Writer.for_programs(',', line_ending: :lf)
  out.write_row(["row", "prediction"])
  for at in 0..rows.count() {
    rows.select(at)
    out.write_row(["{at + 1}", walk(model.root, rows.cells).leaf.label()])
  }

  out.take_text()
}
