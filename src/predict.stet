// Takes rows through a tree. Predictions and their explanations both come from `walk`.
import csv
import ./columns { Cell }
import ./model { Model }
import ./rule { Decision, Rule }
import ./tree { Node, Tally }

pub data Step { rule: read Rule, decision: Decision }
pub data Walk { steps: List<Step>, leaf: read Tally }

pub fn walk(root: Node, cells: [Cell]) -> Walk {
  from root

  var steps = List<Step>()
  var node: read Node = root
  while node.fork is some(fork) {
    decision = fork.rule.decide(cells)
    steps.push(Step { rule: fork.rule, decision })
    node = if decision.is_yes { fork.yes } else { fork.no }
  }

  Walk { steps, leaf: node.tally }
}

pub fn predictions_csv(model: Model, rows: [List<Cell>]) -> Text {
  var out = csv.Writer.for_programs(',', line_ending: :lf)
  out.write_row(["row", "prediction"])
  for at, cells in rows {
    out.write_row(["{at + 1}", walk(model.root, cells).leaf.label()])
  }

  out.take_text()
}
