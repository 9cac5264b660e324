// Words the path behind a prediction.
import ./columns { Cell, Column }
import ./costs { Costs }
import ./model { Model }
import ./predict { Step, walk }
import ./question { Question }
import ./tally { Tally }
import ./wording { add_line, backup_text, question_text, tally_text, yes_or_no }

pub fn explanation(model: Model, row_number: Int, cells: [Cell]) -> Text {
  path = walk(model.root, cells)
  var out = ""
  add_line(edit out, "Row {row_number}: {model.label} = {path.leaf.label()}")
  for at, step in path.steps { add_step(edit out, at + 1, step, model.columns, cells) }
  add_line(edit out, "  Predict {path.leaf.label()}, from this leaf  {tally_text(path.leaf)}")
  add_reason(edit out, path.leaf, model.costs)
  out
}

// A reader expects the first label in the counts, so any other needs a reason.
fn add_reason(edit out: Text, leaf: Tally, costs: Costs) {
  (predicted, first) = (leaf.label(), leaf.counts[0].label[..])
  if predicted == first { return }
  chosen = "predicting {predicted} costs {with_commas(leaf.cost_if(predicted, costs))}"
  other = "{first} would cost {with_commas(leaf.cost_if(first, costs))}"
  add_line(edit out, "  On these rows, {chosen}, and {other}")
}

// Only an Int has this as a method.
fn with_commas(cost: i128) -> Text {
  if cost < 1000 { "{cost}" } else { "{with_commas(cost / 1000)},{Int(cost % 1000).zero_pad(3)}" }
}

fn add_step(edit out: Text, number: Int, step: Step, columns: [Column], cells: [Cell]) {
  (rule, decision) = (step.rule, step.decision)
  lead = "  {number}. "
  outcome = outcome_text(rule.question, decision.is_yes, columns, cells)
  add_line(edit out, "{lead}{question_text(rule.question, columns)}  {outcome}")

  indent = " ".repeat(lead.size)
  tried = match decision.source {
    :question => 0
    :backup(at) => at + 1
    :fallback => rule.backups.size
  }

  for backup in rule.backups[..tried] {
    answer = outcome_text(backup.question, decision.is_yes, columns, cells)
    add_line(edit out, "{indent}Backup: {backup_text(backup, columns)}  {answer}")
  }

  if decision.source is :fallback {
    reason = "as at least half of the training rows that could answer did"
    add_line(edit out, "{indent}Take {yes_or_no(decision.is_yes)}, {reason}")
  }
}

// Of the questions that a step asks, only the one that decides it has a value.
fn outcome_text(question: Question, is_yes: Bool, columns: [Column], cells: [Cell]) -> Text {
  name = columns[question.column].name
  match cells[question.column] {
    :missing => "unknown ({name} is missing)"
    :number(value) => "{yes_or_no(is_yes)} ({name} is {value})"
    :category(value) => "{yes_or_no(is_yes)} ({name} is \"{value}\")"
  }
}
