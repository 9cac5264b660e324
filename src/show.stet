// Prints a model as an indented checklist.
import ./columns { Column, Kind }
import ./model { Model }
import ./rule { Rule }
import ./tree { Node }
import ./wording { add_line, backup_text, question_text, row_count, tally_text, yes_or_no }

// A brief tree leaves out what happens to missing values.
pub fn model_text(model: Model, is_brief: Bool = false) -> Text {
  var out = ""
  add_summary(edit out, model)
  out.add("\n")
  add_node(edit out, model.root, model.columns, is_brief, lead: "", indent: "")
  out
}

fn add_summary(edit out: Text, model: Model) {
  add_line(edit out, "Predicts:    {model.label}")
  add_line(edit out, "Numbers:     {column_names(model.columns, :number)}")
  add_line(edit out, "Categories:  {column_names(model.columns, :category)}")
  if not model.costs.is_empty() {
    costs = model.costs.list().map(each => "{each.label}={each.cost}")
    add_line(edit out, "Costs:       {costs.join(", ")}")
  }

  leaf = "at least {row_count(model.limits.min_leaf)} in a leaf"
  depth = "at most {model.limits.max_depth.with_noun("question", "questions")} deep"
  add_line(edit out, "Grown on:    {row_count(model.root.tally.size)}, {leaf}, {depth}")

  pruning = model.pruning else return add_line(edit out, "Pruned on:   no validation rows")
  questions = change_text(pruning.questions_before, model.pruned_questions())
  measure = if model.costs.is_empty() { "mistakes" } else { "cost" }
  cost = change_text(pruning.cost_before, pruning.cost_after)
  rows = pruning.rows.with_noun("validation row", "validation rows")
  add_line(edit out, "Pruned on:   {rows} (questions {questions}, {measure} {cost})")

  if model.cap is some(cap) and cap.cost_after is some(cost_after) {
    limit = cap.max_questions.with_noun("question", "questions")
    cut = change_text(cap.questions_before, model.root.question_count())
    rise = change_text(pruning.cost_after, cost_after)
    add_line(edit out, "Capped at:   {limit} (questions {cut}, {measure} {rise})")
  }
}

fn change_text(before: Size, after: Size) -> Text {
  "{before.with_commas()} → {after.with_commas()}"
}

fn column_names(columns: [Column], kind: Kind) -> Text {
  names = columns.filter(column => column.kind == kind).map(column => column.name)
  if names.is_empty() { "(none)" } else { names.join(", ") }
}

// `lead` starts the node's own line, and `indent` starts those below it.
fn add_node(edit out: Text, node: Node, columns: [Column], is_brief: Bool, lead: Str, indent: Str) {
  counts = tally_text(node.tally)
  fork = node.fork else return add_line(edit out, "{lead}predict {node.tally.label()}  {counts}")

  add_line(edit out, "{lead}{question_text(fork.rule.question, columns)}  {counts}")
  if not is_brief {
    add_backups(edit out, fork.rule, columns, indent: "{indent}│  ")
  }

  add_node(edit out, fork.yes, columns, is_brief, lead: "{indent}├─ yes: ", indent: "{indent}│  ")
  add_node(edit out, fork.no, columns, is_brief, lead: "{indent}└─ no: ", indent: "{indent}   ")
}

fn add_backups(edit out: Text, rule: Rule, columns: [Column], indent: Str) {
  var lead = "if missing:"
  for backup in rule.backups {
    agreement = "agrees on {backup.agreed.with_commas()} of {row_count(backup.compared)}"
    add_line(edit out, "{indent}{lead} {backup_text(backup, columns)}  ({agreement})")
    lead = "  then try:"
  }

  if not rule.backups.is_empty() { lead = " otherwise:" }
  add_line(edit out, "{indent}{lead} take {yes_or_no(rule.fallback)}")
}
