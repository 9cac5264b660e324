// Saves a model as JSON, and checks one that's read back.
import json { Json }
import ./columns { Column, Kind }
import ./costs { Costs, LabelCost }
import ./grow { Limits }
import ./model { Cap, Model, Pruning, PruningForm }
import ./question { Question }
import ./rule { Rule }
import ./sheet { BadInput }
import ./tally { LabelCount, Tally }
import ./tree { Fork, Node, predicts_by }

data ModelFile {
  label: Text,
  columns: List<Column>,
  missing_words: List<Text>,
  limits: Limits,
  costs: List<LabelCost>?,  // This is left out if every label costs 1.
  pruning: SavedPruning?,
  cap: Cap?,
  // Each node is followed by its yes branch, and then its no branch. Nesting them instead would
  // limit the tree to the depth that JSON readers accept.
  nodes: List<SavedNode>,
}

data SavedNode { counts: List<LabelCount>, rule: Rule? }

data SavedPruning {
  rows: Size,
  questions_before: Size,
  cost_before: Size,
  cost_after: Size,
  excludes_cap: Bool = false,  // This marks the current form. The earlier one has no such field.
}

ModelFile is Json { is_saved = true }

// Models were saved before there were costs, when every mistake cost 1.
SavedPruning is Json {
  cost_before as "mistakes_before"
  cost_after as "mistakes_after"
  omits_defaults = true
}

fn SavedPruning.new(pruning: Pruning) -> SavedPruning {
  Pruning { rows, questions_before, cost_before, cost_after, form } = pruning
  SavedPruning { rows, questions_before, cost_before, cost_after, excludes_cap: form is :current }
}

fn SavedPruning.restored(self) -> Pruning {
  SavedPruning { rows, questions_before, cost_before, cost_after, excludes_cap } = self
  form: PruningForm = if excludes_cap { :current } else { :earlier }
  Pruning { rows, questions_before, cost_before, cost_after, form }
}

pub fn encode(model: Model) -> Text {
  var nodes = List<SavedNode>()
  flatten(model.root, edit nodes)
  file = ModelFile {
    label: model.label,
    columns: model.columns,
    missing_words: model.missing_words,
    limits: model.limits,
    costs: if model.costs.is_empty() { none } else { model.costs.list() },
    pruning: model.pruning.map(pruning => SavedPruning(pruning)),
    cap: model.cap,
    nodes,
  }

  json.pretty(json.encode(file)) + "\n"
}

fn flatten(node: Node, edit nodes: List<SavedNode>) {
  nodes.push(SavedNode { counts: node.tally.counts, rule: node.fork?.rule })
  fork = node.fork else return
  flatten(fork.yes, edit nodes)
  flatten(fork.no, edit nodes)
}

pub fn decode(contents: [u8]) -> Model {
  claim if succeeds { predicts_by(result.root, result.costs) }
  claim if succeeds and result.cap is some(cap) { result.root.questions() <= cap.max_questions }
  claim if succeeds and result.pruning is some(pruning) and pruning.form is :current {
    pruning.cost_after <= pruning.cost_before
  }

  file = json.decode_strict<ModelFile>(contents, accepts_non_finite: false) catch e {
    fail damaged("{e}")
  }

  check_names(file)
  given = Costs.from_list(file.costs else []) else fail damaged("a label has two costs")
  costs = given.above_one()
  root = rebuild(file, costs)
  model = Model {
    label: file.label,
    columns: file.columns,
    missing_words: file.missing_words,
    limits: file.limits,
    costs,
    pruning: file.pruning.map(saved => saved.restored()),
    cap: file.cap,
    root,
  }

  check_pruning_and_cap(model)
  model
}

// Returns false only if `decode` refuses every file that starts with these bytes.
pub fn may_start_with(start: [u8]) -> Bool {
  // JSON may follow a byte-order mark and white space.
  start.first_where(byte => not "\u{feff} \t\r\n".bytes.has(byte)) is none | some('{')
}

fn damaged(reason: Str) -> BadInput { BadInput { message: "this isn't a valid model: {reason}" } }

fn check_names(file: ModelFile) {
  if has_repeat(file.columns.map(column => column.name) + [file.label]) {
    fail damaged("two columns have the same name")
  }
}

fn has_repeat<T: Key + Copy>(items: [T]) -> Bool { Set.of(items).size < items.size }

// Works from the last node to the first, so that a question's branches are the last two built.
fn rebuild(file: ModelFile, costs: Costs) -> Node {
  claim if succeeds { predicts_by(result, costs) }

  var built = List<(Node, Size)>()  // Each has its depth.
  for saved in reverse file.nodes {
    invariant every each in built { predicts_by(each.0, costs) }

    tally =
      Tally.from_counts(saved.counts, costs) else fail damaged("a node's counts are impossible")
    if tally.size < file.limits.min_leaf { fail damaged("a node has fewer rows than the minimum") }
    if saved.rule is some(rule) {
      check_rule(rule, tally.size, file)
      (yes, yes_depth) = built.pop() else fail damaged("a question lacks a branch")
      (no, no_depth) = built.pop() else fail damaged("a question lacks a branch")
      if not tally.is_sum_of(yes.tally, no.tally) { fail damaged("its counts don't add up") }
      depth = 1 + max(yes_depth, no_depth)
      if depth > file.limits.max_depth { fail damaged("it's deeper than its maximum") }
      built.push((Node.branch(tally, Fork { rule, yes, no }), depth))
    } else {
      built.push((Node.leaf(tally), 0))
    }
  }

  if built.size != 1 { fail damaged("its nodes don't make one tree") }
  built.remove(0).0
}

fn check_rule(rule: Rule, row_count: Size, file: ModelFile) {
  check_question(rule.question, file.columns)
  for backup in rule.backups {
    check_question(backup.question, file.columns)

    // Training only keeps a backup that has the minimum for each answer, and is usually right.
    has_enough_rows = file.limits.min_leaf <= backup.compared / 2
    if not (has_enough_rows
        and backup.compared / 2 < backup.agreed <= backup.compared <= row_count) {
      fail damaged("a backup's counts are impossible")
    }
  }

  if rule.backups.size > file.limits.max_backups { fail damaged("a question has too many backups") }
  if has_repeat(rule.backups.map(backup => backup.question.column) + [rule.question.column]) {
    fail damaged("a backup repeats a column")
  }
}

// The pruning is judged by the questions that the cap started from, and the cap by the cost that
// the pruning ended with. A model with several faults is refused for the first.
fn check_pruning_and_cap(model: Model) {
  if exceeds_its_cap(model) { fail damaged("it has more questions than its cap") }
  if not has_possible_pruning(model) { fail damaged("its pruning counts are impossible") }
  if not has_possible_cap(model) { fail damaged("its cap's counts are impossible") }
}

fn has_possible_pruning(model: Model) -> Bool {
  pruning = model.pruning else return true
  questions = model.pruned_questions()
  pruning.rows > 0
    and can_cost(pruning.cost_before, 0, pruning.rows, model.costs)
    and can_cost(pruning.cost_after, questions, pruning.rows, model.costs)
    // Only a cap's cuts can raise the cost.
    and (pruning.cost_after <= pruning.cost_before or pruning.form is :earlier)
    and questions <= pruning.questions_before
    // Only a cut changes the cost.
    and (questions < pruning.questions_before or pruning.cost_after == pruning.cost_before)
}

fn exceeds_its_cap(model: Model) -> Bool {
  model.cap is some(cap) and model.root.question_count() > cap.max_questions
}

fn has_possible_cap(model: Model) -> Bool {
  cap = model.cap else return true
  has_possible_cost = match (model.pruning, cap.cost_after) {
    (none, none) => true
    // Each question that pruning left saves some cost, so any cut adds some.
    (some(pruning), some(cost)) => pruning.form is :current
      and pruning.cost_after < cost
      and can_cost(cost, model.root.question_count(), pruning.rows, model.costs)
    else => false
  }

  cap.max_questions < cap.questions_before and has_possible_cost
}

// No row costs more than the highest cost, and a question is only kept if it gets a row right.
fn can_cost(cost: Size, kept_questions: Size, row_count: Size, costs: Costs) -> Bool {
  worst = i128(row_count) * costs.highest()
  if kept_questions == 0 { cost <= worst } else { cost < worst }
}

fn check_question(question: Question, columns: [Column]) {
  kind: Kind = match question.test {
    :at_most(_) => :number
    :equals(_) => :category
  }

  if columns.get(question.column)?.kind != kind {
    fail damaged("a question doesn't fit its column")
  }
}
