// Tests of the whole of training, mostly on random tables.
import random
import tasks
import server/scenarios { CommandResult, run_command }
import ./grow { Limits }
import ./model_file
import ./plain
import ./predict { walk }
import ./question { Question }
import ./show
import ./tables { Case, sheet_of }
import ./tool { printed, train_on, unvalidated, with_tool }
import ./warnings { column_warnings }

fn question_text(question: Question) -> Text {
  match question.test {
    :at_most(limit) => "{question.column}<={limit}"
    :equals(value) => "{question.column}={value}"
  }
}

pub fn tree_text(node: Node) -> Text {
  counts = node.tally.counts.map(each => (each.label, each.count))
  fork = node.fork else return "{node.tally.label()}{node.tally.size} {counts}"
  backups = fork.rule.backups.map(
    each => "{question_text(each.question)}:{each.if_yes} {each.agreed}/{each.compared}"
  )
  rule = "{question_text(fork.rule.question)} {backups} {fork.rule.fallback}"
  "({node.tally.size} {counts} {rule} {tree_text(fork.yes)} {tree_text(fork.no)})"
}

test "growing, pruning and predicting match the plain version" (case: Case) {
  (rows, validation) = case.rows()
  unpruned = train(sheet_of(rows), case.settings()).model
  grown = case.plain_tree()
  expect tree_text(unpruned.root) == plain.text(grown)

  model = train(sheet_of(rows), case.settings(), :file(sheet_of(validation))).model
  pruned = plain.prune(grown, validation)
  expect tree_text(model.root) == plain.text(pruned)
  expect model.pruning?.rows == validation.size
  expect model.pruning?.questions_before == unpruned.root.question_count()
  expect model.pruning?.cost_before == plain.cost(grown, validation)
  expect model.pruning?.cost_after == plain.cost(pruned, validation)

  var unseen = model.read_cells(sheet_of(validation))
  expect unseen.count() == validation.size
  for at, row in validation {
    unseen.select(at)
    expect walk(model.root, unseen.cells).leaf.label() == plain.predict(pruned, row)
  }
}

fn leaf_count(node: Node) -> Int { node.question_count() + 1 }

test "the training rows, predicted again, fill each leaf just as it says" (case: Case) {
  training = sheet_of(case.rows().0)
  model = train(training, case.settings()).model
  var rows = model.read_cells(training)
  walks = List.filled_by(rows.count(), at => {
    rows.select(at)
    walk(model.root, rows.cells)
  })

  paths = walks.map(each => each.steps.map(step => step.decision.is_yes))
  expect Set.of(paths).size == leaf_count(model.root)
  for at, path in paths {
    leaf = walks[at].leaf
    expect paths.count(other => other == path) == leaf.size >= model.limits.min_leaf
    expect leaf.counts.sum(each => each.count) == leaf.size
  }
}

test "shuffling either file never changes what's printed" (case: Case, holds_out: Bool) {
  var rng = random.new(case.seed)
  var (rows, others) = case.rows()
  var uncapped = Set<(Text, Text)>(), capped = Set<(Text, Text)>()
  for _ in 0..3 {
    validation: Validation = if holds_out { :held_out(30) } else { :file(sheet_of(others)) }
    uncapped.add(printed_and_saved(sheet_of(rows), case.settings(), validation))
    capped.add(printed_and_saved(sheet_of(rows), case.capped_at(2), validation))
    rng.shuffle(edit rows)
    rng.shuffle(edit others)
  }

  expect uncapped.size == 1 and capped.size == 1
}

pub fn printed_and_saved(
  training: Sheet,
  settings: Settings,
  validation: Validation,
) -> (Text, Text) {
  model = train(training, settings, validation).model
  (show.model_text(model), model_file.encode(model))
}

// Anything that searches the columns once for each column goes far over the limit.
test "work grows in step with the columns, even if all are named by an option or asked about" {
  names = List.filled_by(20_000, at => "column {at}")
  rows = List.filled_by(2, value => List.filled_by(names.size + 1, _ => "{value}"))
  file = Sheet { names: names + ["y"], rows, lines: [2, 3] }
  limits = Limits { min_leaf: 1, max_depth: 1, max_backups: names.size }
  base = Settings { label: "y", missing_words: [], limits }
  all = Set.of(names)
  settings = each(base, Settings { ..base, categories: all }, Settings { ..base, ignored: all })
  tasks.isolated(limits: tasks.Limits { cpu: :total(1s) }, () => {
    expect column_warnings(file, settings).is_empty()
    _ = train(file, settings, :file(file))
  })
}

test "a question that corrects no training row is dropped" with scenarios {
  with_tool(() => {
    tree = run_command("train - -l y --min-leaf 1", input: "x,y\n1,A\n2,A\n2,A\n2,B\n").stdout
    expect tree.ends_with("\n\npredict A  [4 rows: A ×3, B ×1]\n")
  })
}

test "train prints the plain version's tree, and the true numbers above it" (
  case: Case,
  validates: Bool,
) with scenarios {
  (rows, others) = case.rows()
  grown = case.plain_tree()
  tree = if validates { plain.prune(grown, others) } else { grown }

  Limits { min_leaf, max_depth, .. } = case.settings().limits
  leaf = "at least {min_leaf.with_noun("row", "rows")} in a leaf"
  depth = "at most {max_depth.with_noun("question", "questions")} deep"
  questions = "questions {plain.question_count(grown)} → {plain.question_count(tree)}"
  mistakes = "mistakes {plain.mistakes(grown, others)} → {plain.mistakes(tree, others)}"
  cost = "cost {plain.cost(grown, others).with_commas()} → {plain.cost(tree, others).with_commas()}"
  costly = case.given_costs().filter(each => each.cost > 1).map(each => "{each.label}={each.cost}")
  report =
    "{others.size} validation rows ({questions}, {if costly.is_empty() { mistakes } else { cost }})"
  var summary: List<Text> = [
    "Grown on:    {rows.size} rows, {leaf}, {depth}",
    "Pruned on:   {if validates { report } else { "no validation rows" }}",
    "",
  ]

  if not costly.is_empty() { summary.insert(0, "Costs:       {costly.join(", ")}") }

  with_tool(() => {
    trained = train_on(case, validates)
    expect trained.exit_code == 0

    // The first three lines only name the columns.
    expect trained.stdout.lines()[3..].map(line => copy line) == summary + plain.checklist(tree)
  })
}

test "a saved model predicts, explains and scores as the plain version does" (
  case: Case,
  validates: Bool,
) with scenarios {
  (rows, others) = case.rows()
  grown = case.plain_tree()
  tree = if validates { plain.prune(grown, others) } else { grown }
  var predictions = "row,prediction", lines = List<Text>()
  for at, row in others {
    predictions.add("\n{at + 1},{plain.predict(tree, row)}")
    if at > 0 { lines.push("") }
    lines.push("Row {at + 1}: y = {plain.predict(tree, row)}")
    lines.append(plain.path(tree, row))
  }

  labels = Set.of(rows.map(row => row.label)).keys().sorted()
  lacking = labels.filter(label => validates and others.all(row => row.label != label))
  with_tool(() => {
    trained = train_on(case, validates)
    expect trained.exit_code == 0
      and trained.stderr == lacking.map(label => unvalidated(label)).join("")
    expect run_command("show model") == CommandResult { ..trained, stderr: "" }
    expect run_command("predict model others.csv") == printed(predictions)
    explained = run_command("explain model others.csv")
    expect explained.exit_code == 0
    expect explained.stdout.lines().map(line => copy line.trim()) == lines
    expect run_command("score model others.csv") == printed(plain.score(tree, others).join("\n"))
  })
}
