// Tests of the whole of training, on random tables.
import random
import tasks
import ./grow { Limits }
import ./model_file
import ./plain
import ./predict { walk }
import ./question { Question }
import ./show
import ./tables { Case, ValidatedOn, sheet_of }
import ./warnings { column_warnings }

fn question_text(question: Question) -> Text {
  match question.test {
    :at_most(limit) => "{question.column}<={limit}"
    :equals(value) => "{question.column}={value}"
  }
}

pub fn tree_text(node: Node) -> Text {
  counts = node.tally.counts.map(each => (each.label, each.count))
  fork = node.fork else return "{node.tally.label()}{node.tally.size} {counts}"
  backups = fork.rule.backups.map(
    each => "{question_text(each.question)}:{each.if_yes} {each.agreed}/{each.compared}"
  )
  rule = "{question_text(fork.rule.question)} {backups} {fork.rule.fallback}"
  "({node.tally.size} {counts} {rule} {tree_text(fork.yes)} {tree_text(fork.no)})"
}

test "growing, pruning and predicting match the plain version" (case: Case) {
  (rows, validation) = case.rows()
  unpruned = train(sheet_of(rows), case.settings()).model
  grown = case.plain_tree()
  expect tree_text(unpruned.root) == plain.text(grown)

  model = train(sheet_of(rows), case.settings(), :file(sheet_of(validation))).model
  pruned = plain.prune(grown, validation)
  expect tree_text(model.root) == plain.text(pruned)
  expect model.pruning?.rows == validation.size
  expect model.pruning?.questions_before == unpruned.root.question_count()
  expect model.pruning?.cost_before == plain.cost(grown, validation)
  expect model.pruning?.cost_after == plain.cost(pruned, validation)

  var unseen = model.read_cells(sheet_of(validation))
  expect unseen.count() == validation.size
  for at, row in validation {
    unseen.select(at)
    expect walk(model.root, unseen.cells).leaf.label() == plain.predict(pruned, row)
  }
}

fn leaf_count(node: Node) -> Int { node.question_count() + 1 }

test "the training rows, predicted again, fill each leaf just as it says" (case: Case) {
  training = sheet_of(case.rows().0)
  model = train(training, case.settings()).model
  var rows = model.read_cells(training)
  walks = List.filled_by(rows.count(), at => {
    rows.select(at)
    walk(model.root, rows.cells)
  })

  paths = walks.map(each => each.steps.map(step => step.decision.is_yes))
  expect Set.of(paths).size == leaf_count(model.root)
  for at, path in paths {
    leaf = walks[at].leaf
    expect paths.count(other => other == path) == leaf.size >= model.limits.min_leaf
    expect leaf.counts.sum(each => each.count) == leaf.size
  }
}

test "shuffling either file never changes what's printed" (case: Case, holds_out: Bool) {
  var rng = random.new(case.seed)
  var (rows, others) = case.rows()
  var uncapped = Set<(Text, Text)>(), capped = Set<(Text, Text)>()
  for _ in 0..3 {
    validation: Validation = if holds_out { :held_out(30) } else { :file(sheet_of(others)) }
    uncapped.add(printed_and_saved(sheet_of(rows), case.settings(), validation))
    capped.add(printed_and_saved(sheet_of(rows), case.capped_at(2), validation))
    rng.shuffle(edit rows)
    rng.shuffle(edit others)
  }

  expect uncapped.size == 1 and capped.size == 1
}

// Adds a column of numbers, words and missing values, at any position.
fn add_noise(edit file: Sheet, name: Str, edit rng: random.Rng) {
  at = rng.below(file.names.size + 1)
  file.names.insert(at, name)
  for edit row in file.rows {
    choices: List<Text> = ["", "word", "{rng.below(3)}", "{rng.below(1000)}"]
    row.insert(at, choices[rng.below(choices.size)])
  }
}

pub fn printed_and_saved(
  training: Sheet,
  settings: Settings,
  validation: Validation,
) -> (Text, Text) {
  model = train(training, settings, validation).model
  (show.model_text(model), model_file.encode(model))
}

test "ignoring columns gives the model of a file without them" (case: Case) {
  var rng = random.new(case.seed)
  (training, validation) = (sheet_of(case.rows().0), sheet_of(case.rows().1))
  var (wide_training, wide_validation, ignoring) = (copy training, copy validation, case.settings())
  for name in ["id", "note", "0 too"][..1 + rng.below(3)] {
    add_noise(edit wide_training, name, edit rng)
    add_noise(edit wide_validation, name, edit rng)
    ignoring.ignored.add(name)
    if rng.below(4) == 0 { ignoring.categories.add(name) }
  }

  for how in ValidatedOn.all {
    expect printed_and_saved(wide_training, ignoring, how.validation(wide_validation))
      == printed_and_saved(training, case.settings(), how.validation(validation))
  }
}

// Anything that searches the columns once for each column goes far over the limit.
test "work grows in step with the columns, even if all are named by an option or asked about" {
  names = List.filled_by(20_000, at => "column {at}")
  rows = List.filled_by(2, value => List.filled_by(names.size + 1, _ => "{value}"))
  file = Sheet { names: names + ["y"], rows, lines: [2, 3] }
  limits = Limits { min_leaf: 1, max_depth: 1, max_backups: names.size }
  base = Settings { label: "y", missing_words: [], limits }
  all = Set.of(names)
  settings = each(base, Settings { ..base, categories: all }, Settings { ..base, ignored: all })
  tasks.isolated(limits: tasks.Limits { cpu: :total(1s) }, () => {
    expect column_warnings(file, settings).is_empty()
    _ = train(file, settings, :file(file))
  })
}
