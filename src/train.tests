// Tests of the whole of training, on random tables that are full of ties and missing values.
import random
import ./plain { Row, category_column, column_count }
import ./predict { walk }
import ./question { Question }
import ./show
import ./tree { Node }

type Small = Int where 0 <= it <= 3
data Case { seed: u32, min_leaf: Small, max_depth: Small, max_backups: Small }

// Each column and the label often follow one hidden value, so there's something to learn.
fn random_rows(edit rng: random.Rng) -> List<Row> {
  var rows = List<Row>()
  for _ in 0..10 + rng.below(31) {
    hidden = rng.below(4)
    var values = List<Int?>()
    for column in 0..column_count {
      value = if rng.below(3) == 0 {
        rng.below(4)
      } else if column == 2 {
        3 - hidden
      } else {
        hidden
      }

      values.push(if rng.below(5) == 0 { none } else { value })
    }

    label = if rng.below(4) == 0 { rng.below(3) } else { hidden % 3 }
    rows.push(Row { values, label: ["A", "B", "C"][label] })
  }

  rows
}

fn sheet_of(rows: [Row]) -> Sheet {
  var text = "a,b,c,d,y\n"
  for row in rows {
    for column, value in row.values {
      if value is some(n) {
        text.add(if column == category_column { "v{n}" } else { "{n}" })
      }

      text.add(",")
    }

    text.add("{row.label}\n")
  }

  sheet.parse(text)
}

fn Case.settings(self) -> Settings {
  limits = Limits {
    min_leaf: @min_leaf + 1,
    max_depth: 2 * @max_depth + 1,
    max_backups: @max_backups,
  }

  Settings { label: "y", missing_words: [], limits }
}

fn question_text(question: Question) -> Text {
  match question.test {
    :at_most(limit) => "{question.column}<={limit}"
    :equals(value) => "{question.column}={value}"
  }
}

fn text(node: Node) -> Text {
  fork = node.fork else return "{node.tally.label()}{node.tally.size}"
  backups = fork.rule.backups.map(each => "{question_text(each.question)}:{each.if_yes}")
  rule = "{question_text(fork.rule.question)} {backups} {fork.rule.fallback}"
  "({node.tally.size} {rule} {text(fork.yes)} {text(fork.no)})"
}

test "growing, pruning and predicting match the plain version" (case: Case) {
  var rng = random.new(case.seed)
  rows = random_rows(edit rng)
  validation = random_rows(edit rng)
  Limits { min_leaf, max_depth, max_backups } = case.settings().limits

  var model = train(sheet_of(rows), case.settings())
  grown = plain.prune(plain.grow(rows, plain.Options { min_leaf, max_depth, max_backups }), rows)
  expect text(model.root) == plain.text(grown)

  prune_on_sheet(edit model, sheet_of(validation))
  pruned = plain.prune(grown, validation)
  expect text(model.root) == plain.text(pruned)
  expect model.pruning?.mistakes_before == plain.mistakes(grown, validation)
  expect model.pruning?.mistakes_after == plain.mistakes(pruned, validation)

  for at, cells in model.read_cells(sheet_of(validation)) {
    expect walk(model.root, cells).leaf.label() == plain.predict(pruned, validation[at])
  }
}

fn leaf_count(node: Node) -> Int { node.question_count() + 1 }

test "the training rows, predicted again, fill each leaf just as it says" (case: Case) {
  var rng = random.new(case.seed)
  training = sheet_of(random_rows(edit rng))
  model = train(training, case.settings())
  walks = model.read_cells(training).map(cells => walk(model.root, cells))
  paths = walks.map(each => each.steps.map(step => step.decision.is_yes))
  expect Set.of(paths).size == leaf_count(model.root)
  for at, path in paths {
    leaf = walks[at].leaf
    expect paths.count(other => other == path) == leaf.size >= model.limits.min_leaf
    expect leaf.counts.sum(each => each.count) == leaf.size
  }
}

test "shuffling either file never changes what's printed" (case: Case, holds_out: Bool) {
  var rng = random.new(case.seed)
  var rows = random_rows(edit rng), validation = random_rows(edit rng)
  settings = Settings { ..case.settings(), hold_out: if holds_out { 30 } else { none } }
  var printed = Set<Text>()
  for _ in 0..3 {
    var model = train(sheet_of(rows), settings)
    if not holds_out { prune_on_sheet(edit model, sheet_of(validation)) }
    printed.add(show.model_text(model))
    rng.shuffle(edit rows)
    rng.shuffle(edit validation)
  }

  expect printed.size == 1
}
