// Turns a sheet of labeled rows into a model.
import ./columns { Column, Example, infer_kind, is_missing, parse_cell }
import ./grow { Limits }
import ./model { Model }
import ./sheet { BadInput, Sheet, bad_line, position }

pub data Settings {
  label: Text,
  categories: List<Text> = [],  // Columns that are categories even if they look like numbers.
  ignored: List<Text> = [],
  missing_words: List<Text>,
  limits: Limits,
}

pub fn train(take training: Sheet, settings: Settings) -> Model {
  check_labels(training, settings)
  learn(training.names, take training.rows, settings)
}

fn check_labels(labeled: Sheet, settings: Settings) {
  label_at = position(labeled.names, settings.label)
  for at, row in labeled.rows {
    if is_missing(row[label_at], settings.missing_words) {
      fail bad_line(labeled.lines[at], "the label is missing")
    }
  }
}

// The rows are sorted before anything else sees them, so their order in the file can't matter.
fn learn(names: [Text], take rows: List<List<Text>>, settings: Settings) -> Model {
  rows.sort()
  learn_sorted(names, rows, settings)
}

fn learn_sorted(names: [Text], take rows: List<List<Text>>, settings: Settings) -> Model {
  columns = choose_columns(names, rows, settings)
  examples = read_examples(names, rows, columns, settings)
  var growing = List<read Example>()
  for example in examples { growing.push(example) }

  if growing.size < settings.limits.min_leaf {
    have = growing.size.with_noun("training row", "training rows")
    fail BadInput { message: "{have} can't fill a leaf of {settings.limits.min_leaf} (--min-leaf)" }
  }

  Model {
    label: settings.label,
    columns,
    missing_words: settings.missing_words,
    limits: settings.limits,
    root: grow.grow(growing, settings.limits),
  }
}

// Returns the columns that questions may ask about, in the file's order.
fn choose_columns(names: [Text], rows: [List<Text>], settings: Settings) -> List<Column> {
  for name in settings.categories + settings.ignored { _ = position(names, name) }

  var columns = List<Column>()
  for at, name in names {
    if name == settings.label or settings.ignored.has(name) { continue }
    if settings.categories.has(name) {
      columns.push(Column { name, kind: :category })
    } else {
      columns.push(Column { name, kind: infer_kind(rows, at, settings.missing_words) })
    }
  }

  columns
}

fn read_examples(
  names: [Text],
  take rows: List<List<Text>>,
  columns: [Column],
  settings: Settings,
) -> List<Example> {
  label_at = position(names, settings.label)
  positions = columns.map(column => position(names, column.name))
  var examples = List<Example>()
  for row in take rows {
    cells = List.filled_by(columns.size, at => {
      parse_cell(row[positions[at]], columns[at].kind, settings.missing_words)
        else panic("the column's kind was inferred from these rows")
    })

    examples.push(Example { cells, label: row[label_at] })
  }

  examples
}
