// Reads a sheet of labeled rows into the examples that a tree is grown on.
part proofs/dataset

import ./columns {
  Column, Example, Missing, as_borrowed, cell_for, have_width, infer_kind, is_missing,
  means_missing, parse_cell,
}
import ./settings { Reading, Settings }
import ./sheet { BadInput, Sheet, bad_line, check_columns, position, positions, text_under }

// The columns that questions may ask about, and the rows' cells in those.
pub data Dataset { columns: List<Column>, examples: List<Example> }

pub spec fn has_labels(labeled: Sheet, label: Text, missing_words: [Text]) -> Bool {
  labeled.names.has(label) and every row in labeled.rows {
    not means_missing(text_under(label, labeled.names, row), missing_words)
  }
}

pub fn check_labels(labeled: Sheet, label: Str, missing_words: [Text]) {
  claim succeeds == has_labels(labeled, label, missing_words)

  label_at = position(labeled.names, label)
  for at, row in labeled.rows {
    if is_missing(row[label_at], missing_words) {
      fail bad_line(labeled.lines[at], "the label is missing")
    }
  }
}

pub spec fn has_costed_labels(training: Sheet, settings: Settings) -> Bool {
  every label in settings.costs.labels() {
    any row in training.rows { text_under(settings.label, training.names, row) == label }
  }
}

// A misspelled label would otherwise leave the real one at a cost of 1.
pub fn check_costs(training: Sheet, settings: Settings) {
  proved require training.names.has(settings.label)
  claim succeeds == has_costed_labels(training, settings)

  if settings.costs.is_empty() { return }
  label_at = position(training.names, settings.label)
  found = Set.of(training.rows.map(row => row[label_at][..]))
  for label in settings.costs.labels() {
    if not found.has(label) {
      fail BadInput { message: "no row has the label \"{label}\" (--cost)" }
    }
  }
}

spec fn is_read_from(
  example: Example,
  row: [Text],
  names: [Text],
  columns: [Column],
  reading: Reading,
) -> Bool {
  example.label == text_under(reading.label, names, row)
    and example.cells.size == columns.size
    and every at, column in columns {
      text = text_under(column.name, names, row)
      cell_for(text, column.kind, reading.missing_words) is some(cell)
        and identical(cell, example.cells[at])
    }
}

spec fn are_in_file_order(columns: [Column], names: [Text], settings: Settings) -> Bool {
  columns.map(column => column.name)
    == names.filter(name => name != settings.label and not settings.ignored.has(name))
}

// The rows are sorted before anything else sees them, so their order in the file can't matter.
// Ignored columns are taken out first, or they'd sway the sort, and so which rows are held out.
pub fn read_dataset(names: [Text], take rows: List<List<Text>>, settings: Settings) -> Dataset {
  claim succeeds == settings.fits(names)
  claim if succeeds {
    are_in_file_order(result.columns, names, settings)
      and result.examples.size == (old rows).size
      and have_width(as_borrowed(result.examples), result.columns.size)
  }

  claim if succeeds {
    (header, sorted) = (settings.kept_names(names), settings.kept_rows(names, old rows).sorted())
    settings.kept_rows(names, old rows) returns _
      and read_rows(header, sorted, settings.reading()) returns _
      and identical(result, read_rows(header, sorted, settings.reading()))
  }

  // A misspelled --category or --ignore would otherwise have no effect, and nothing would say so.
  check_columns(names, settings.categories.keys() + settings.ignored.keys())

  proof keeps_askable_names(names, settings)
  var kept = settings.kept_rows(names, rows)
  kept.sort()
  read_rows(settings.kept_names(names), kept, settings.reading())
}

spec fn are_all_but(label: Text, columns: [Column], names: [Text]) -> Bool {
  columns.map(column => column.name) == names.filter(name => name != label)
}

fn read_rows(names: [Text], take rows: List<List<Text>>, reading: Reading) -> Dataset {
  claim succeeds == names.has(reading.label)
  claim if succeeds {
    are_all_but(reading.label, result.columns, names)
      and result.examples.size == (old rows).size
      and every at, row in old rows {
        is_read_from(result.examples[at], row, names, result.columns, reading)
      }
  }

  claim if succeeds {
    have_width(as_borrowed(result.examples), result.columns.size)
  }

  columns = choose_columns(names, rows, reading)
  examples = read_examples(names, rows, columns, reading)
  Dataset { columns, examples }
}

// Returns the columns that questions may ask about, in the file's order.
fn choose_columns(names: [Text], rows: [List<Text>], reading: Reading) -> List<Column> {
  claim are_all_but(reading.label, result, names)
  claim every column in result { names.has(column.name) }

  var columns = List<Column>()
  for at, name in names {
    if name == reading.label { continue }
    if reading.categories.has(name) {
      columns.push(Column { name, kind: :category })
    } else {
      columns.push(Column { name, kind: infer_kind(rows, at, reading.missing_words) })
    }
  }

  columns
}

fn read_examples(
  names: [Text],
  take rows: List<List<Text>>,
  columns: [Column],
  reading: Reading,
) -> List<Example> {
  proved require every column in columns { names.has(column.name) }
  claim succeeds == names.has(reading.label)
  claim if succeeds { result.size == (old rows).size }
  claim if succeeds {
    every at, example in result {
      is_read_from(example, (old rows)[at], names, columns, reading)
    }
  }

  label_at = position(names, reading.label)
  found_at = positions(names, columns.map(column => column.name))
  missing = Missing(reading.missing_words)
  var examples = List<Example>()
  for row in take rows {
    cells = List.filled_by(columns.size, at => {
      parse_cell(row[found_at[at]], columns[at].kind, missing)
        else panic("the column's kind was inferred from these rows")
    })

    examples.push(Example { cells, label: row[label_at] })
  }

  examples
}
