// Turns a sheet of labeled rows into a model.
import ./cap {
  cut_down, cuts_add_up, cutting_keeps_the_counts, cutting_keeps_the_rules, has_none_idle,
  prune_again, pruned_again, pruning_again_ignores_order,
}
import ./columns {
  Column, Example, Missing, as_borrowed, borrowed, cell_for, have_width, infer_kind, is_missing,
  means_missing, parse_cell,
}
import ./costs { Costs }
import ./grow { has_rules_from }
import ./hold_out
import ./model { Cap, Model, Pruning, Rows }
import ./prune {
  Mistakes, cost_ignores_order, cost_of, earns_its_keep, prune, pruned, pruning_ignores_order,
}
import ./settings { Settings }
import ./sheet { BadInput, Sheet, bad_line, position, positions, text_under, texts_under }
import ./tree { Node, counts_rows, has_no_node_below, is_cut_from, predicts_by }

spec fn rows_used(model: Model) -> Int { model.root.tally.size + (model.pruning?.rows else 0) }

pub data Trained {
  model: Model,
  held_labels: Set<Text>,  // The labels of the rows that were held out.
}

pub fn train(take training: Sheet, settings: Settings) -> Trained {
  claim succeeds
    == (settings.fits((old training).names)
      and has_labels(old training, settings.label, settings.missing_words)
      and has_costed_labels(old training, settings)
      and settings.is_enough((old training).rows.size))
  claim if succeeds {
    has_no_node_below(result.model.root, settings.limits.min_leaf)
  }

  claim if succeeds { is_within(result.model.root, settings.max_questions) }

  // No row of the file is lost: each is counted by the root, or else was held out.
  claim if succeeds { rows_used(result.model) == (old training).rows.size }

  // The tree keeps every rule on the file's rows, and those that are held out only prune it.
  claim if succeeds {
    dataset = read_dataset((old training).names, (old training).rows, settings)
    result.model.columns == dataset.columns
      and result.model.limits == settings.limits
      and (every label: Str { result.model.costs.of(label) == settings.costs.of(label) })
      and if settings.hold_out is some(percent) {
        (growing, held) = hold_out.divide(dataset.examples, percent)
        is_grown_on(result.model, growing)
          and is_pruned_on(
            result.model,
            grow_model(dataset.columns, growing, settings),
            held,
            settings.max_questions,
          )
      } else {
        growing = borrowed(dataset.examples)
        is_grown_on(result.model, growing)
          and is_capped(
            result.model,
            grow_model(dataset.columns, growing, settings),
            settings.max_questions,
          )
      }
  }

  check_labels(training, settings.label, settings.missing_words)
  check_costs(training, settings)
  dataset = read_dataset(training.names, take training.rows, settings)
  percent = settings.hold_out else {
    grown = grow_model(dataset.columns, borrowed(dataset.examples), settings)
    return Trained { model: capped(grown, settings.max_questions), held_labels: Set() }
  }

  (growing, held) = hold_out.divide(dataset.examples, percent)
  if held.is_empty() {
    fail BadInput { message: "there are too few rows to hold out {percent}% of them" }
  }

  var model = grow_model(dataset.columns, growing, settings)
  counted = Mistakes.on(model.root, held, model.costs)
  prune_model(edit model, counted, held.size, settings.max_questions, proof_only(held))
  Trained { model, held_labels: Set.of(held.map(row => row.label)) }
}

pub fn labels_in(labeled: Sheet, label: Str) -> Set<Text> {
  label_at = position(labeled.names, label)
  Set.of(labeled.rows.map(row => row[label_at]))
}

spec fn has_labels(labeled: Sheet, label: Text, missing_words: [Text]) -> Bool {
  labeled.names.has(label) and every row in labeled.rows {
    not means_missing(text_under(label, labeled.names, row), missing_words)
  }
}

spec fn has_costed_labels(training: Sheet, settings: Settings) -> Bool {
  every label in settings.costs.labels() {
    any row in training.rows { text_under(settings.label, training.names, row) == label }
  }
}

// All that's promised about a tree and the rows that it was grown on. It's still true after
// pruning.
spec fn is_grown_on(model: Model, rows: [read Example]) -> Bool {
  counts_rows(model.root, rows)
    and predicts_by(model.root, model.costs)
    and has_no_node_below(model.root, model.limits.min_leaf)
    and has_rules_from(model.root, rows, model.limits.min_leaf, model.costs)
    and model.root.depth() <= model.limits.max_depth
}

spec fn is_within(root: Node, max_questions: Size?) -> Bool {
  cap = max_questions else return true
  root.questions() <= cap
}

// A model that fits is left as it is. Any other only loses questions, until it fits and none is
// idle.
spec fn is_capped(after: Model, before: Model, max_questions: Size?) -> Bool {
  if max_questions is some(cap) and before.root.questions() > cap {
    identical(after, Model {
      ..before,
      root: cut_down(before.root, cap, before.costs),
      cap: after.cap,
    })
      and records_cap(after, cap, before.root, cost: none)
      and is_cut_to(after.root, before.root, cap, before.costs)
  } else {
    identical(after, before)
  }
}

spec fn records_cap(model: Model, max_questions: Int, uncapped: Node, cost: Int?) -> Bool {
  model.cap is some(cap)
    and cap.max_questions == max_questions
    and cap.questions_before == uncapped.questions()
    and cap.cost_after == cost
}

spec fn is_cut_to(after: Node, before: Node, cap: Int, costs: Costs) -> Bool {
  after.questions() <= cap and is_cut_from(after, before) and has_none_idle(after, costs)
}

// Pruning added no cost, and its tree was cut only if that didn't fit the cap. Either way, no
// question is left that saves none, and what each of the two did is reported truly.
pub spec fn is_pruned_on(
  after: Model,
  before: Model,
  validation: [read Example],
  max_questions: Size?,
) -> Bool {
  uncapped = pruned(before.root, validation, before.costs)
  has_its_tree = if max_questions is some(cap) and uncapped.questions() > cap {
    cut = cut_down(uncapped, cap, before.costs)
    identical(after.root, pruned_again(cut, validation, before.costs))
      and is_cut_to(after.root, uncapped, cap, before.costs)
      and records_cap(after, cap, uncapped, cost_of(after.root, validation, before.costs))
  } else {
    identical(after.root, uncapped) and after.cap is none
  }

  has_its_tree
    and identical(after, Model {
      ..before,
      root: after.root,
      pruning: after.pruning,
      cap: after.cap,
    })
    and earns_its_keep(after.root, validation, before.costs)
    and after.pruning is some(report)
    and report.excludes_cap
    and report.cost_after <= report.cost_before
    and report.rows == validation.size
    and report.questions_before == before.root.questions()
    and report.cost_before == cost_of(before.root, validation, before.costs)
    and report.cost_after == cost_of(uncapped, validation, before.costs)
}

pub spec fn validation_rows(model: Model, validation: Sheet) -> [read Example] {
  as_borrowed(validation.rows.map(row => model.example_of(validation.names, row)))
}

pub spec fn can_validate(model: Model, validation: Sheet) -> Bool {
  validation.rows.size > 0
    and has_labels(validation, model.label, model.missing_words)
    and model.can_read(validation.names, validation.rows)
}

// Reads labeled rows to prune or score on.
pub fn read_validation(model: Model, validation: Sheet) -> Rows {
  claim succeeds == can_validate(model, validation)
  claim if succeeds {
    result.in_full.size == validation.rows.size and every at, cells in result.in_full {
      identical(cells[..], model.cells_of(validation.names, validation.rows[at]))
    }
  }

  check_labels(validation, model.label, model.missing_words)
  if validation.rows.is_empty() { fail BadInput { message: "there are no validation rows" } }
  model.read_cells(validation)
}

pub fn prune_on_sheet(edit model: Model, validation: Sheet, max_questions: Size? = none) {
  claim succeeds == can_validate(old model, validation)
  claim if succeeds {
    is_pruned_on(model, old model, validation_rows(old model, validation), max_questions)
  }

  claim if succeeds { is_within(model.root, max_questions) }

  claim every training: [read Example] {
    if counts_rows(old model.root, training) { counts_rows(model.root, training) }
  }

  claim every min_rows: Int {
    if has_no_node_below(old model.root, min_rows) { has_no_node_below(model.root, min_rows) }
  }

  claim every training: [read Example] {
    if is_grown_on(old model, training) { is_grown_on(model, training) }
  }

  spec examples = validation_rows(model, validation)
  var rows = read_validation(model, validation), counted = Mistakes.new(model.root)
  label_at = position(validation.names, model.label)
  spec in_full = rows.in_full
  for at, row in validation.rows {
    invariant identical(rows.in_full, in_full)
      and counted.are_for(model.root, examples[..at], model.costs)

    rows.select(at)
    counted.add_row(model.root, rows.cells, row[label_at], model.costs.of(row[label_at]))
  }

  prune_model(edit model, counted, validation.rows.size, max_questions, proof_only(examples))
}

// This is for a model that has no validation rows.
fn capped(take model: Model, max_questions: Size?) -> Model {
  claim is_capped(result, old model, max_questions)
  claim every training: [read Example] {
    if is_grown_on(old model, training) { is_grown_on(result, training) }
  }

  cap = max_questions else return model
  questions_before = model.root.question_count()
  if questions_before <= cap { return model }
  root = cut_down(model.root, cap, model.costs)
  proof cutting_keeps_the_rules(root, model.root, model.costs)
  Model { ..model, root, cap: Cap { max_questions: cap, questions_before, cost_after: none } }
}

fn prune_model(
  edit model: Model,
  counted: Mistakes,
  row_count: Size,
  max_questions: Size?,
  validation: ProofOnly<List<read Example>>,
) {
  proved require counted.are_for(model.root, validation, model.costs), row_count == validation.size
  claim is_pruned_on(model, old model, validation, max_questions)
  claim every training: [read Example] {
    if is_grown_on(old model, training) { is_grown_on(model, training) }
  }

  var cut = prune(model.root, counted, validation, proof_only(model.costs))
  questions_before = cut.root.question_count()
  model.cap = none
  if max_questions is some(cap) and questions_before > cap {
    fewer = cut_down(cut.root, cap, model.costs)
    proof cuts_add_up(fewer, cut.root, model.root)
    proof cutting_keeps_the_counts(fewer, model.root, counted, validation, model.costs)
    (root, cost_after) = prune_again(fewer, counted, model.costs, validation)
    proof cutting_keeps_the_rules(root, fewer, model.costs)
    proof cuts_add_up(root, fewer, cut.root)
    proof cutting_keeps_the_rules(root, cut.root, model.costs)
    cut.root = root
    model.cap = Cap { max_questions: cap, questions_before, cost_after }
  }

  model.pruning = Pruning {
    rows: row_count,
    questions_before: model.root.question_count(),
    cost_before: cut.cost_before,
    cost_after: cut.cost_after,
    excludes_cap: true,
  }

  model.root = cut.root
}

fn check_labels(labeled: Sheet, label: Str, missing_words: [Text]) {
  claim succeeds == has_labels(labeled, label, missing_words)

  label_at = position(labeled.names, label)
  for at, row in labeled.rows {
    if is_missing(row[label_at], missing_words) {
      fail bad_line(labeled.lines[at], "the label is missing")
    }
  }
}

// A misspelled label would otherwise leave the real one at a cost of 1.
fn check_costs(training: Sheet, settings: Settings) {
  proved require training.names.has(settings.label)
  claim succeeds == has_costed_labels(training, settings)

  if settings.costs.is_empty() { return }
  label_at = position(training.names, settings.label)
  found = Set.of(training.rows.map(row => row[label_at][..]))
  for label in settings.costs.labels() {
    if not found.has(label) {
      fail BadInput { message: "no row has the label \"{label}\" (--cost)" }
    }
  }
}

// The columns that questions may ask about, and the rows' cells in those.
data Dataset { columns: List<Column>, examples: List<Example> }

spec fn is_read_from(
  example: Example,
  row: [Text],
  names: [Text],
  columns: [Column],
  settings: Settings,
) -> Bool {
  example.label == text_under(settings.label, names, row)
    and example.cells.size == columns.size
    and every at, column in columns {
      text = text_under(column.name, names, row)
      cell_for(text, column.kind, settings.missing_words) is some(cell)
        and identical(cell, example.cells[at])
    }
}

spec fn are_in_file_order(columns: [Column], names: [Text], settings: Settings) -> Bool {
  columns.map(column => column.name)
    == names.filter(name => name != settings.label and not settings.ignored.has(name))
}

// The rows are sorted before anything else sees them, so their order in the file can't matter.
// Ignored columns are taken out first, or they'd sway the sort, and so which rows are held out.
fn read_dataset(names: [Text], take rows: List<List<Text>>, settings: Settings) -> Dataset {
  claim succeeds == settings.fits(names)
  claim if succeeds {
    are_in_file_order(result.columns, names, settings)
      and result.examples.size == (old rows).size
      and have_width(as_borrowed(result.examples), result.columns.size)
  }

  claim if succeeds {
    (header, sorted) = (settings.kept_names(names), settings.kept_rows(names, old rows).sorted())
    settings.kept_rows(names, old rows) returns _
      and read_rows(header, sorted, settings.ignoring_nothing()) returns _
      and identical(result, read_rows(header, sorted, settings.ignoring_nothing()))
  }

  _ = positions(names, settings.categories.keys() + settings.ignored.keys())

  proof keeps_askable_names(names, settings)
  var kept = settings.kept_rows(names, rows)
  kept.sort()
  read_rows(settings.kept_names(names), kept, settings.ignoring_nothing())
}

fn read_rows(names: [Text], take rows: List<List<Text>>, settings: Settings) -> Dataset {
  claim succeeds == names.has(settings.label)
  claim if succeeds {
    are_in_file_order(result.columns, names, settings)
      and result.examples.size == (old rows).size
      and every at, row in old rows {
        is_read_from(result.examples[at], row, names, result.columns, settings)
      }
  }

  claim if succeeds {
    have_width(as_borrowed(result.examples), result.columns.size)
  }

  columns = choose_columns(names, rows, settings)
  examples = read_examples(names, rows, columns, settings)
  Dataset { columns, examples }
}

pub proof fn row_order_is_ignored(a: Sheet, b: Sheet, settings: Settings) {
  require identical(a.names, b.names), is_permutation(a.rows, b.rows)

  // Both orders give the same model, or both are refused.
  claim if train(a, settings) fails _ { not (train(b, settings) returns _) }
  claim if train(a, settings) returns first {
    if train(b, settings) returns second { identical(first, second) }
  }

  if settings.kept_rows(a.names, a.rows) returns rows_a {
    if settings.kept_rows(b.names, b.rows) returns rows_b {
      has_one_sorted_order(rows_a.sorted(), rows_b.sorted())
    }
  }
}

// The model is that of the same file with the ignored columns taken out.
pub proof fn ignored_columns_have_no_effect(full: Sheet, bare: Sheet, settings: Settings) {
  require not settings.ignored.is_empty(), not settings.ignored.has(settings.label)
  require identical(bare.names, full.names.filter(name => not settings.ignored.has(name)))
  require identical(bare.rows, full.rows.map(row => texts_under(bare.names, full.names, row)))
  claim if train(full, settings) returns first {
    if train(bare, Settings { ..settings, ignored: Set() }) returns second {
      identical(first, second)
    }
  }

  prove identical(settings.kept_names(full.names), bare.names)
  prove identical(settings.ignoring_nothing().kept_names(bare.names), bare.names)
  prove if settings.kept_rows(full.names, full.rows) returns kept { identical(kept, bare.rows) }
}

// By prune_on_sheet's claims, both orders give the same model, or both are refused.
pub proof fn validation_order_is_ignored(
  model: Model,
  a: Sheet,
  b: Sheet,
  first: Model,
  second: Model,
  max_questions: Size?,
) {
  require identical(a.names, b.names), is_permutation(a.rows, b.rows)

  spec uncapped = pruned(model.root, validation_rows(model, a), model.costs)

  require if max_questions is some(cap) and uncapped.questions() > cap {
    cut_down(uncapped, cap, model.costs) returns _
  }

  claim can_validate(model, a) == can_validate(model, b)
  claim if is_pruned_on(first, model, validation_rows(model, a), max_questions)
      and is_pruned_on(second, model, validation_rows(model, b), max_questions) {
    identical(first, second)
  }

  (rows_a, rows_b) = (validation_rows(model, a), validation_rows(model, b))
  pruning_ignores_order(model.root, rows_a, rows_b, model.costs)
  cost_ignores_order(model.root, rows_a, rows_b, model.costs)
  prove every cut: Node {
    identical(pruned_again(cut, rows_a, model.costs), pruned_again(cut, rows_b, model.costs))
  } by {
    pruning_again_ignores_order(cut, rows_a, rows_b, model.costs)
  }
}

// Taking out the ignored columns, and then the label, leaves those that questions may ask about.
proof fn keeps_askable_names(names: [Text], settings: Settings) {
  claim names
      .filter(name => name == settings.label or not settings.ignored.has(name))
      .filter(name => name != settings.label)
    == names.filter(name => name != settings.label and not settings.ignored.has(name))

  if names.size > 0 { keeps_askable_names(names[..names.size - 1], settings) }
}

proof fn has_one_sorted_order(a: List<List<Text>>, b: List<List<Text>>) {
  require is_permutation(a, b), a.is_sorted(), b.is_sorted()
  claim identical(a, b)

  prove every i in 1..b.size { b[i - 1] < b[i] or identical(b[i - 1], b[i]) }

  permutation_sorted(a, b, (x, y) => x < y)
}

fn grow_model(
  take columns: List<Column>,
  growing: List<read Example>,
  settings: Settings,
) -> Model {
  proved require have_width(growing, columns.size)
  claim fails == (growing.size < settings.limits.min_leaf)
  claim if succeeds { is_grown_on(result, growing) }
  claim if succeeds {
    identical(
      result.root,
      pruned(grow.grow(growing, settings.limits, result.costs), growing, result.costs),
    )
      and result.columns == old columns
      and result.limits == settings.limits
      and (every label: Str { result.costs.of(label) == settings.costs.of(label) })
      and result.label == settings.label
      and result.missing_words == settings.missing_words
      and result.pruning is none
  }

  if growing.size < settings.limits.min_leaf {
    have = growing.size.with_noun("training row", "training rows")
    fail BadInput { message: "{have} can't fill a leaf of {settings.limits.min_leaf} (--min-leaf)" }
  }

  costs = settings.costs.above_one()

  // A question can make its branches purer and yet save no cost. Those are just clutter.
  grown = grow.grow(growing, settings.limits, costs)
  counted = Mistakes.on(grown, growing, costs)
  root = prune(grown, counted, proof_only(growing), proof_only(costs)).root
  Model {
    label: settings.label,
    columns,
    missing_words: settings.missing_words,
    limits: settings.limits,
    costs,
    root,
  }
}

// Returns the columns that questions may ask about, in the file's order.
fn choose_columns(names: [Text], rows: [List<Text>], settings: Settings) -> List<Column> {
  claim are_in_file_order(result, names, settings)
  claim every column in result { names.has(column.name) }

  var columns = List<Column>()
  for at, name in names {
    if settings.is_left_out(name) { continue }
    if settings.categories.has(name) {
      columns.push(Column { name, kind: :category })
    } else {
      columns.push(Column { name, kind: infer_kind(rows, at, settings.missing_words) })
    }
  }

  columns
}

fn read_examples(
  names: [Text],
  take rows: List<List<Text>>,
  columns: [Column],
  settings: Settings,
) -> List<Example> {
  proved require every column in columns { names.has(column.name) }
  claim succeeds == names.has(settings.label)
  claim if succeeds { result.size == (old rows).size }
  claim if succeeds {
    every at, example in result {
      is_read_from(example, (old rows)[at], names, columns, settings)
    }
  }

  label_at = position(names, settings.label)
  found_at = positions(names, columns.map(column => column.name))
  missing = Missing(settings.missing_words)
  var examples = List<Example>()
  for row in take rows {
    cells = List.filled_by(columns.size, at => {
      parse_cell(row[found_at[at]], columns[at].kind, missing)
        else panic("the column's kind was inferred from these rows")
    })

    examples.push(Example { cells, label: row[label_at] })
  }

  examples
}
